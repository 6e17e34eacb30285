import tasks
import server/scenarios
import ./scenes { open_deal, with_server }

with scenarios

test "waiting contracts are batched once, with their amendments" {
  with_server(() => {
    deal = open_deal()
    pat = deal.pat.client
    for reference in ["a", "b", "c"] { _ = deal.file(reference) }
    _ = deal.file("z", amends: "a")
    expect pat.post("{deal.path}/batches", `{"size":501}`).status() == 400
    expect deal.rae.client.post("{deal.path}/batches", `{"size":2}`).status() == 403

    made = pat.post("{deal.path}/batches", `{"size":2}`)
    expect made.int_at("batches.size") == 2 and made.int_at("still_waiting") == 0
    expect made.int_at("batches.0.size") == 2 and made.int_at("batches.1.size") == 1
    first = deal.rae.client.get("{deal.path}/batches/{made.text_at("batches.0.id")}")
    expect first.text_at("status") == "open" and first.json_at("contracts.0.amendments") == `["z"]`
    expect pat.post("{deal.path}/batches", `{"size":2}`).text_at("error") == "none_waiting"
  })
}

test "when two reviewers claim a batch at once, only one gets it" {
  with_server(() => {
    deal = open_deal()
    batch = deal.new_batch(1)
    reviewers = [deal.rae, deal.rob]
    statuses = simulate(only: [], () => {
      tasks.map_index(2, at => reviewers[at].client.post("{batch}/claim", "").status())
    })

    expect statuses.sorted() == [200, 409]
    winner = reviewers[statuses.find(200) else panic("nobody won")]
    expect deal.pat.client.get(batch).text_at("reviewer") == winner.id
  })
}

test "a batch is released by its reviewer or a partner" {
  with_server(() => {
    deal = open_deal()
    batch = deal.new_batch(1)
    expect deal.sam.client.post("{batch}/claim", "").status() == 403
    for releaser in [deal.rae, deal.pat] {
      expect deal.rae.client.post("{batch}/claim", "").status() == 200
      expect deal.rob.client.get("{deal.path}/batches?status=open").int_at("items.size") == 0
      expect deal.rob.client.post("{batch}/release", "").status() == 403
      expect releaser.client.post("{batch}/release", "").text_at("status") == "open"
      expect deal.rob.client.get("{deal.path}/batches?status=open").int_at("items.size") == 1
    }

    expect deal.pat.client.post("{batch}/release", "").status() == 409
  })
}
