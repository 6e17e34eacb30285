import tasks
import server/scenarios
import ./scenes { answers, expect_conflict, open_deal, with_server }

with scenarios

test "waiting contracts are batched once, with their amendments" {
  with_server(() => {
    deal = open_deal()
    pat = deal.pat.client
    for reference in ["a", "b", "c"] { _ = deal.file(reference) }
    _ = deal.file("z", amends: "a")
    expect pat.post("{deal.path}/batches", `{"size":501}`).status() == 400
    expect deal.rae.client.post("{deal.path}/batches", `{"size":2}`).status() == 403

    made = pat.post("{deal.path}/batches", `{"size":2}`)
    expect made.int_at("batches.size") == 2 and made.int_at("still_waiting") == 0
    expect made.int_at("batches.0.size") == 2 and made.int_at("batches.1.size") == 1
    first = deal.rae.client.get("{deal.path}/batches/{made.text_at("batches.0.id")}")
    expect first.text_at("status") == "open" and first.json_at("contracts.0.amendments") == `["z"]`
    expect pat.post("{deal.path}/batches", `{"size":2}`).text_at("error") == "none_waiting"
  })
}

test "when two reviewers claim a batch at once, only one gets it" {
  with_server(() => {
    deal = open_deal()
    batch = deal.new_batch(1)
    reviewers = [deal.rae, deal.rob]
    statuses = simulate(only: [], () => {
      tasks.map_index(2, at => reviewers[at].client.post("{batch}/claim", "").status())
    })

    expect statuses.sorted() == [200, 409]
    winner = reviewers[statuses.find(200) else panic("nobody won")]
    expect deal.pat.client.get(batch).text_at("reviewer") == winner.id
  })
}

test "a batch is released by its reviewer or a partner" {
  with_server(() => {
    deal = open_deal()
    batch = deal.new_batch(1)
    expect deal.sam.client.post("{batch}/claim", "").status() == 403
    for releaser in [deal.rae, deal.pat] {
      expect deal.rae.client.post("{batch}/claim", "").status() == 200
      expect deal.rob.client.get("{deal.path}/batches?status=open").int_at("items.size") == 0
      expect deal.rob.client.post("{batch}/release", "").status() == 403
      expect releaser.client.post("{batch}/release", "").text_at("status") == "open"
      expect deal.rob.client.get("{deal.path}/batches?status=open").int_at("items.size") == 1
    }

    expect deal.pat.client.post("{batch}/release", "").status() == 409
  })
}

test "a claim outlasts its reviewer's seat, and their drafts outlast its release" {
  with_server(() => {
    deal = open_deal()
    for reference in ["lease", "supply"] { _ = deal.file(reference) }
    (pat, rae, batch) = (deal.pat.client, deal.rae.client, deal.batch_waiting())
    expect rae.post("{batch}/claim", "").status() == 200
    expect rae.put("{batch}/answers/lease", answers(found: true)).status() == 204

    expect pat.delete("{deal.path}/team/{deal.rae.id}").status() == 204
    expect pat.get(batch).text_at("status") == "in_review"
    expect_conflict(deal.rob.client.post("{batch}/claim", ""), "not_open")

    expect pat.post("{batch}/release", "").status() == 200
    deal.seat(deal.rae, "reviewer")
    expect rae.post("{batch}/claim", "").status() == 200
    shown = rae.get(batch)
    for at, reference in ["lease", "supply"] {
      expect shown.text_at("contracts.{at}.reference") == reference
      expect shown.json_at("contracts.{at}.is_answered") == "{reference == "lease"}"
    }

    expect rae.get("{batch}/answers/lease").text_at("answers.0.note") == "Clause 14"
  })
}
