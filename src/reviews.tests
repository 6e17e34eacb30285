import server/scenarios
import ./scenes { Deal, answers, open_deal, with_server }

with scenarios

test "the reviewer who holds a batch saves and corrects answers, which no other reviewer sees" {
  with_server(() => {
    deal = open_deal()
    batch = deal.new_batch(1)
    (rae, rob, path) = (deal.rae.client, deal.rob.client, "{batch}/answers/c0")
    expect rae.put(path, answers()).text_at("error") == "not_holder"
    _ = rae.post("{batch}/claim", "")
    _ = deal.file("elsewhere")
    expect rae.put("{batch}/answers/elsewhere", answers()).status() == 404
    expect rob.put(path, answers()).text_at("error") == "not_holder"

    expect rae.put(path, answers()).status() == 204
    expect rae.put(path, answers(found: true)).status() == 204
    expect rae.get(path).json_at("answers.0.found") == "true"
    expect rob.get(path).status() == 404 and deal.sam.client.get(path).status() == 403
  })
}

test "answers cover each question once, and say where a clause was found" {
  with_server(() => {
    deal = open_deal()
    batch = deal.new_batch(1)
    _ = deal.rae.client.post("{batch}/claim", "")
    for body in [
      `{"answers":[]}`,
      `{"answers":[{"question":"control","found":false}]}`,
      answers().replace("exclusive", "control"),
      answers().replace("exclusive", "unknown"),
      answers().replace("false", "true"),
    ] {
      expect deal.rae.client.put("{batch}/answers/c0", body).status() == 400
    }
  })
}

test "an amendment that's filed during a review has to be read" {
  with_server(() => {
    deal = open_deal()
    batch = deal.new_batch(1)
    (rae, path) = (deal.rae.client, "{batch}/answers/c0")
    _ = rae.post("{batch}/claim", "")
    expect rae.put(path, answers()).status() == 204
    expect rae.get(batch).json_at("contracts.0.is_answered") == "true"

    _ = deal.file("late", amends: "c0")
    expect rae.get(batch).json_at("contracts.0.is_answered") == "false"
    expect rae.put(path, answers()).text_at("error") == "wrong_amendments"
    expect rae.put(path, answers(amendments: 2)).text_at("error") == "wrong_amendments"
    expect rae.put(path, answers(amendments: 1)).status() == 204
  })
}

test "a batch can't be submitted until every contract and amendment is answered" {
  with_server(() => {
    deal = open_deal()
    batch = deal.new_batch(2)
    rae = deal.rae.client
    _ = rae.post("{batch}/claim", "")
    _ = rae.put("{batch}/answers/c0", answers())
    expect rae.post("{batch}/submit", "").text_at("error") == "unanswered"

    _ = rae.put("{batch}/answers/c1", answers())
    _ = deal.file("late", amends: "c0")
    expect rae.post("{batch}/submit", "").text_at("error") == "unanswered"
    expect deal.sam.client.get("{batch}/rounds").int_at("rounds.size") == 0

    _ = rae.put("{batch}/answers/c0", answers(amendments: 1))
    expect deal.rob.client.post("{batch}/submit", "").text_at("error") == "not_holder"
    expect rae.post("{batch}/submit", "").text_at("status") == "in_check"
  })
}

test "submitting fixes the plan, the sample and the answers" {
  with_server(() => {
    deal = open_deal()
    batch = deal.new_batch(26)
    deal.rae.review(batch)
    rounds = deal.sam.client.get("{batch}/rounds")
    expect rounds.json_at("rounds.0.plan")
      == `{"level":"normal","sample_size":13,"allowed_errors":1}`
    expect rounds.int_at("rounds.0.sample.size") == 13

    expect deal.rae.client.put("{batch}/answers/c0", answers(found: true)).status() == 409
    expect deal.rae.client.post("{batch}/submit", "").status() == 409
    expect deal.pat.client.post("{batch}/release", "").status() == 409
    expect deal.sam.client.get("{batch}/rounds").body == rounds.body
  })
}

// Where the contracts of the latest sample come in their batch, in order.
fn sampled_positions(deal: Deal, batch: Str) -> List<Int> {
  (shown, sample) = (deal.pat.client.get(batch), deal.sample(batch))
  positions = List.filled_by(shown.int_at("size"), at => at)
  positions.filter(at => sample.has(shown.text_at("contracts.{at}.reference")))
}

// Three of six contracts are sampled, which can be done in 20 ways. Each limit is about four
// standard deviations from what's expected.
test "submissions draw even samples, and one after a return owes nothing to the last" {
  set_time_limit(3m)
  with_server(() => {
    deal = open_deal()
    batches = List.filled_by(80, n => deal.new_batch(6, "b{n}-"))
    for batch in batches { deal.rae.review(batch) }
    first = batches.map(batch => sampled_positions(deal, batch))
    for batch in batches {
      expect deal.sam.check(batch, deal.sample(batch)[0], found: true).text_at("verdict")
        == "returned"
      deal.rob.review(batch)
    }

    second = batches.map(batch => sampled_positions(deal, batch))
    for samples in [first, second] {
      expect Set.of(samples).size >= 17
      for at in 0..6 { expect 22 <= samples.count(sample => sample.has(at)) <= 58 }
    }

    // 120 contracts are expected in both of their batch's samples. Drawing the same sample again
    // would make it 240, and leaving the last one out would make it 0.
    overlaps = List.filled_by(80, n => first[n].count(at => second[n].has(at)))
    expect 96 <= overlaps.sum() <= 144
  })
}
