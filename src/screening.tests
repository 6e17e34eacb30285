import tasks
import server/scenarios { kill, start }
import ./scenes { expect_conflict, log_in, open_deal, with_server }

with scenarios

test "seniors finish a batch that its only reviewer had returned" {
  restarts = each(false, true)
  with_server(() => {
    deal = open_deal()
    (batch, order) = deal.return_four()
    (pat, returned) = (deal.pat.client, deal.pat.client.get("{batch}/rounds"))
    expect not returned.contains("screening")

    screened = deal.screen(batch)
    expect screened.status() == 200 and screened.text_at("status") == "in_screening"
    expect screened.text_at("returned_from.0") == deal.rae.id and not screened.contains("reviewer")
    expect pat.get("{deal.path}/batches?status=in_screening").int_at("items.size") == 1
    deal.expect_counts([("batches.in_screening", 1), ("batches.open", 0)])
    expect deal.screening(batch).map(it => it.reference) == ["c0", "c1", "c2", "c3"]
    expect deal.screening(batch).filter(it => it.senior is not none).map(it => it.reference)
      == [order[0]]

    for at in 1..4 {
      if restarts {
        kill()
        start([])
      }

      expect deal.sam.check(batch, order[at], found: at < 3).body
        == "\{\"is_error\":{at == 3},\"verdict\":\"returned\"}"
      expect pat.get(batch).text_at("status") == if at < 3 { "in_screening" } else { "screened" }
    }

    expect deal.findings() == order.sorted().map(reference => match order.find(reference) {
      some(0 | 3) => "{reference}: Clause 9 by reviewer, disputed"
      else => "{reference}: Clause 14 by senior"
    })

    deal.expect_counts([
      ("contracts.accepted", 4),
      ("contracts.independently_checked", 4),
      ("contracts.percent_checked", 100),
      ("batches.in_screening", 0),
      ("batches.screened", 1),
      ("batches.accepted", 0),
      ("batches.returns", 1),
      ("batches.checks", 1),
      ("batches.errors", 1),
      ("rulings_needed", 2),
    ])

    rounds = pat.get("{batch}/rounds")
    expect rounds.int_at("rounds.0.sample.size") == 3 and rounds.int_at("rounds.0.errors") == 1
    for field in ["plan", "sample", "verdict"] {
      expect rounds.json_at("rounds.0.{field}") == returned.json_at("rounds.0.{field}")
    }

    for entry in deal.screening(batch) {
      expect entry.senior == deal.sam.id
      expect entry.is_error == (order.find(entry.reference) is some(0 | 3))
    }

    expect pat.get("{deal.path}/team/{deal.rae.id}/record").body
      == `{"level":"normal","streak":0,"accepted":0,"returned":1}`
    expect deal.sam.check(batch, order[3]).text_at("error") == "not_in_check"
  })
}

test "a partner screens a returned batch only when no reviewer can take it" {
  with_server(() => {
    deal = open_deal()
    (admin, rob, batch) = (log_in("admin"), "/lawyers/{deal.rob.id}", deal.new_batch(4))
    expect_conflict(deal.screen(batch), "not_returned")
    deal.rae.review(batch, found: ["c0", "c1", "c2", "c3"])
    expect deal.sam.check(batch, deal.sample(batch)[0]).text_at("verdict") == "returned"
    expect_conflict(deal.screen(batch), "can_be_claimed")
    expect deal.rob.client.post("{batch}/claim", "").status() == 200
    expect_conflict(deal.screen(batch), "not_open")

    expect deal.pat.client.post("{batch}/release", "").status() == 200
    expect admin.patch(rob, `{"is_disabled":true}`).status() == 200
    for lawyer in [deal.sam, deal.rae] {
      expect lawyer.client.post("{batch}/screen", "").status() == 403
    }

    expect deal.screen("{deal.path}/batches/unknown").status() == 404
    expect deal.screen(batch).status() == 200
    expect_conflict(deal.screen(batch), "not_open")
    expect admin.patch(rob, `{"is_disabled":false}`).status() == 200
    expect_conflict(log_in("rob").post("{batch}/claim", ""), "not_open")
  })
}

test "a reviewer who checked the batch, or is on another matter, doesn't stop its screening" {
  with_server(() => {
    (deal, _) = (open_deal(), open_deal("other"))
    (batch, _) = deal.return_four()
    deal.seat(deal.sam, "reviewer")
    expect deal.screen(batch).status() == 200
  })
}

test "a batch whose last round checked every contract is screened at once" {
  with_server(() => {
    deal = open_deal()
    (pat, batch) = (deal.pat.client, deal.return_lease())
    screened = deal.screen(batch)
    expect screened.status() == 200 and screened.text_at("status") == "screened"
    deal.expect_counts([
      ("contracts.total", 1),
      ("contracts.independently_checked", 1),
      ("rulings_needed", 0),
    ])
    expect pat.get("{deal.path}/batches?status=screened").int_at("items.size") == 1
    expect pat.get("{deal.path}/batches?status=accepted").int_at("items.size") == 0
    expect deal.findings() == ["lease: Clause 14 by senior"]
  })
}

test "a contract that's amended before, during or after screening waits for another batch" {
  amended_at = each(0..3)
  with_server(() => {
    deal = open_deal()
    (batch, order) = deal.return_four()
    amended = order[1]
    if amended_at == 0 { expect deal.file("rider", amends: amended).status() == 201 }
    expect deal.screen(batch).status() == 200
    if amended_at == 1 { expect deal.file("rider", amends: amended).status() == 201 }
    expect deal.screening(batch).all(entry => entry.amendments.is_empty())

    expect_conflict(deal.sam.check(batch, amended, found: true, amendments: 1), "wrong_amendments")
    for reference in order[1..] {
      expect deal.sam.check(batch, reference, true).status() == 201
    }

    if amended_at == 2 { expect deal.file("rider", amends: amended).status() == 201 }

    expect deal.pat.client.get(batch).text_at("status") == "screened"
    deal.expect_counts([
      ("contracts.accepted", 3),
      ("contracts.independently_checked", 3),
      ("contracts.percent_checked", 75),
      ("contracts.waiting", 1),
    ])

    expect deal.findings().has("{amended}: Clause 14 by senior, outdated")
    expect deal.pat.client.get(deal.batch_waiting()).text_at("contracts.0.reference") == amended
  })
}

test "screening is blind, and nobody screens their own work" {
  with_server(() => {
    deal = open_deal()
    (batch, order) = deal.return_four()
    expect deal.screen(batch).status() == 200
    expect_conflict(deal.sam.check(batch, order[0]), "already_checked")
    for reference in order[1..] {
      expect deal.sam.client.get("{batch}/checks/{reference}").int_at("checks.size") == 0
    }

    expect deal.findings() == ["{order[0]}: Clause 9 by reviewer, disputed"]
    deal.seat(deal.rae, "senior")
    own = deal.rae.check(batch, order[1])
    expect own.status() == 403 and own.text_at("error") == "own_work"
    deal.expect_counts([
      ("contracts.in_batches", 4),
      ("contracts.independently_checked", 0),
      ("rulings_needed", 1),
    ])
  })
}

test "a check in screening is shown to seniors, partners and the last round's reviewer" {
  with_server(() => {
    deal = open_deal()
    batch = deal.new_batch(2)
    for reviewer in [deal.rob, deal.rae] {
      reviewer.review(batch, found: ["c1"])
      expect deal.sam.check(batch, "c0", found: true).text_at("verdict") == "returned"
    }

    expect deal.screen(batch).status() == 200
    expect deal.sam.check(batch, "c1").status() == 201
    for lawyer in [deal.sam, deal.pat, deal.rae] {
      compared = lawyer.client.get("{batch}/checks/c1")
      expect compared.int_at("checks.size") == 1 and compared.json_at("checks.0.is_error") == "true"
      expect compared.text_at("checks.0.reviewer") == deal.rae.id
      expect compared.text_at("checks.0.senior") == deal.sam.id
      expect compared.text_at("checks.0.reviewer_answers.0.note") == "Clause 14"
    }

    rounds = deal.pat.client.get("{batch}/rounds")
    expect not rounds.json_at("rounds.0").contains("screening")
    expect deal.rae.client.get("{batch}/rounds").int_at("rounds.0.screening.size") == 2
    expect not deal.rob.client.get("{batch}/rounds").contains("screening")
    expect deal.rob.client.get("{batch}/checks/c1").int_at("checks.size") == 0
  })
}

test "a new reviewer's claim and a partner's screening never both get the batch" {
  with_server(() => {
    deal = open_deal()
    (batch, _) = deal.return_four()
    statuses = simulate(only: [], () => tasks.map_index(2, at => {
      if at == 0 { return deal.screen(batch).status() }
      deal.seat(deal.rob, "reviewer")
      deal.rob.client.post("{batch}/claim", "").status()
    }))

    expect statuses.sorted() == [200, 409]
    expect deal.pat.client.get(batch).text_at("status")
      == if statuses[0] == 200 { "in_screening" } else { "in_review" }
  })
}

test "seniors who race each other and an amendment check each contract once" {
  with_server(() => {
    deal = open_deal()
    seniors = [deal.sam, deal.add_senior("sue")]
    (batch, order) = deal.return_four()
    expect deal.screen(batch).status() == 200
    statuses = simulate(only: [], () => tasks.map_index(3, at => {
      if at == 2 { return [deal.file("late", amends: order[3]).status()] }
      order[1..].map(reference => seniors[at].check(batch, reference).status())
    }))

    for at in 0..3 {
      expect [statuses[0][at], statuses[1][at]].sorted() == [201, 409]
    }

    expect statuses[2] == [201]
    deal.expect_counts([
      ("batches.screened", 1),
      ("contracts.accepted", 3),
      ("contracts.waiting", 1),
    ])
  })
}
