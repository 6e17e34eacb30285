import tasks
import server/scenarios
import ./sampling { Record }
import ./scenes { Deal, expect_conflict, new_matter, open_deal, with_server }

with scenarios

test "the allowed error passes, and one more returns the batch to another reviewer" {
  with_server(() => {
    deal = open_deal()
    (sam, batch) = (deal.sam, deal.new_batch(26))
    deal.rae.review(batch)
    first = deal.sample(batch)
    expect sam.check(batch, first[0], found: true).body == `{"is_error":true,"verdict":"undecided"}`
    expect sam.check(batch, first[1], found: true).body == `{"is_error":true,"verdict":"returned"}`
    expect sam.check(batch, first[2]).text_at("error") == "not_in_check"
    expect deal.rae.client.post("{batch}/claim", "").text_at("error") == "returned_from_you"

    // Rob can't lean on Rae's answers, and finding a clause that isn't there is an error too.
    expect deal.rob.client.post("{batch}/claim", "").text_at("returned_from.0") == deal.rae.id
    expect deal.rob.client.post("{batch}/submit", "").text_at("error") == "unanswered"
    _ = deal.rob.client.post("{batch}/release", "")
    deal.rob.review(batch, found: ["c0"])
    second = deal.sample(batch)
    expect second.size == 13 and second.sorted() != first.sorted()
    for at, reference in second {
      outcome = sam.check(batch, reference, found: (reference == "c0") != (at == 0))
      expect outcome.json_at("is_error") == "{at == 0}"
      expect outcome.text_at("verdict") == if at < 12 { "undecided" } else { "accepted" }
    }
  })
}

test "only a senior checks, and never their own work" {
  with_server(() => {
    deal = open_deal()
    batch = deal.new_batch(1)
    deal.rae.review(batch)
    for lawyer in [deal.rae, deal.rob, deal.pat] {
      expect lawyer.check(batch, "c0").status() == 403
    }

    deal.seat(deal.rae, "senior")
    expect deal.rae.check(batch, "c0").text_at("error") == "own_work"
    expect deal.sam.client.post("{batch}/checks/c0", `{"answers":[]}`).status() == 400
  })
}

test "a senior who checked a returned batch can't review it, even after a change of role" {
  with_server(() => {
    deal = open_deal()
    (batch, other) = (deal.new_batch(2), deal.new_batch(1, "other"))
    sue = deal.add_senior("sue")
    deal.rae.review(batch)
    expect sue.check(batch, "c0").text_at("verdict") == "undecided"
    expect deal.sam.check(batch, "c1", found: true).text_at("verdict") == "returned"

    for senior in [deal.sam, sue] {
      deal.seat(senior, "reviewer")
      expect_conflict(senior.client.post("{batch}/claim", ""), "checked_by_you")
    }

    deal.sam.review(other)
    deal.rob.review(batch)
  })
}

test "a senior who only read a batch's checks can review it, and is then shown none of them" {
  with_server(() => {
    deal = open_deal()
    (sue, batch) = (deal.add_senior("sue"), deal.return_lease())
    expect sue.client.get("{batch}/checks/lease").int_at("checks.size") == 1

    deal.seat(sue, "reviewer")
    expect sue.client.post("{batch}/claim", "").status() == 200
    expect sue.client.get("{batch}/checks/lease").int_at("checks.size") == 0
    expect sue.client.get("{batch}/rounds").int_at("rounds.size") == 0
  })
}

test "answers are compared only after the check, and the next reviewer never sees them" {
  with_server(() => {
    deal = open_deal()
    batch = deal.new_batch(1)
    deal.rae.review(batch, found: ["c0"])
    for path in [batch, "{batch}/rounds", "{batch}/checks/c0", "{batch}/answers/c0"] {
      expect not deal.sam.client.get(path).contains("Clause 14")
    }

    expect deal.sam.check(batch, "c0").text_at("verdict") == "returned"
    for lawyer in [deal.sam, deal.pat, deal.rae] {
      compared = lawyer.client.get("{batch}/checks/c0")
      expect compared.text_at("checks.0.reviewer_answers.0.note") == "Clause 14"
      expect compared.json_at("checks.0.senior_answers.0.found") == "false"
    }

    expect deal.rob.client.get("{batch}/checks/c0").int_at("checks.size") == 0
    expect deal.rob.client.get("{batch}/rounds").int_at("rounds.size") == 0
  })
}

test "a reviewer's record changes their next plan, and not one that's already fixed" {
  with_server(() => {
    deal = open_deal()
    earlier = deal.new_batch(6, "earlier")
    deal.rae.review(earlier)
    for prefix in ["a", "b"] {
      batch = deal.new_batch(1, prefix)
      deal.rae.review(batch)
      _ = deal.sam.check(batch, "{prefix}0", found: true)
    }

    later = deal.new_batch(6, "later")
    deal.rae.review(later)
    expect deal.sample(earlier).size == 3 and deal.sample(later).size == 5

    for n in 0..10 {
      batch = deal.new_batch(1, "good{n}-")
      deal.rae.review(batch)
      deal.pass(batch)
    }

    path = "{deal.path}/team/{deal.rae.id}/record"
    expect deal.rae.client.get(path).body
      == `{"level":"reduced","streak":10,"accepted":10,"returned":2}`
    expect deal.pat.client.get(path).status() == 200 and deal.rob.client.get(path).status() == 403
    last = deal.new_batch(6, "last")
    deal.rae.review(last)
    expect deal.sample(last).size == 2
  })
}

fn raes_record(deal: Deal) -> Record {
  json.decode<Record>(deal.pat.client.get("{deal.path}/team/{deal.rae.id}/record").body)
}

test "a reviewer has one record across all their matters" {
  with_server(() => {
    first = open_deal()
    deals = [first, first.open_matter(new_matter("Beta"))]
    for deal in deals {
      batch = deal.new_batch(1)
      deal.rae.review(batch)
      expect deal.sam.check(batch, "c0", found: true).text_at("verdict") == "returned"
    }

    for deal in deals {
      expect raes_record(deal) == Record { level: :tightened, streak: 0, accepted: 0, returned: 2 }
    }

    next = first.new_batch(6, "next")
    first.rae.review(next)
    expect first.pat.client.get("{next}/rounds").json_at("rounds.0.plan")
      == `{"level":"tightened","sample_size":5,"allowed_errors":0}`
    expect first.sample(next).size == 5
  })
}

test "batches that were submitted ahead don't end tightened sampling" {
  set_time_limit(2m)
  with_server(() => {
    deal = open_deal()
    ahead = List.filled_by(12, n => deal.new_batch(50, "ahead{n}-"))
    for batch in ahead { deal.rae.review(batch) }
    for batch in ahead[..2] {
      for reference in copy deal.sample(batch)[..2] {
        expect deal.sam.check(batch, reference, found: true).status() == 201
      }
    }

    for batch in ahead[2..] {
      expect deal.sample(batch).size == 13
      deal.pass(batch)
    }

    for streak in 0..5 {
      expect raes_record(deal)
        == Record { level: :tightened, streak, accepted: 10 + streak, returned: 2 }
      batch = deal.new_batch(50, "later{streak}-")
      deal.rae.review(batch)
      expect deal.sample(batch).size == 20
      deal.pass(batch)
    }

    expect raes_record(deal) == Record { level: :normal, streak: 5, accepted: 15, returned: 2 }
  })
}

test "when two seniors find errors at once, the batch is returned once" {
  with_server(() => {
    deal = open_deal()
    seniors = [deal.sam, deal.add_senior("sue")]
    batch = deal.new_batch(2)
    deal.rae.review(batch)
    statuses = simulate(only: [], () => {
      tasks.map_index(2, at => seniors[at].check(batch, "c{at}", found: true).status())
    })

    expect statuses.sorted() == [201, 409]
    expect deal.pat.client.get("{deal.path}/team/{deal.rae.id}/record").int_at("returned") == 1
  })
}
