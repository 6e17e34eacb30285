// What partners are shown when the lawyers who read a contract disagree about a clause.
import server/scenarios { kill, start }
import ./scenes { Deal, open_deal, with_server }

with scenarios

test "a clause that a senior found stays on show when the next reviewer and senior miss it" {
  with_server(() => {
    deal = open_deal()
    (sue, batch) = (deal.add_senior("sue"), deal.new_batch(1))
    deal.rae.review(batch)
    expect deal.sam.check(batch, "c0", found: true).text_at("verdict") == "returned"
    expect deal.findings() == ["c0: Clause 14 by senior"]

    deal.rob.review(batch)
    expect sue.check(batch, "c0").text_at("verdict") == "accepted"
    for _ in 0..2 {
      expect deal.findings() == ["c0: Clause 14 by senior, disputed"]
      coverage = deal.pat.client.get("{deal.path}/coverage")
      expect coverage.int_at("contracts.total") == 1
      expect coverage.int_at("contracts.independently_checked") == 1
      kill()
      start([])
    }
  })
}

test "a senior's miss disputes a clause, even one that a later senior finds" {
  with_server(() => {
    deal = open_deal()
    (sue, batch) = (deal.add_senior("sue"), deal.new_batch(1))
    deal.rae.review(batch, found: ["c0"])
    expect deal.sam.check(batch, "c0").text_at("verdict") == "returned"
    expect deal.findings() == ["c0: Clause 14 by reviewer, disputed"]

    deal.rob.review(batch, found: ["c0"], remark: "a")
    expect deal.findings() == ["c0: Clause 14 by reviewer, disputed"]
    expect sue.check(batch, "c0", found: true, remark: "b").text_at("verdict") == "accepted"
    expect deal.findings() == ["c0: Clause 14b by senior, disputed"]
  })
}

// Rae finds the clause in each of a batch's 26 contracts, and submits it.
fn batch_with_26_clauses(deal: Deal) -> (Text, List<Text>) {
  (batch, all) = (deal.new_batch(26), List.filled_by(26, n => "c{n}").sorted())
  deal.rae.review(batch, found: all.map(reference => reference[..]))
  (batch, all)
}

test "a clause that the senior missed stays on show in an accepted batch" {
  with_server(() => {
    deal = open_deal()
    (batch, all) = batch_with_26_clauses(deal)
    sample = deal.sample(batch)
    expect sample.size == 13
    for at, reference in sample { _ = deal.sam.check(batch, reference, found: at > 0) }

    rounds = deal.pat.client.get("{batch}/rounds")
    expect rounds.text_at("rounds.0.verdict") == "accepted"
      and rounds.int_at("rounds.0.errors") == 1
    expect deal.findings() == all.map(reference => match sample.find(reference) {
      some(0) => "{reference}: Clause 14 by reviewer, disputed"
      some(_) => "{reference}: Clause 14 by senior"
      none => "{reference}: Clause 14 by reviewer"
    })

    expect deal.pat.client.get("{deal.path}/findings").int_at("items.size") == 26
  })
}

test "of a returned batch's answers, only those that were checked are shown" {
  with_server(() => {
    deal = open_deal()
    (batch, _) = batch_with_26_clauses(deal)
    checked = copy deal.sample(batch)[..2]
    verdicts = checked.map(reference => deal.sam.check(batch, reference).text_at("verdict"))
    expect verdicts == ["undecided", "returned"]

    shown = checked.sorted().map(reference => "{reference}: Clause 14 by reviewer, disputed")
    expect deal.findings() == shown and deal.findings("question=control") == shown
    expect deal.findings("question=exclusive").is_empty()
  })
}

test "a disputed clause goes once checked answers cover an amendment without it" {
  with_server(() => {
    deal = open_deal()
    (sue, batch) = (deal.add_senior("sue"), deal.new_batch(1))
    deal.rae.review(batch, found: ["c0"])
    expect deal.sam.check(batch, "c0").text_at("verdict") == "returned"
    expect deal.file("rider", amends: "c0").status() == 201
    expect deal.findings() == ["c0: Clause 14 by reviewer, disputed, outdated"]

    deal.rob.review(batch)
    expect deal.findings() == ["c0: Clause 14 by reviewer, disputed, outdated"]
    expect sue.check(batch, "c0", amendments: 1).text_at("verdict") == "accepted"
    expect deal.findings().is_empty()
  })
}
