// What partners are shown of a clause that one of them confirmed, once later answers miss it.
import server/scenarios { kill, start }
import ./scenes { Deal, expect_conflict, open_deal, with_server }

with scenarios

const contracts: List<Text> = ["c0", "c1", "c2", "c3"]

// Rae and Sam find the clause in a batch of four. Pat confirms it in each, and amends them all.
fn confirm_and_amend(deal: Deal) {
  batch = deal.new_batch(4)
  deal.rae.review(batch, found: contracts.map(reference => reference[..]))
  sample = deal.sample(batch)
  for reference in sample { _ = deal.sam.check(batch, reference, found: true) }
  for reference in contracts {
    expect deal.rule(reference, "confirmed", "Consent needed").status() == 201
    expect deal.file("{reference}-rider", amends: reference).status() == 201
  }

  expect deal.findings() == contracts.map(reference => {
    by = if sample.has(reference) { "senior" } else { "reviewer" }
    "{reference}: Clause 14 by {by}, outdated"
  })

  deal.expect_counts([("rulings_needed", 0)])
}

// Rob finds nothing in the four, and nor does Sue in her sample of three.
fn miss_the_clause(deal: Deal) {
  (sue, batch) = (deal.add_senior("sue"), deal.batch_waiting())
  deal.rob.review(batch)
  verdicts = deal.sample(batch).map(it => sue.check(batch, it, amendments: 1).text_at("verdict"))
  expect verdicts == ["undecided", "undecided", "accepted"]
}

test "a confirmed clause stays on show when later answers miss it, sampled or not" {
  with_server(() => {
    deal = open_deal()
    confirm_and_amend(deal)
    miss_the_clause(deal)
    shown = contracts.map(it => "{it}: Consent needed by partner, disputed, outdated")
    for _ in 0..2 {
      expect deal.findings() == shown
      expect deal.findings("ruling=needed") == shown and deal.findings("question=control") == shown
      expect deal.findings("ruling=confirmed").is_empty()
      expect deal.findings("question=exclusive").is_empty()
      page = deal.pat.client.get("{deal.path}/findings")
      for at in 0..4 {
        expect page.json_at("items.{at}.findings.0.other_notes") == "[]"
      }

      deal.expect_counts([("rulings_needed", 4)])
      kill()
      start([])
    }
  })
}

test "a partner's entry takes rulings, and stops a withdrawal" {
  with_server(() => {
    deal = open_deal()
    confirm_and_amend(deal)
    miss_the_clause(deal)
    expect deal.rule("c0", "confirmed", "Still there", amendments: 1).status() == 201
    expect deal.rule("c1", "dismissed", "Rider removes it", amendments: 1).status() == 201
    expect deal.findings("ruling=confirmed") == ["c0: Still there by partner, disputed, confirmed"]
    expect deal.findings("ruling=dismissed")
      == ["c1: Consent needed by partner, disputed, outdated, dismissed"]
    deal.expect_counts([("rulings_needed", 2)])

    expect deal.file("c1-letter", amends: "c1").status() == 201
    deal.expect_counts([("rulings_needed", 3)])
    for refusal in [deal.withdraw("c1", amendments: 2), deal.withdraw("c1")] {
      expect_conflict(refusal, "has_findings")
    }
  })
}

test "a partner's entry comes last, and gives way when answers that count find the clause again" {
  with_server(() => {
    deal = open_deal()
    confirm_and_amend(deal)
    miss_the_clause(deal)
    expect deal.file("c0-letter", amends: "c0").status() == 201
    batch = deal.batch_waiting()
    deal.rob.review(batch)
    exclusive = `{"amendments_read":2,"answers":[{"question":"control","found":false},{"question":"exclusive","found":true,"note":"Clause 2"}]}`
    expect deal.sam.client.post("{batch}/checks/c0", exclusive).text_at("verdict") == "returned"
    deal.rae.review(batch, found: ["c0"])
    expect deal.findings().filter(it => it.starts_with("c0"))
      == ["c0: Clause 2 by senior", "c0: Consent needed by partner, disputed, outdated"]

    expect deal.sam.check(batch, "c0", amendments: 2).text_at("verdict") == "returned"
    expect deal.findings().filter(it => it.starts_with("c0"))
      == ["c0: Clause 2 by senior, disputed", "c0: Clause 14 by reviewer, disputed"]
  })
}

test "a contract's entries by partner are in the order of their questions' ids" {
  with_server(() => {
    matter = `{"name":"Beta","checklist":[{"id":"exclusive","text":"Exclusive?"},{"id":"control","text":"Control?"}]}`
    both = `{"answers":[{"question":"exclusive","found":true,"note":"Clause 2"},{"question":"control","found":true,"note":"Clause 9"}]}`
    deal = open_deal().open_matter(matter)
    _ = deal.file("lease")
    first = deal.batch_waiting()
    deal.rae.review_with(first, (_, _) => both)
    expect deal.sam.client.post("{first}/checks/lease", both).text_at("verdict") == "accepted"
    expect deal.rule("lease", "confirmed", "Sole supplier", "exclusive").status() == 201
    expect deal.rule("lease", "confirmed", "Consent needed", "control").status() == 201

    _ = deal.file("rider", amends: "lease")
    second = deal.batch_waiting()
    deal.rae.review(second)
    expect deal.sam.check(second, "lease", amendments: 1).text_at("verdict") == "accepted"

    shown = deal.shown_findings()
    expect shown.map(it => "{it.reference}: {it.note} for {it.question} by {it.by}") == [
      "lease: Consent needed for control by partner",
      "lease: Sole supplier for exclusive by partner",
    ]

    expect deal.shown_findings("question=exclusive") == [shown[1]]
    deal.expect_counts([("rulings_needed", 2)])
  })
}
