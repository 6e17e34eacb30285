import server/scenarios
import ./scenes { open_deal, with_server }

with scenarios

test "partners see a reviewer's findings once the batch is accepted" {
  with_server(() => {
    deal = open_deal()
    batch = deal.new_batch(4)
    all: List<Str> = ["c0", "c1", "c2", "c3"]
    deal.rae.review(batch, found: all)
    expect deal.findings().is_empty()

    sample = deal.sample(batch)
    for reference in sample { _ = deal.sam.check(batch, reference, found: true) }
    expect deal.findings()
      == all.map(c => "{c}: Clause 14 by {if sample.has(c) { "senior" } else { "reviewer" }}")

    (pat, path) = (deal.pat.client, "{deal.path}/findings")
    first = pat.get("{path}?question=control&limit=3")
    expect first.text_at("items.0.findings.0.note") == "Clause 14"
    expect pat.get("{path}?from={first.text_at("next")}").text_at("items.0.reference") == "c3"
    expect pat.get("{path}?question=exclusive").int_at("items.size") == 0
    expect pat.get("{path}?question=contrl").status() == 400
    for lawyer in [deal.sam, deal.rae] { expect lawyer.client.get(path).status() == 403 }
  })
}

test "what a senior found isn't lost when the next reviewer misses it too" {
  with_server(() => {
    deal = open_deal()
    batch = deal.new_batch(25)
    deal.rae.review(batch)
    missed = deal.sample(batch)[0]
    expect deal.sam.check(batch, missed, found: true).text_at("verdict") == "returned"
    expect deal.findings() == ["{missed}: Clause 14 by senior"]

    deal.rob.review(batch)
    expect not deal.sample(batch).has(missed)  // A scene's random numbers repeat.
    deal.pass(batch)
    expect deal.findings() == ["{missed}: Clause 14 by senior"]
  })
}

test "an amendment during or after the check sends its whole contract to another batch" {
  with_server(() => {
    deal = open_deal()
    first = deal.new_batch(3)
    deal.rae.review(first, found: ["c0"])
    _ = deal.file("during", amends: "c0")
    expect deal.sam.check(first, "c0", true, amendments: 1).text_at("error") == "wrong_amendments"
    expect not deal.sam.client.get("{first}/rounds").contains("during")
    for reference in deal.sample(first) { _ = deal.sam.check(first, reference, reference == "c0") }
    _ = deal.file("after", amends: "c1")
    expect deal.findings() == ["c0: Clause 14 by senior, outdated"]

    second = deal.batch_waiting()
    shown = deal.rae.client.get(second)
    expect shown.int_at("size") == 2
    expect shown.json_at("contracts.0.amendments") == `["during"]`
    expect shown.json_at("contracts.1.amendments") == `["after"]`

    deal.rae.review(second, found: ["c1"])
    for reference in ["c0", "c1"] { _ = deal.sam.check(second, reference, reference == "c1", 1) }
    expect deal.findings() == ["c1: Clause 14 by senior"]
  })
}
