// What partners are shown when lawyers find a clause, and give different notes for it.
import json
import server/scenarios
import ./scenes { Deal, Lawyer, answers, open_deal, with_server }

with scenarios

// Returns the verdict.
fn agree(senior: Lawyer, batch: Str, reference: Str, note: Str, amendments: Int = 0) -> Text {
  outcome = senior.client.post("{batch}/checks/{reference}", answers(true, amendments, note: note))
  expect outcome.json_at("is_error") == "false"
  outcome.text_at("verdict")
}

// Each finding's `other_notes`, as JSON.
fn other_notes(deal: Deal, query: Str = "") -> List<Text> {
  deal.shown_findings(query).map(finding => json.encode(finding.other_notes))
}

test "a senior's note doesn't hide the reviewer's" {
  with_server(() => {
    deal = open_deal()
    for reference in ["lease", "supply"] { _ = deal.file(reference) }
    batch = deal.batch_waiting()
    deal.rae.review_with(batch, (reference, _) => {
      answers(
        found: true,
        note: if reference == "lease" { "Clause 9: consent" } else { "Clause 2" },
      )
    })

    expect agree(deal.sam, batch, "lease", "Clause 30: notice") == "undecided"
    expect agree(deal.sam, batch, "supply", "Clause 2") == "accepted"

    expect deal.pat.client.get("{deal.path}/findings").contains("Clause 9: consent")
    expect deal.findings() == ["lease: Clause 30: notice by senior", "supply: Clause 2 by senior"]
    expect other_notes(deal) == [`["Clause 9: consent"]`, "[]"]
    deal.expect_counts([("batches.errors", 0), ("rulings_needed", 0)])

    expect deal.rule("lease", "dismissed").status() == 201
    expect other_notes(deal, "question=control&ruling=dismissed") == [`["Clause 9: consent"]`]
  })
}

test "other notes come from the answers that count, in the order of the checks" {
  with_server(() => {
    deal = open_deal()
    sue = deal.add_senior("sue")
    _ = deal.file("lease")
    first = deal.batch_waiting()
    deal.rae.review(first, found: ["lease"], note: "Clause 9")
    expect deal.sam.check(first, "lease", remark: "Not there").text_at("verdict") == "returned"
    deal.rob.review(first, found: ["lease"], note: "Clause 12")
    expect deal.findings() == ["lease: Clause 9 by reviewer, disputed"]
    expect other_notes(deal) == ["[]"]

    expect agree(sue, first, "lease", "Clause 30") == "accepted"
    expect deal.findings() == ["lease: Clause 30 by senior, disputed"]
    expect other_notes(deal) == [`["Clause 9","Clause 12"]`]

    _ = deal.file("rider", amends: "lease")
    second = deal.batch_waiting()
    deal.rae.review(second, found: ["lease"], note: "Rider 1")
    expect agree(deal.sam, second, "lease", "Rider 1", amendments: 1) == "accepted"
    expect deal.findings() == ["lease: Rider 1 by senior"] and other_notes(deal) == ["[]"]
  })
}
