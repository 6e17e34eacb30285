// The routes that tell partners what has been found, and how much was checked.
import error
import json { Json }
import server/http { Request, SignedIn }
import server/verbs { Verbs }
import ./access { Seat }
import ./contract { Contract }
import ./coverage { BatchCounts, ContractCounts }
import ./paging { Page, PageSize }
import ./reading { Reading }
import ./state { Reference, State, database }

pub fn add_routes(edit router: http.Router<Text>) {
  router.read("GET /matters/:matter/findings", list)
  router.read("GET /matters/:matter/coverage", show_coverage)
}

type Source = reviewer | senior

// `is_outdated` says that the contract has been amended since.
data Finding is Json { question: Text, note: Text, by: Source, is_outdated: Bool }

data Flagged is Json { reference: Text, title: Text, findings: List<Finding> }

fn findings_in(reading: Reading, by: Source, contract: Contract) -> List<Finding> {
  is_outdated = reading.amendments_read < contract.amendments.size
  found = reading.answers.filter(answer => answer.found)
  found.map(answer => Finding { question: answer.question, note: answer.note, by, is_outdated })
}

fn findings_for(state: State, seat: Seat, reference: Str, contract: Contract) -> List<Finding> {
  var findings = List<Finding>()
  if contract.check is some(work) {
    findings += findings_in(
      state.check(seat.work_key(work.batch, work.reviewer, reference)),
      :senior,
      contract,
    )
  }

  if contract.unchecked_review() is some(work) {
    findings += findings_in(
      state.review(seat.work_key(work.batch, work.reviewer, reference)),
      :reviewer,
      contract,
    )
  }

  findings
}

data Wanted is http.Query { question: Reference?, from: Text = "", limit: PageSize = 50 }

fn list(caller: SignedIn<Text>, request: Request, matter: Str, wanted: Wanted) -> Page<Flagged> {
  database.read(request, state => {
    seat = access.seat_for(state, matter, caller.id, :see_findings)

    // A misspelled question would otherwise look like a clean result.
    if wanted.question is some(id) {
      error.check(
        state.matter(seat.matter).checklist.any(question => question.id == id),
        "the checklist has no such question",
      )
    }

    rows = state.contracts.all().under(seat.matter)
    page = rows.page<Flagged>(wanted.from, wanted.limit, ((_, reference), contract) => {
      var findings = findings_for(state, seat, reference, contract)
      if wanted.question is some(id) { findings.retain(finding => finding.question == id) }
      if findings.is_empty() { return none }
      Flagged { reference, title: contract.title, findings }
    })

    Page { items: page.items, next: page.next }
  })
}

data Coverage is Json { contracts: ContractCounts, batches: BatchCounts }

fn show_coverage(caller: SignedIn<Text>, request: Request, matter: Str) -> Coverage {
  database.read(request, state => {
    seat = access.seat_for(state, matter, caller.id, :see_findings)
    var batches = BatchCounts {}
    for row in state.batches.all().under(seat.matter) { batches.add(row.value()) }
    Coverage { contracts: coverage.count_in_matter(state, seat.matter), batches }
  })
}
