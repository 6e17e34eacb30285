// The routes that tell partners what has been found, and how much was checked.
import error
import json { Json }
import server/http { Request, SignedIn }
import server/verbs { Verbs }
import ./access { Seat }
import ./contract { Contract }
import ./coverage { BatchCounts, ContractCounts }
import ./paging { Page, PageSize }
import ./reading { Reading }
import ./state { Reference, State, database }

pub fn add_routes(edit router: http.Router<Text>) {
  router.read("GET /matters/:matter/findings", list)
  router.read("GET /matters/:matter/coverage", show_coverage)
}

type Source = reviewer | senior

// `is_outdated` says that the contract has been amended since.
data Finding is Json { question: Text, note: Text, by: Source, is_outdated: Bool }

pub data Flagged is Json { reference: Text, title: Text, findings: List<Finding> }

fn findings_in(reading: Reading, by: Source, contract: Contract) -> List<Finding> {
  claim every finding: Finding {
    result.has(finding) == (finding.by == by and reports(reading, contract, finding))
  }

  is_outdated = reading.amendments_read < contract.amendments.size
  found = reading.answers.filter(answer => answer.found)
  found.map(answer => Finding { question: answer.question, note: answer.note, by, is_outdated })
}

fn findings_for(state: State, seat: Seat, reference: Str, contract: Contract) -> List<Finding> {
  claim every finding: Finding {
    result.has(finding) == stands(state, (seat.matter, reference), contract, finding)
  }

  var findings = List<Finding>()
  if contract.check is some(work) {
    findings += findings_in(
      state.check(seat.work_key(work.batch, work.reviewer, reference)),
      :senior,
      contract,
    )
  }

  if contract.unchecked_review() is some(work) {
    findings += findings_in(
      state.review(seat.work_key(work.batch, work.reviewer, reference)),
      :reviewer,
      contract,
    )
  }

  findings
}

// A contract's entry in the list, if it has any findings on `question`, or on any if that's none.
fn flag(
  state: State,
  seat: Seat,
  reference: Str,
  contract: Contract,
  question: Reference?,
) -> Flagged? {
  claim every finding: Finding {
    (result is some(flagged) and flagged.findings.has(finding))
      == (stands(state, (seat.matter, reference), contract, finding)
        and (question is none or question == finding.question))
  }

  claim if result is some(flagged) {
    flagged.reference == reference and not flagged.findings.is_empty()
  }

  var findings = findings_for(state, seat, reference, contract)
  if question is some(id) { findings.retain(finding => finding.question == id) }
  if findings.is_empty() { return none }
  Flagged { reference, title: contract.title, findings }
}

// The finding is in the contract's latest check, or in accepted answers that no senior checked.
spec fn stands(state: State, key: (Text, Text), contract: Contract, finding: Finding) -> Bool {
  match finding.by {
    :senior => contract.check is some(work)
      and state.checks.row((key.0, work.batch, work.reviewer, key.1)) is some(reading)
      and reports(reading, contract, finding)
    :reviewer => contract.review is some(work)
      and contract.check != work
      and state.reviews.row((key.0, work.batch, work.reviewer, key.1)) is some(reading)
      and reports(reading, contract, finding)
  }
}

spec fn reports(reading: Reading, contract: Contract, finding: Finding) -> Bool {
  finding.is_outdated == (reading.amendments_read < contract.amendments.size)
    and any answer in reading.answers {
      answer.found and answer.question == finding.question and answer.note == finding.note
    }
}

pub data Wanted is http.Query { question: Reference?, from: Text = "", limit: PageSize = 50 }

fn list(caller: SignedIn<Text>, request: Request, matter: Str, wanted: Wanted) -> Page<Flagged> {
  database.read(request, state => page_for(state, caller.id, matter, wanted))
}

pub fn page_for(state: State, viewer: Str, matter: Str, wanted: Wanted) -> Page<Flagged> {
  seat = access.seat_for(state, matter, viewer, :see_findings)

  // A misspelled question would otherwise look like a clean result.
  if wanted.question is some(id) {
    error.check(
      state.matter(seat.matter).checklist.any(question => question.id == id),
      "the checklist has no such question",
    )
  }

  rows = state.contracts.all().under(seat.matter)
  page = rows.page<Flagged>(wanted.from, wanted.limit, ((_, reference), contract) => {
    flag(state, seat, reference, contract, wanted.question)
  })

  Page { items: page.items, next: page.next }
}

data Coverage is Json { contracts: ContractCounts, batches: BatchCounts }

fn show_coverage(caller: SignedIn<Text>, request: Request, matter: Str) -> Coverage {
  database.read(request, state => {
    seat = access.seat_for(state, matter, caller.id, :see_findings)
    var batches = BatchCounts {}
    for row in state.batches.all().under(seat.matter) { batches.add(row.value()) }
    Coverage { contracts: coverage.count_in_matter(state, seat.matter), batches }
  })
}

// An accepted contract that has no findings really is clean: someone answered for it with all of
// its amendments, and found nothing. That's the senior if it was sampled, and otherwise the
// reviewer.
pub proof fn clean_means_nothing_found(
  state: State,
  seat: Seat,
  key: (Text, Text),
  contract: Contract,
) {
  require state.is_valid() and key.0 == seat.matter and state.contracts.row(key) == contract
  require contract.place is :accepted and flag(state, seat, key.1, contract, none) is none

  claim contract.review is some(work)
    and state.batches.row((key.0, work.batch))?.stage is some(:accepted(round))
    and (if round.sample.has(key.1) {
      state.checks.row((key.0, work.batch, round.reviewer, key.1))
    } else {
      state.reviews.row((key.0, work.batch, round.reviewer, key.1))
    }) is some(reading)
    and reading.amendments_read == contract.amendments.size
    and every answer in reading.answers { not answer.found }
}
