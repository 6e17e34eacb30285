// The routes that tell partners what has been found, and how much was checked.
part promises

import error
import format
import json { Json }
import server/http { Request, SignedIn }
import server/verbs { Verbs }
import ./access { Seat }
import ./confirmations
import ./contract { Contract }
import ./counted { Counted, Finding, reports }
import ./coverage { BatchCounts, ContractCounts }
import ./names { Reference }
import ./paging { Page, PageSize }
import ./reading { Reading }
import ./ruling { Ruling }
import ./state { RulingKey, State, WorkKey, database }

pub fn add_routes(edit router: http.Router<Text>) {
  router.read("GET /matters/:matter/findings", list)
  router.read("GET /matters/:matter/coverage", show_coverage)
}

// For the finding's contract and question, `other_notes` has the notes that no entry has as its
// own, and `ruling` is the one that stands.
pub data Ruled is Json { finding: format.Flat<Finding>, other_notes: List<Text>, ruling: Ruling? }

pub data Flagged is Json { reference: Text, title: Text, findings: List<Ruled> }

pub type RulingFilter = confirmed | dismissed | needed

fn RulingFilter.matches(self, finding: Finding, ruling: Ruling?) -> Bool {
  match self {
    :confirmed => ruling?.decision is some(:confirmed)
    :dismissed => ruling?.decision is some(:dismissed)
    :needed => finding.is_disputed and ruling is none
  }
}

// A question's findings are all kept or all dropped, since they share a dispute and a ruling.
fn RulingFilter.narrow(
  self,
  edit findings: List<Finding>,
  state: State,
  key: (Text, Text),
  contract: Contract,
) {
  findings.retain(it => @matches(it, state.standing_ruling(key, contract, it.question)))
}

// The keys of the checks that count, oldest first. A contract only joins another batch after an
// amendment, so they're all in the batch of its latest one.
fn counted_checks(state: State, key: (Text, Text), contract: Contract) -> List<WorkKey> {
  claim if is_saved(state, key, contract) {
    every work: WorkKey {
      result.has(work) == (counts(state, key, work) and state.checks.row(work) is not none)
    }
  } by {
    latest_work_counts(state, key, contract)
  }

  latest = contract.check else return []
  keys = state.batches.read((key.0, latest.batch), batch => {
    batch.rounds().map<WorkKey>(round => (key.0, latest.batch, round.reviewer, key.1))
  }) else panic("batches are never removed")

  keys.filter(it => state.checks.read(it, check => check.amendments_read) == latest.amendments_read)
}

fn counted_for(state: State, key: (Text, Text), contract: Contract) -> Counted {
  claim if is_saved(state, key, contract) {
    every reading: Reading {
      result.checks.has(reading) == any work: WorkKey {
        counts(state, key, work) and state.checks.row(work) == reading
      }
    }
  }

  claim if is_saved(state, key, contract) {
    every reading: Reading {
      result.checked.has(reading) == any work: WorkKey {
        counts(state, key, work)
          and state.checks.row(work) is not none
          and state.reviews.row(work) == reading
      }
    }
  }

  claim if is_saved(state, key, contract) {
    every reading: Reading {
      (result.unchecked == reading) == any work: WorkKey {
        counts(state, key, work)
          and state.checks.row(work) is none
          and state.reviews.row(work) == reading
      }
    }
  } by {
    latest_work_counts(state, key, contract)
  }

  claim if is_saved(state, key, contract) {
    every work: WorkKey {
      if counts(state, key, work) {
        result.is_outdated == (covered(state, work) < contract.amendments.size)
      }
    }
  } by {
    latest_work_counts(state, key, contract)
  }

  claim if is_saved(state, key, contract) {
    every question: Text {
      result.has_found(question) == was_found(state, key, question)
    }
  }

  prove if is_saved(state, key, contract) and contract.unchecked_review() is some(review) {
    work: WorkKey = (key.0, review.batch, review.reviewer, key.1)
    counts(state, key, work) and state.checks.row(work) is none
  } by {
    latest_work_counts(state, key, contract)
  }

  keys = counted_checks(state, key, contract)
  Counted {
    checks: keys.map(it => state.check(it)),
    checked: keys.map(it => state.review(it)),
    unchecked: contract.unchecked_review()
      .map(work => state.review((key.0, work.batch, work.reviewer, key.1))),
    is_outdated: contract.latest_work() is some(work)
      and work.amendments_read < contract.amendments.size,
  }
}

// The entries from the answers that count, and then one for each confirmed clause that they miss.
fn findings_for(
  state: State,
  key: (Text, Text),
  contract: Contract,
  counted: Counted,
) -> List<Finding> {
  claim every finding: Finding {
    result.has(finding) == is_listed(state, key, contract, counted, finding)
  }

  claim every question: Text {
    result.any(finding => finding.question == question)
      == (counted.has_found(question) or confirmations.is_kept(state, key, contract, question))
  }

  found = counted.findings()
  var missed = confirmations.entries_for(state, key, contract)
  missed.retain(entry => not found.any(finding => finding.question == entry.question))
  found + missed
}

pub fn has_finding(state: State, key: (Text, Text), contract: Contract, question: Str) -> Bool {
  claim if is_saved(state, key, contract) { result == is_on_show(state, key, contract, question) }

  findings = findings_for(state, key, contract, counted_for(state, key, contract))
  findings.any(finding => finding.question == question)
}

pub fn has_any_finding(state: State, key: (Text, Text), contract: Contract) -> Bool {
  claim if is_saved(state, key, contract) {
    result == any question: Text { is_on_show(state, key, contract, question) }
  }

  claim every question: Text {
    if confirmations.is_kept(state, key, contract, question) { result }
  }

  not findings_for(state, key, contract, counted_for(state, key, contract)).is_empty()
}

// A contract's entry in the list, if it has any findings once `question` and `filter` narrow them.
fn flag(
  state: State,
  seat: Seat,
  reference: Str,
  contract: Contract,
  question: Reference?,
  filter: RulingFilter? = none,
) -> Flagged? {
  claim every finding: Finding, ruling: Ruling? {
    key: (Text, Text) = (seat.matter, reference)
    (result is some(flagged) and any ruled in flagged.findings {
      ruled.finding.value == finding and ruled.ruling == ruling
    })
      == (is_listed(state, key, contract, counted_for(state, key, contract), finding)
        and ruling == state.standing_ruling(key, contract, finding.question)
        and (question is none or question == finding.question)
        and (if filter is some(wanted) { wanted.matches(finding, ruling) }))
  }

  // An entry's other notes are just the ones that count, and that no entry has as its own.
  claim if result is some(flagged) {
    every ruled in flagged.findings {
      id = ruled.finding.value.question
      every note: Text {
        ruled.other_notes.has(note)
          == (counted_for(state, (seat.matter, reference), contract).has_noted(id, note)
            and not flagged.has_note(id, note))
      }
    }
  }

  // No ruling takes a finding off the full list.
  claim if is_saved(state, (seat.matter, reference), contract) and filter is none {
    every id: Text {
      (result is some(flagged) and flagged.has_question(id))
        == (is_on_show(state, (seat.matter, reference), contract, id)
          and (question is none or question == id))
    }
  }

  claim if result is some(flagged) {
    flagged.reference == reference and not flagged.findings.is_empty()
  }

  counted = counted_for(state, seat.key(reference), contract)
  var findings = findings_for(state, seat.key(reference), contract, counted)
  if question is some(id) { findings.retain(finding => finding.question == id) }
  if filter is some(wanted) {
    wanted.narrow(edit findings, state, seat.key(reference), contract)
  }

  shown = findings.map(finding => Ruled {
    finding: format.Flat(finding),
    other_notes: counted.other_notes(finding.question, findings),
    ruling: state.standing_ruling(seat.key(reference), contract, finding.question),
  })

  if shown.is_empty() { return none }
  Flagged { reference, title: contract.title, findings: shown }
}

pub data Wanted is http.Query {
  question: Reference?,
  ruling: RulingFilter?,
  from: Text = "",
  limit: PageSize = 50,
}

fn list(caller: SignedIn<Text>, request: Request, matter: Str, wanted: Wanted) -> Page<Flagged> {
  database.read(request, state => page_for(state, caller.id, matter, wanted))
}

pub fn page_for(state: State, viewer: Str, matter: Str, wanted: Wanted) -> Page<Flagged> {
  seat = access.seat_for(state, matter, viewer, :see_findings)

  // A misspelled question would otherwise look like a clean result.
  if wanted.question is some(id) {
    error.check(
      state.matter(seat.matter).checklist.any(question => question.id == id),
      "the checklist has no such question",
    )
  }

  rows = state.contracts.all().under(seat.matter)
  page = rows.page<Flagged>(wanted.from, wanted.limit, ((_, reference), contract) => {
    flag(state, seat, reference, contract, wanted.question, wanted.ruling)
  })

  Page { items: page.items, next: page.next }
}

// A question can have two findings in one contract, which need only one ruling.
fn count_rulings_needed(state: State, seat: Seat) -> Int {
  var count = 0
  for row in state.contracts.all().under(seat.matter) {
    (key, contract) = (row.key(), row.value())

    // A dispute needs a senior's check or a partner's confirmation.
    if contract.check is none and state.rulings.count_under(key) == 0 { continue }
    var findings = findings_for(state, key, contract, counted_for(state, key, contract))
    RulingFilter.needed.narrow(edit findings, state, key, contract)
    count += Set.of(findings.map(finding => finding.question)).size
  }

  count
}

pub data Coverage is Json { contracts: ContractCounts, batches: BatchCounts, rulings_needed: Int }

fn show_coverage(caller: SignedIn<Text>, request: Request, matter: Str) -> Coverage {
  database.read(request, state => coverage_for(state, caller.id, matter))
}

pub fn coverage_for(state: State, viewer: Str, matter: Str) -> Coverage {
  seat = access.seat_for(state, matter, viewer, :see_findings)
  Coverage {
    contracts: coverage.count_in_matter(state, seat.matter),
    batches: coverage.count_batches(state, seat.matter),
    rulings_needed: count_rulings_needed(state, seat),
  }
}
