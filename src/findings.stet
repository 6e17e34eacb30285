// The route that tells partners what has been found.
part promises

import error
import format
import json { Json }
import server/http { Request, SignedIn }
import server/verbs { Verbs }
import ./access { Seat }
import ./contract { Contract }
import ./counted { reports }
import ./finding { Finding }
import ./gathering {
  RulingFilter, counted_for, counts, covered, is_listed, is_on_record, is_on_show, is_saved,
  was_found,
}
import ./names { Reference }
import ./paging { Page, PageSize }
import ./ruling { Ruling }
import ./state { RulingKey, State, WorkKey, database }

pub fn add_routes(edit router: http.Router<Text>) {
  router.read("GET /matters/:matter/findings", list)
}

// For the finding's contract and question, `other_notes` has the notes that no entry has as its
// own, and `ruling` is the one that stands.
pub data FindingView is Json {
  finding: format.Flat<Finding>,
  other_notes: List<Text>,
  ruling: Ruling?,
}

// One item in the list.
pub data ContractFindings is Json { reference: Text, title: Text, findings: List<FindingView> }

// A contract's item in the list, if it has any findings once `question` and `filter` narrow them.
fn item_for(
  state: State,
  seat: Seat,
  reference: Str,
  contract: Contract,
  question: Reference?,
  filter: RulingFilter? = none,
) -> ContractFindings? {
  claim every finding: Finding, ruling: Ruling? {
    key: (Text, Text) = (seat.matter, reference)
    (result is some(item)
        and any view in item.findings { view.finding.value == finding and view.ruling == ruling })
      == (is_listed(state, key, contract, counted_for(state, key, contract), finding)
        and ruling == state.standing_ruling(key, contract, finding.question)
        and (question is none or question == finding.question)
        and (if filter is some(wanted) { wanted.matches(finding, ruling) }))
  }

  // An entry's other notes are just the ones that count, and that no entry has as its own.
  claim if result is some(item) {
    every view in item.findings {
      id = view.finding.value.question
      every note: Text {
        view.other_notes.has(note)
          == (counted_for(state, (seat.matter, reference), contract).has_noted(id, note)
            and not item.has_note(id, note))
      }
    }
  }

  // No ruling takes a finding off the full list.
  claim if is_saved(state, (seat.matter, reference), contract) and filter is none {
    every id: Text {
      (result is some(item) and item.has_question(id))
        == (is_on_show(state, (seat.matter, reference), contract, id)
          and (question is none or question == id))
    }
  }

  claim if result is some(item) { item.reference == reference and not item.findings.is_empty() }

  counted = counted_for(state, seat.key(reference), contract)
  var findings = gathering.findings_from(state, seat.key(reference), contract, counted)
  if question is some(id) { findings.retain(finding => finding.question == id) }
  if filter is some(wanted) {
    wanted.narrow(edit findings, state, seat.key(reference), contract)
  }

  shown = findings.map(finding => FindingView {
    finding: format.Flat(finding),
    other_notes: counted.other_notes(finding.question, findings),
    ruling: state.standing_ruling(seat.key(reference), contract, finding.question),
  })

  if shown.is_empty() { return none }
  ContractFindings { reference, title: contract.title, findings: shown }
}

pub data Wanted is http.Query {
  question: Reference?,
  ruling: RulingFilter?,
  from: Text = "",
  limit: PageSize = 50,
}

fn list(
  caller: SignedIn<Text>,
  request: Request,
  matter: Str,
  wanted: Wanted,
) -> Page<ContractFindings> {
  database.read(request, state => page_for(state, caller.id, matter, wanted))
}

pub fn page_for(state: State, viewer: Str, matter: Str, wanted: Wanted) -> Page<ContractFindings> {
  seat = access.seat_for(state, matter, viewer, :see_findings)

  // A misspelled question would otherwise look like a clean result.
  if wanted.question is some(id) {
    error.check(
      state.matter(seat.matter).checklist.any(question => question.id == id),
      "the checklist has no such question",
    )
  }

  rows = state.contracts.all().under(seat.matter)
  page = rows.page<ContractFindings>(wanted.from, wanted.limit, ((_, reference), contract) => {
    item_for(state, seat, reference, contract, wanted.question, wanted.ruling)
  })

  Page { items: page.items, next: page.next }
}
