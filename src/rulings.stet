// The routes for partners' rulings on the clauses that were found.
import error
import json { Json }
import server/http { Created, Reply, Request, Response, SignedIn }
import server/verbs { Verbs }
import ./access { Seat }
import ./contract { Contract }
import ./gathering
import ./paging { Page, Wanted }
import ./reading { Count }
import ./refusals
import ./ruling { Decision, Reason, Ruling }
import ./state { State, database }

pub fn add_routes(edit router: http.Router<Text>) {
  router.write("POST /matters/:matter/rulings/:reference/:question", rule)
  router.read("GET /matters/:matter/rulings/:reference/:question", list)
}

// Fails with 404 unless the matter has both the contract and the question.
fn find_contract(state: State, seat: Seat, reference: Str, question: Str) -> Contract {
  if not state.matter(seat.matter).checklist.any(it => it.id == question) { fail error.not_found() }
  error.found(state.contracts.get(seat.key(reference)))
}

pub data NewRuling is Json { decision: Decision, reason: Reason, amendments_read: Count = 0 }

fn rule(
  caller: SignedIn<Text>,
  request: Request,
  matter: Str,
  reference: Str,
  question: Str,
  new: NewRuling,
) -> Response {
  database.write(request, caller, (state, tx) => {
    seat = access.seat_for(state, matter, tx.user_id, :manage)
    Created(add_ruling(edit state, seat, reference, question, new)).respond()
  })
}

pub fn add_ruling(
  edit state: State,
  seat: Seat,
  reference: Str,
  question: Str,
  new: NewRuling,
) -> Ruling {
  // It's what the partner decided, about the amendments that they read, and it replaces whichever
  // ruling stood before.
  claim if succeeds {
    key: (Text, Text) = (seat.matter, reference)
    (result.decision == new.decision and result.reason == new.reason)
      and result.amendments == new.amendments_read
      and state.last_ruling(key, question) == result
      and state.contracts.row(key)?.amendments.size == result.amendments
  }

  contract = find_contract(state, seat, reference, question)
  if contract.place is not :accepted {
    fail error.conflict("that contract doesn't count as accepted", code: "not_accepted")
  }

  if not gathering.has_finding(state, seat.key(reference), contract, question) {
    fail error.conflict("that clause isn't in the contract's findings", code: "no_finding")
  }

  refusals.check_amendments(new.amendments_read, contract.amendments.size)
  ruling = Ruling {
    decision: new.decision,
    reason: new.reason,
    partner: seat.lawyer,
    amendments: new.amendments_read,
  }

  position = state.rulings.count_under((seat.matter, reference, question))
  state.rulings.insert((seat.matter, reference, question, position), ruling)
  ruling
}

fn list(
  caller: SignedIn<Text>,
  request: Request,
  matter: Str,
  reference: Str,
  question: Str,
  wanted: Wanted,
) -> Page<Ruling> {
  database.read(request, state => {
    seat = access.seat_for(state, matter, caller.id, :see_findings)
    _ = find_contract(state, seat, reference, question)
    rows = state.rulings.all().under((seat.matter, reference, question))
    page = rows.page<Ruling>(wanted.from, wanted.limit, (_, ruling) => ruling)
    Page { items: page.items, next: page.next }
  })
}
