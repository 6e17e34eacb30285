// The route that takes a contract out of the review, as when it was filed by mistake.
import error
import json { Json }
import server/http { Request, Response, SignedIn }
import server/verbs { Verbs }
import ./access { Seat }
import ./contract { Withdrawal }
import ./gathering
import ./reading { Count }
import ./refusals
import ./ruling { Reason }
import ./state { State, database }

pub fn add_routes(edit router: http.Router<Text>) {
  router.write("POST /matters/:matter/contracts/:reference/withdraw", withdraw)
}

data NewWithdrawal is Json { reason: Reason, amendments_read: Count = 0 }
data Withdrawn is Json { reference: Text, reason: Text, partner: Text, amendments: List<Text> }

fn withdraw(
  caller: SignedIn<Text>,
  request: Request,
  matter: Str,
  reference: Str,
  new: NewWithdrawal,
) -> Response {
  database.write(request, caller, (state, tx) => {
    seat = access.seat_for(state, matter, tx.user_id, :manage)
    withdraw_contract(edit state, seat, reference, new)
    amendments = state.contract(seat.key(reference)).amendments
    http.json_of(200, Withdrawn { reference, reason: new.reason, partner: seat.lawyer, amendments })
  })
}

fn withdraw_contract(edit state: State, seat: Seat, reference: Str, new: NewWithdrawal) {
  // It takes just the waiting contracts in which nothing was found or confirmed, and whose
  // amendments the partner has read, so it never hides a clause or an amendment.
  claim if (old state).is_valid() {
    at: (Text, Text) = (seat.matter, reference)
    succeeds
      == ((old state).contracts.row(at) is some(was)
        and (was.place is :waiting and was.amendments.size == new.amendments_read)
        and not any question: Text { gathering.is_on_show(old state, at, was, question) })
  }

  key = seat.key(reference)
  var contract = error.found(state.contracts.get(key))
  if contract.place is :withdrawn(_) {
    fail error.conflict("that contract is already withdrawn", code: "withdrawn")
  }

  if contract.place is not :waiting {
    fail error.conflict("that contract isn't waiting for a batch", code: "not_waiting")
  }

  // A contract that's amended after its review waits again, and what was found has to stay on show.
  if gathering.has_any_finding(state, key, contract) {
    fail error.conflict("a clause was found in that contract", code: "has_findings")
  }

  refusals.check_amendments(new.amendments_read, contract.amendments.size)
  contract.withdraw(Withdrawal { reason: new.reason, partner: seat.lawyer }, new.amendments_read)
  state.contracts.put(key, contract)
}
