// The routes for seniors' checks of a sample.
import error
import json { Json }
import server/http { Request, SignedIn }
import server/verbs { Verbs }
import ./access { Seat }
import ./round { Round, Verdict }
import ./sampling { Plan }
import ./state { State, database }

pub fn add_routes(edit router: http.Router<Text>) {
  router.read("GET /matters/:matter/batches/:id/rounds", list_rounds)
}

// `amendments` has the ones that the reviewer read, which are the ones to check against.
data Sampled is Json { reference: Text, amendments: List<Text>, senior: Text?, is_error: Bool? }

data RoundView is Json {
  reviewer: Text,
  plan: Plan,
  errors: Int,
  verdict: Verdict,
  sample: List<Sampled>,
}

data Rounds is Json { rounds: List<RoundView> }

fn view_of(state: State, seat: Seat, id: Str, round: Round) -> RoundView {
  sample = round.sample.map(reference => {
    review = state.review(seat.work_key(id, round.reviewer, reference))
    amendments = copy state.contract(seat.key(reference)).amendments[..review.amendments_read]
    check = round.checks.first_where(each => each.contract == reference)
    Sampled { reference, amendments, senior: check?.senior, is_error: check?.is_error }
  })

  RoundView {
    reviewer: round.reviewer,
    plan: round.plan,
    errors: round.errors(),
    verdict: round.verdict(),
    sample,
  }
}

fn list_rounds(caller: SignedIn<Text>, request: Request, matter: Str, id: Str) -> Rounds {
  database.read(request, state => {
    seat = access.seat_for(state, matter, caller.id, :see_matter)
    batch = error.found(state.batches.get(seat.key(id)))
    Rounds { rounds: seat.visible_rounds(batch).map(round => view_of(state, seat, id, round)) }
  })
}
