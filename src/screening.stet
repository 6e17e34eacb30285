// The route that has seniors check the whole of a batch that no reviewer can take. They do that by
// the routes in checks.stet.
import error
import server/http { Request, Response, SignedIn }
import server/members { Members }
import server/verbs { Verbs }
import ./acceptance
import ./access { Seat }
import ./batch { Batch }
import ./batches
import ./refusals
import ./state { State, database }

pub fn add_routes(edit router: http.Router<Text>) {
  router.write("POST /matters/:matter/batches/:id/screen", screen)
}

fn screen(caller: SignedIn<Text>, request: Request, matter: Str, id: Str) -> Response {
  database.write(request, caller, (state, tx) => {
    seat = access.seat_for(state, matter, tx.user_id, :manage)
    http.json_of(200, batches.summary_of(id, screen_batch(edit state, seat, id, tx.members)))
  })
}

pub fn screen_batch(edit state: State, seat: Seat, id: Str, accounts: Members) -> Batch {
  claim if succeeds { state.stays_as_valid_as(old state) }

  var batch = error.found(state.batches.get(seat.key(id)))
  batch.screen(state.enabled_reviewers(seat.matter, accounts)) catch e { fail refusals.to_error(e) }

  // The last round may have checked every contract already.
  acceptance.accept_if_finished(edit state, seat.matter, id, batch)
  state.batches.put(seat.key(id), batch)
  batch
}
