// The routes for a reviewer's work on the batch that they hold.
import error
import server/http { Request, Response, SignedIn }
import server/verbs { Verbs }
import ./access { Seat }
import ./batch { Batch }
import ./batches
import ./reading { Reading }
import ./refusals
import ./state { State, database }

pub fn add_routes(edit router: http.Router<Text>) {
  // allow(mass-assignment): a Reading holds only what its author says.
  router.write("PUT /matters/:matter/batches/:id/answers/:reference", answer)
  router.read("GET /matters/:matter/batches/:id/answers/:reference", show_own)
  router.write("POST /matters/:matter/batches/:id/submit", submit)
}

fn answer(
  caller: SignedIn<Text>,
  request: Request,
  matter: Str,
  id: Str,
  reference: Str,
  reading: Reading,
) -> Response {
  database.write(request, caller, (state, tx) => {
    seat = access.seat_for(state, matter, tx.user_id, :review)
    batch = error.found(state.batches.get(seat.key(id)))
    if not batch.contracts.has(reference) { fail error.not_found() }
    if not batch.is_held_by(seat.lawyer) { fail refusals.to_error(:not_holder) }

    amendments = state.contract(seat.key(reference)).amendments.size
    refusals.check_reading(reading, state.matter(seat.matter).checklist, amendments)
    state.reviews.put(seat.work_key(id, seat.lawyer, reference), reading)
    http.empty(204)
  })
}

fn show_own(
  caller: SignedIn<Text>,
  request: Request,
  matter: Str,
  id: Str,
  reference: Str,
) -> Reading {
  database.read(request, state => own_answers_for(state, caller.id, matter, id, reference))
}

pub fn own_answers_for(state: State, viewer: Str, matter: Str, id: Str, reference: Str) -> Reading {
  seat = access.seat_for(state, matter, viewer, :review)
  error.found(state.reviews.get(seat.work_key(id, seat.lawyer, reference)))
}

fn submit(caller: SignedIn<Text>, request: Request, matter: Str, id: Str) -> Response {
  database.write(request, caller, (state, tx) => {
    seat = access.seat_for(state, matter, tx.user_id, :review)
    http.json_of(200, batches.summary_of(id, submit_batch(edit state, seat, id)))
  })
}

// The sample doesn't exist until the answers are final, so a reviewer can't learn it in time to
// use it.
pub fn submit_batch(edit state: State, seat: Seat, id: Str) -> Batch {
  var batch = error.found(state.batches.get(seat.key(id)))
  level = state.record_of(seat.lawyer).level
  batch.submit(seat.lawyer, level, Random.bytes(8).load_le64(0)) catch e {
    fail refusals.to_error(e)
  }

  missing = batch.contracts.count(
    reference => not state.is_answered(seat.work_key(id, seat.lawyer, reference))
  )
  if missing > 0 {
    fail error.conflict("contracts still to answer: {missing}", code: "unanswered")
  }

  state.batches.put(seat.key(id), batch)
  batch
}
