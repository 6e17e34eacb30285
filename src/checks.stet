// The routes for seniors' checks of a sample, or of a whole batch that's in screening.
import error
import json { Json }
import server/http { Request, Response, SignedIn }
import server/verbs { Verbs }
import ./acceptance
import ./access { Seat }
import ./batch { Batch, Refusal }
import ./contract { Work }
import ./reading { Answer, Reading }
import ./refusals
import ./round { Check, Round, Verdict }
import ./sampling { Plan }
import ./state { State, a_check_keeps_order, adds_check, database }

pub fn add_routes(edit router: http.Router<Text>) {
  router.read("GET /matters/:matter/batches/:id/rounds", list_rounds)

  // allow(mass-assignment): a Reading holds only what its author says.
  router.write("POST /matters/:matter/batches/:id/checks/:reference", check_contract)
  router.read("GET /matters/:matter/batches/:id/checks/:reference", compare)
}

// `amendments` has the ones that the reviewer read, which are the ones to check against.
data Sampled is Json { reference: Text, amendments: List<Text>, senior: Text?, is_error: Bool? }

pub data RoundView is Json {
  reviewer: Text,
  plan: Plan,
  errors: Int,
  verdict: Verdict,
  sample: List<Sampled>,
  screening: List<Sampled>?,
}

pub data Rounds is Json { rounds: List<RoundView> }

fn view_of(state: State, seat: Seat, id: Str, batch: Batch, round: Round) -> RoundView {
  screening = if batch.screens(round.reviewer) {
    some(entries_for(state, seat, id, round.reviewer, batch.contracts, batch.checks_of(round)))
  } else {
    none
  }

  RoundView {
    reviewer: round.reviewer,
    plan: round.plan,
    errors: round.errors(),
    verdict: round.verdict(),
    sample: entries_for(state, seat, id, round.reviewer, round.sample, round.checks),
    screening,
  }
}

fn entries_for(
  state: State,
  seat: Seat,
  id: Str,
  reviewer: Str,
  references: [Text],
  checks: [Check],
) -> List<Sampled> {
  references.map(reference => {
    review = state.review(seat.work_key(id, reviewer, reference))
    amendments = copy state.contract(seat.key(reference)).amendments[..review.amendments_read]
    check = checks.first_where(each => each.contract == reference)
    Sampled { reference, amendments, senior: check?.senior, is_error: check?.is_error }
  })
}

fn list_rounds(caller: SignedIn<Text>, request: Request, matter: Str, id: Str) -> Rounds {
  database.read(request, state => rounds_for(state, caller.id, matter, id))
}

pub fn rounds_for(state: State, viewer: Str, matter: Str, id: Str) -> Rounds {
  seat = access.seat_for(state, matter, viewer, :see_matter)
  batch = error.found(state.batches.get(seat.key(id)))
  Rounds { rounds: seat.visible_rounds(batch).map(round => view_of(state, seat, id, batch, round)) }
}

pub data Outcome is Json { is_error: Bool, verdict: Verdict }

// The senior answers the checklist without seeing the reviewer's answers.
fn check_contract(
  caller: SignedIn<Text>,
  request: Request,
  matter: Str,
  id: Str,
  reference: Str,
  reading: Reading,
) -> Response {
  database.write(request, caller, (state, tx) => {
    seat = access.seat_for(state, matter, tx.user_id, :spot_check)
    outcome = add_check(edit state, seat, id, reference, reading) catch Refusal(e) {
      fail refusals.to_error(e)
    }

    http.json_of(201, outcome)
  })
}

pub fn add_check(
  edit state: State,
  seat: Seat,
  id: Str,
  reference: Str,
  reading: Reading,
) -> Outcome {
  claim if succeeds { state.stays_as_valid_as(old state) }

  var batch = error.found(state.batches.get(seat.key(id)))
  spec key = seat.work_key(id, batch.latest_round()?.reviewer else "", reference)
  outcome = if batch.stage is :in_screening {
    check_in_screening(edit state, edit batch, seat, id, reference, reading)
  } else {
    check_in_sample(edit state, edit batch, seat, id, reference, reading)
  }

  acceptance.accept_if_finished(edit state, seat.matter, id, batch)
  state.batches.put(seat.key(id), batch)

  // This change does the most, so its claim is proved a part at a time.
  prove if (old state).are_samples_inside() { adds_check(old state, state, key) }
  proof if (old state).is_valid() { a_check_keeps_order(old state, state, key) }
  prove if (old state).matches_batches() { state.are_reviews_backed() }
  prove if (old state).matches_batches() { state.are_checks_backed() }
  prove if (old state).matches_batches() { state.are_contracts_held() }
  prove if (old state).matches_batches() { state.are_samples_inside() }
  prove if (old state).are_checks_recorded() { state.are_checks_recorded() }
  outcome
}

// The helpers below are `inline` so that the proofs about `add_check` can see what they do.

// A check of the sample may bring a verdict, which goes on the reviewer's record.
inline fn check_in_sample(
  edit state: State,
  edit batch: Batch,
  seat: Seat,
  id: Str,
  reference: Str,
  reading: Reading,
) -> Outcome {
  round = batch.round_for_sample_check(seat.lawyer, reference)
  check = save_answers(edit state, seat, id, round.reviewer, reference, reading)
  verdict = batch.add_sample_check(check)
  step_record(edit state, round, verdict)
  Outcome { is_error: check.is_error, verdict }
}

// A check in screening leaves the verdict and the reviewer's record as they were at the return.
inline fn check_in_screening(
  edit state: State,
  edit batch: Batch,
  seat: Seat,
  id: Str,
  reference: Str,
  reading: Reading,
) -> Outcome {
  claim if succeeds { result.verdict is :returned }

  round = batch.round_for_screening_check(seat.lawyer, reference)
  check = save_answers(edit state, seat, id, round.reviewer, reference, reading)
  batch.add_screening_check(check)
  Outcome { is_error: check.is_error, verdict: round.verdict() }
}

// Saves the senior's answers as the contract's latest check, and compares them with the reviewer's.
inline fn save_answers(
  edit state: State,
  seat: Seat,
  id: Str,
  reviewer: Str,
  reference: Str,
  reading: Reading,
) -> Check {
  key = seat.work_key(id, reviewer, reference)
  review = state.review(key)
  refusals.check_reading(reading, state.matter(seat.matter).checklist, review.amendments_read)

  state.checks.insert(key, reading)
  var contract = state.contract(seat.key(reference))
  contract.note_check(Work { batch: id, reviewer, amendments_read: review.amendments_read })
  state.contracts.put(seat.key(reference), contract)
  Check { contract: reference, senior: seat.lawyer, is_error: reading.differs_from(review) }
}

inline fn step_record(edit state: State, round: Round, verdict: Verdict) {
  record = match verdict {
    :undecided => return
    :accepted => state.record_of(round.reviewer).after_acceptance(round.plan.level)
    :returned => state.record_of(round.reviewer).after_return()
  }

  state.records.put(round.reviewer, record)
}

data Comparison is Json {
  reviewer: Text,
  reviewer_answers: List<Answer>,
  senior: Text,
  senior_answers: List<Answer>,
  is_error: Bool,
}

pub data Comparisons is Json { checks: List<Comparison> }

fn compare(
  caller: SignedIn<Text>,
  request: Request,
  matter: Str,
  id: Str,
  reference: Str,
) -> Comparisons {
  database.read(request, state => comparisons_for(state, caller.id, matter, id, reference))
}

// A reviewer's answers are shown only once they've been checked.
pub fn comparisons_for(
  state: State,
  viewer: Str,
  matter: Str,
  id: Str,
  reference: Str,
) -> Comparisons {
  seat = access.seat_for(state, matter, viewer, :see_matter)
  batch = error.found(state.batches.get(seat.key(id)))
  if not batch.contracts.has(reference) { fail error.not_found() }

  rounds = seat.visible_rounds(batch).filter(round => batch.has_check(round.reviewer, reference))
  checks = rounds.map(round => {
    check = batch.checks_of(round).first_where(each => each.contract == reference)
      else panic("it has been checked")
    key = seat.work_key(id, round.reviewer, reference)
    Comparison {
      reviewer: round.reviewer,
      reviewer_answers: state.review(key).answers,
      senior: check.senior,
      senior_answers: state.check(key).answers,
      is_error: check.is_error,
    }
  })

  Comparisons { checks }
}
