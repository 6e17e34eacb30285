// What partners can rely on in the findings, in terms of the saved answers and rulings. Nothing
// here runs.
part of findings

// Whatever anyone has answered or ruled since, a clause that a partner confirmed is in the full
// list. `State.rules` proves that the ruling is kept, and that the contract is never withdrawn.
pub proof fn a_confirmed_clause_stays(state: State, seat: Seat, at: RulingKey, contract: Contract) {
  require at.0 == seat.matter and is_saved(state, (at.0, at.1), contract)
  require state.rulings.row(at)?.decision is some(:confirmed)
    and contract.place is not :withdrawn(_)

  claim if item_for(state, seat, at.1, contract, none) returns listed {
    listed is some(item) and item.has_question(at.2)
  }
}

spec fn ContractFindings.has_question(self, question: Str) -> Bool {
  any view in @findings { view.finding.value.question == question }
}

// Whichever findings a partner asks for, one that's shown comes with every note with which the
// answers that count found its clause.
pub proof fn every_note_is_shown(
  state: State,
  seat: Seat,
  key: (Text, Text),
  contract: Contract,
  wanted: Wanted,
  note: Text,
) {
  require key.0 == seat.matter and is_saved(state, key, contract)

  claim if item_for(state, seat, key.1, contract, wanted.question, wanted.ruling) is some(item) {
    every view in item.findings {
      question = view.finding.value.question
      if was_noted(state, key, question, note) {
        view.other_notes.has(note) or item.has_note(question, note)
      }
    }
  }
}

spec fn was_noted(state: State, key: (Text, Text), question: Str, note: Str) -> Bool {
  any work: WorkKey {
    counts(state, key, work)
      and ((state.reviews.row(work) is some(review) and reports(review.answers, question, note))
        or (state.checks.row(work) is some(check) and reports(check.answers, question, note)))
  }
}

spec fn ContractFindings.has_note(self, question: Str, note: Str) -> Bool {
  any view in @findings {
    view.finding.value.question == question and view.finding.value.note == note
  }
}

// Once answers put a clause in a contract's findings, its question stays there through any number
// of changes, until checked or accepted answers cover more amendments than any did before.
pub proof fn a_found_clause_stays(
  before: State,
  after: State,
  seat: Seat,
  key: (Text, Text),
  was: Contract,
  now: Contract,
  question: Text,
) {
  require key.0 == seat.matter and is_saved(before, key, was) and is_saved(after, key, now)
  require after.keeps_work_of(before)
  require was_found(before, key, question)

  claim if item_for(after, seat, key.1, now, none) returns listed {
    (listed is some(still) and still.has_question(question)) or covers_more(before, after, key)
  }

  prove every work: WorkKey {
    if counts(before, key, work) { counts(after, key, work) or covers_more(before, after, key) }
  }
}

spec fn covers_more(before: State, after: State, key: (Text, Text)) -> Bool {
  any newer: WorkKey {
    is_on_record(after, key, newer) and every older: WorkKey {
      if is_on_record(before, key, older) { covered(before, older) < covered(after, newer) }
    }
  }
}

// `State.rules` proves `keeps_work_of` for one change, and this carries it over a run of them.
pub proof fn work_is_kept_over_changes(first: State, second: State, third: State) {
  require second.keeps_work_of(first) and third.keeps_work_of(second)
  claim third.keeps_work_of(first)
}

// An accepted contract that has no findings really is clean: someone answered for it with all of
// its amendments, and found nothing. That's the senior if it was sampled or screened, and
// otherwise the reviewer.
pub proof fn clean_means_nothing_found(
  state: State,
  seat: Seat,
  key: (Text, Text),
  contract: Contract,
) {
  require state.is_valid() and key.0 == seat.matter and state.contracts.row(key) == contract
  require contract.place is :accepted and item_for(state, seat, key.1, contract, none) is none

  claim contract.review is some(work)
    and state.batches.row((key.0, work.batch)) is some(batch)
    and batch.stage.is_finished()
    and batch.latest_round() is some(round)
    and (if batch.stage is :screened or round.sample.has(key.1) {
      state.checks.row((key.0, work.batch, round.reviewer, key.1))
    } else {
      state.reviews.row((key.0, work.batch, round.reviewer, key.1))
    }) is some(reading)
    and reading.amendments_read == contract.amendments.size
    and every answer in reading.answers { not answer.found }

  counted = counted_for(state, key, contract)
  prove every check in counted.checks {
    every answer in check.answers { not check.says(answer.question, found: true) }
  }

  prove if counted.unchecked is some(review) {
    every answer in review.answers { not review.says(answer.question, found: true) }
  }
}
