// What's true of all the saved rows together. A new server starts out this way, and `State.rules`
// proves that every change keeps it so. Nothing here runs.
part of state

pub spec fn State.is_valid(self) -> Bool {
  @matches_batches() and @is_in_order() and @are_checkers_new()
}

pub spec fn State.matches_batches(self) -> Bool {
  @are_reviews_backed() and @are_checks_backed() and @are_contracts_held() and @are_samples_inside()
}

pub spec fn State.are_reviews_backed(self) -> Bool {
  every key: (Text, Text) {
    if @contracts.row(key) is some(contract) { is_review_backed(self, key, contract) }
  }
}

pub spec fn State.are_checks_backed(self) -> Bool {
  every key: (Text, Text) {
    if @contracts.row(key) is some(contract) { is_check_backed(self, key, contract) }
  }
}

pub spec fn State.are_contracts_held(self) -> Bool {
  every key: (Text, Text) {
    if @batches.row(key) is some(batch) { @holds_contracts(key, batch) }
  }
}

pub spec fn State.are_samples_inside(self) -> Bool {
  every key: (Text, Text) {
    if @batches.row(key) is some(batch) and batch.stage is :in_check(round) {
      every reference in round.sample { batch.contracts.has(reference) }
    }
  }
}

// Nobody who checked a batch's latest round ever submitted that batch.
pub spec fn State.are_checkers_new(self) -> Bool {
  every key: (Text, Text) {
    if @batches.row(key) is some(batch) { batch.has_new_checkers() }
  }
}

// Each part of `is_valid` holds, if the parts that it rests on held earlier. A change that can
// finish a batch does too much for the proof in `State.rules` to take in at once, so it claims this
// itself.
pub spec fn State.stays_as_valid_as(self, earlier: State) -> Bool {
  (if earlier.matches_batches() { @matches_batches() })
    and (if earlier.are_checkers_new() { @are_checkers_new() })
    and (if earlier.are_checks_recorded() { @are_checks_recorded() })
    and if earlier.is_valid() { @is_in_order() }
}

pub proof fn new_state_is_valid() { claim State {}.is_valid() }

// Until it's accepted or screened, a batch has its contracts to itself, and they carry the checks
// of its latest round's answers.
pub spec fn State.holds_contracts(self, key: (Text, Text), batch: Batch) -> Bool {
  batch.stage.is_finished() or every reference in batch.contracts {
    @contracts.row((key.0, reference)) is some(contract)
      and (contract.place is :batched(id) and id == key.1)
      and if batch.latest_round() is some(round)
          and (round.has_checked(reference)
            or any check in batch.screening { check.contract == reference }) {
              contract.check is some(work)
                and (work.batch == key.1 and work.reviewer == round.reviewer)
                and @reviews.row((key.0, key.1, round.reviewer, reference))?.amendments_read
                  == work.amendments_read
            }
  }
}
