// The part of `State.is_valid` that lets the findings reach all the answers that count from a
// contract's latest work. Nothing here runs.
part of state

pub spec fn State.is_in_order(self) -> Bool {
  @are_checks_recorded()
    and @are_reviews_latest()
    and @are_contracts_in_order()
    and @are_rounds_in_order()
    and @is_latest_work_known()
}

// A senior has checked these answers, or their batch was accepted with them.
pub spec fn State.is_checked_or_accepted(self, key: WorkKey) -> Bool {
  @checks.row(key) is not none
    or (@batches.row((key.0, key.1)) is some(batch)
      and batch.stage is :accepted(round)
      and round.reviewer == key.2
      and batch.contracts.has(key.3))
}

// Answers that were checked or accepted still are, and they and their checks are as they were.
pub spec fn State.keeps_work_of(self, earlier: State) -> Bool {
  every key: WorkKey {
    if earlier.is_checked_or_accepted(key) {
      @is_checked_or_accepted(key)
        and @reviews.row(key) == earlier.reviews.row(key)
        and (earlier.checks.row(key) is none or @checks.row(key) == earlier.checks.row(key))
    }
  }
}

pub spec fn State.are_checks_recorded(self) -> Bool {
  every key: WorkKey {
    if @checks.row(key) is some(check) {
      is_check_in_batch(self, key) and @reviews.row(key)?.amendments_read == check.amendments_read
    }
  }
}

// A contract's review is from a batch that has it, and any check is of that batch's same documents.
pub spec fn State.are_reviews_latest(self) -> Bool {
  every key: (Text, Text) {
    if @contracts.row(key) is some(contract) and contract.review is some(review) {
      @batches.row((key.0, review.batch)) is some(batch)
        and batch.contracts.has(key.1)
        and if contract.check is some(check) {
          check.batch == review.batch and check.amendments_read == review.amendments_read
        }
    }
  }
}

// A contract only joins another batch after an amendment.
pub spec fn State.are_contracts_in_order(self) -> Bool {
  every key: (Text, Text) {
    if @contracts.row(key) is some(contract) and contract.latest_work() is some(latest) {
      match contract.place {
        :waiting => latest.amendments_read < contract.amendments.size
        :batched(id) => precedes(latest, id, contract.amendments.size)
        :accepted | :withdrawn(_) => true
      }
    }
  }
}

pub spec fn State.are_rounds_in_order(self) -> Bool {
  every key: (Text, Text) {
    if @batches.row(key) is some(batch)
        and not batch.stage.is_finished()
        and batch.latest_round() is some(round) {
      every reference in batch.contracts {
        @contracts.row((key.0, reference)) is some(contract)
          and @reviews.row((key.0, key.1, round.reviewer, reference)) is some(review)
          and review.amendments_read <= contract.amendments.size
          and if contract.latest_work() is some(latest) {
            precedes(latest, key.1, review.amendments_read)
          }
      }
    }
  }
}

// Later answers cover more amendments, or as many if they're in the same batch.
spec fn precedes(work: Work, batch: Str, amendments_read: Int) -> Bool {
  work.amendments_read < amendments_read
    or (work.amendments_read == amendments_read and work.batch == batch)
}

// No checked or accepted answers cover more than their contract's latest work, and the contract
// leads to all those that cover as much.
pub spec fn State.is_latest_work_known(self) -> Bool {
  every key: WorkKey {
    if @is_checked_or_accepted(key) {
      @contracts.row((key.0, key.3)) is some(contract)
        and contract.latest_work() is some(latest)
        and @reviews.row(key) is some(review)
        and review.amendments_read <= latest.amendments_read
        and if review.amendments_read == latest.amendments_read {
          latest.batch == key.1
            and (if @checks.row(key) is none { contract.review } else { contract.check })
              is not none
        }
    }
  }
}

// The change saved a senior's check of the answers at `key`, along with any verdict.
pub spec fn adds_check(before: State, after: State, key: WorkKey) -> Bool {
  before.batches.row((key.0, key.1)) is some(was)
    and after.batches.row((key.0, key.1)) is some(now)
    and after.batches.differs_only_at(before.batches, (key.0, key.1))
    and (was.stage is :in_check(_) | :in_screening and was.contracts.has(key.3))
    and (was.latest_round()?.reviewer == key.2 and now.latest_round()?.reviewer == key.2)
    and now.contracts == was.contracts
    and (after.checks.row(key) is not none and after.checks.differs_only_at(before.checks, key))
    and (every other: WorkKey { after.reviews.row(other) == before.reviews.row(other) })
    and every other: (Text, Text) {
      if other.0 == key.0
          and (other.1 == key.3 or (now.stage.is_finished() and was.contracts.has(other.1))) {
        takes_work(
          before,
          after,
          (key.0, key.1, key.2, other.1),
          other.1 == key.3,
          now.stage.is_finished(),
        )
      } else {
        after.contracts.row(other) == before.contracts.row(other)
      }
    }
}

spec fn takes_work(
  before: State,
  after: State,
  key: WorkKey,
  is_checked: Bool,
  is_accepted: Bool,
) -> Bool {
  was = before.contracts.row((key.0, key.3)) else return false
  now = after.contracts.row((key.0, key.3)) else return false
  covered = before.reviews.row(key)?.amendments_read else return false
  now.amendments == was.amendments
    and (if is_checked {
      now.check is some(check) and check.batch == key.1 and check.amendments_read == covered
    } else if was.check is some(earlier) and earlier.amendments_read < covered {
      now.check is none
    } else {
      now.check == was.check
    })
    and if is_accepted {
      (now.review is some(review) and review.batch == key.1 and review.amendments_read == covered)
        and if covered == was.amendments.size {
          now.place is :accepted
        } else {
          now.place is :waiting
        }
    } else {
      now.review is none and now.place == was.place
    }
}

pub proof fn a_check_keeps_order(before: State, after: State, key: WorkKey) {
  require before.are_contracts_held() and before.are_samples_inside() and before.is_in_order()
  require adds_check(before, after, key)

  claim after.are_reviews_latest()
  claim after.are_contracts_in_order()
  claim after.are_rounds_in_order()
  claim after.is_latest_work_known()
}
