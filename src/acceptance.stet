// What becomes of a batch's contracts once it's accepted or screened.
import ./batch { Batch }
import ./contract { Work }
import ./state { State }

// Call this after each step that could finish the batch. It's `inline` so that its callers' proofs
// can see what it does.
pub inline fn accept_if_finished(edit state: State, matter: Str, id: Str, batch: Batch) {
  if batch.accepted_reviewer() is some(reviewer) {
    accept_contracts(edit state, matter, id, reviewer, batch)
  }
}

fn accept_contracts(edit state: State, matter: Str, id: Str, reviewer: Str, batch: Batch) {
  claim every key: (Text, Text) {
    if key.0 == matter and batch.contracts.has(key.1) {
      has_accepted(old state, state, key, id, reviewer)
    } else {
      state.contracts.row(key) == (old state).contracts.row(key)
    }
  }

  for done, reference in batch.contracts {
    invariant every key: (Text, Text) {
      if key.0 == matter and batch.contracts[..done].has(key.1) {
        has_accepted(old state, state, key, id, reviewer)
      } else {
        state.contracts.row(key) == (old state).contracts.row(key)
      }
    }

    amendments_read = state.review((matter, id, reviewer, reference)).amendments_read
    var contract = state.contract((matter, reference))
    contract.accept(Work { batch: id, reviewer, amendments_read })
    state.contracts.put((matter, reference), contract)
  }
}

// The contract was in a batch, and has taken this reviewer's answers as its accepted ones.
spec fn has_accepted(
  before: State,
  after: State,
  key: (Text, Text),
  id: Str,
  reviewer: Str,
) -> Bool {
  before.contracts.row(key) is some(was)
    and after.contracts.row(key) is some(now)
    and was.place is :batched(_)
    and now.review is some(work)
    and (work.batch == id and work.reviewer == reviewer)
    and before.reviews.row((key.0, work.batch, work.reviewer, key.1))?.amendments_read
      == work.amendments_read
    and now.amendments == was.amendments
    and (if work.amendments_read == was.amendments.size {
      now.place is :accepted
    } else {
      now.place is :waiting
    })
    and now.check
      == if was.check is some(check) and check.amendments_read < work.amendments_read {
        none
      } else {
        was.check
      }
}
