// A batch of contracts, and the stages that it goes through.
import server/store
import ./sampling { max_batch_size }

pub type Stage = open | in_review(reviewer: Text)

pub type Refusal = not_open | not_in_review | not_holder

// `contracts` has their references.
pub type Batch { pub readonly contracts: List<Text>, pub readonly stage: Stage = :open }
  claim 1 <= @contracts.size <= max_batch_size

pub Batch is store.Row
pub Batch is Equal

pub fn Batch.new(take contracts: List<Text>) -> Batch {
  require 1 <= contracts.size <= max_batch_size

  Batch { contracts }
}

pub fn Batch.claim_for(edit self, reviewer: Str) {
  if @stage is not :open { fail Refusal.not_open }
  @stage = :in_review(reviewer)
}

pub fn Batch.release(edit self) {
  if @stage is not :in_review(_) { fail Refusal.not_in_review }
  @stage = :open
}

pub fn Batch.is_held_by(self, lawyer: Str) -> Bool {
  @stage is :in_review(reviewer) and reviewer == lawyer
}
