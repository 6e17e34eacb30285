// A contract with its amendments. This is the only unit that's ever batched, reviewed or sampled,
// so an amendment has no way to travel alone.
import json { Json }
import server/store
import ./ruling { Reason }

pub const max_amendments = 200

// Why a contract was taken out of the review, and the id of the partner who did that.
pub data Withdrawal { reason: Reason, partner: Text }
pub Withdrawal is Json

pub type Place = waiting | batched(batch: Text) | accepted | withdrawn(Withdrawal)

// Identifies one reviewer's answers for the contract, or a senior's check of them.
pub data Work { batch: Text, reviewer: Text, amendments_read: Int }

// `amendments` has their references, in the order that they were filed. `review` is the latest work
// to be accepted, and `check` is the latest that a senior checked, even in a batch that was
// returned.
pub type Contract {
  pub readonly title: Text,
  pub readonly amendments: List<Text> = [],
  pub readonly place: Place = :waiting,
  pub readonly review: Work? = none,
  pub readonly check: Work? = none,
}
  claim if @place is :accepted {
    @review is some(work) and work.amendments_read == @amendments.size
  }
  claim every method {
    @amendments.first_items(old @amendments.size) == old @amendments
  }

pub Contract is store.Row
pub Contract is Equal

pub fn Contract.new(title: Str) -> Contract { Contract { title } }

// An accepted contract has to be reviewed again, as a whole.
pub fn Contract.amend(edit self, amendment: Str) {
  require @place is not :withdrawn(_)
  claim @amendments == old @amendments + [amendment]
  claim @review == old @review and @check == old @check

  if @place is :accepted { @place = :waiting }
  @amendments.push(amendment)
}

pub fn Contract.join_batch(edit self, batch: Str) {
  require @place is :waiting

  @place = :batched(batch)
}

// Its amendments go with it, so the partner has to have said that they read them all.
pub fn Contract.withdraw(edit self, take withdrawal: Withdrawal, amendments_read: Int) {
  require @place is :waiting
  proved require amendments_read == @amendments.size

  @place = :withdrawn(withdrawal)
}

// Any accepted review is from an earlier batch, and so covers fewer amendments.
pub fn Contract.note_check(edit self, take work: Work) {
  require @place is :batched(_)

  @check = work
  @review = none
}

// Called when its batch is accepted or screened. If an amendment was filed after these answers, the
// contract waits for another batch.
pub fn Contract.accept(edit self, work: Work) {
  require @place is :batched(_)
  claim @review == work
  claim @place
    == if work.amendments_read == @amendments.size { Place.accepted } else { Place.waiting }

  // What a senior found outlasts a reviewer who missed it in the same documents.
  claim if old @check is some(check) and check.amendments_read >= work.amendments_read {
    @check == check
  }

  if @check is some(check) and check.amendments_read < work.amendments_read { @check = none }
  @review = work
  @place = if work.amendments_read == @amendments.size { :accepted } else { :waiting }
}

pub fn Contract.withdrawal(self) -> Withdrawal? {
  if @place is :withdrawn(withdrawal) { withdrawal } else { none }
}

// Returns true if it's accepted, and a senior checked the very answers that were accepted.
pub fn Contract.is_independently_checked(self) -> Bool { @place is :accepted and @check == @review }

// No checked or accepted answers cover more amendments than these.
pub fn Contract.latest_work(self) -> Work? { @check else @review }

// The accepted answers, unless a senior checked them.
pub fn Contract.unchecked_review(self) -> Work? {
  if @review == @check { none } else { @review }
}
