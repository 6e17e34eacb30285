// A contract with its amendments. This is the only unit that's ever batched, reviewed or sampled,
// so an amendment has no way to travel alone.
import server/store

pub const max_amendments = 200

pub type Place = waiting | batched(batch: Text)

// `amendments` has their references, in the order that they were filed.
pub type Contract {
  pub readonly title: Text,
  pub readonly amendments: List<Text> = [],
  pub readonly place: Place = :waiting,
}

pub Contract is store.Row
pub Contract is Equal

pub fn Contract.new(title: Str) -> Contract { Contract { title } }

pub fn Contract.amend(edit self, amendment: Str) {
  claim @amendments == old @amendments + [amendment]

  @amendments.push(amendment)
}

pub fn Contract.join_batch(edit self, batch: Str) {
  require @place is :waiting

  @place = :batched(batch)
}
