// One entry in a contract's findings. counted.stet makes those that come from answers, and
// confirmations.stet makes those that come from rulings.
import json { Json }

pub type Source = reviewer | senior | partner

// `is_outdated` says that the contract has been amended since, and `is_disputed` that a senior
// didn't find the clause in the same documents. A partner's entry is always disputed.
pub data Finding is Json {
  question: Text,
  note: Text,
  by: Source,
  is_outdated: Bool,
  is_disputed: Bool,
}
