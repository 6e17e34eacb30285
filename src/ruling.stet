// A partner's decision on one question about one contract.
import json { Json }

pub type Decision = confirmed | dismissed

pub type Reason = Text
  where it.size <= 2_000 and not it.is_blank(), "can't be blank or over 2,000 bytes"

// `partner` is their id, and `amendments` is how many the contract had when they ruled.
pub data Ruling { decision: Decision, reason: Reason, partner: Text, amendments: Int }
pub Ruling is Json
