// How much of a batch is checked, and how a reviewer's record tightens or eases that.
import json { Json }

pub const max_batch_size = 500

pub type BatchSize = Int where 1 <= it <= max_batch_size

pub table Level | strictness: Int {
  reduced       | 0
  normal        | 1
  tightened     | 2
}

pub Level is Json

pub data Plan { level: Level, sample_size: Int, allowed_errors: Int }
  where 0 <= allowed_errors < sample_size

pub Plan is Json

// Returns the sample size and the allowed errors.
table plan_row(size: BatchSize, level: Level) -> (Int, Int) {
  1..=15    | :reduced   => (2, 0)
  1..=15    | :normal    => (3, 0)
  1..=15    | :tightened => (5, 0)
  16..=25   | :reduced   => (3, 0)
  16..=25   | :normal    => (5, 0)
  16..=25   | :tightened => (8, 0)
  26..=90   | :reduced   => (8, 1)
  26..=90   | :normal    => (13, 1)
  26..=90   | :tightened => (20, 1)
  91..=150  | :reduced   => (13, 2)
  91..=150  | :normal    => (20, 2)
  91..=150  | :tightened => (32, 2)
  151..=280 | :reduced   => (20, 3)
  151..=280 | :normal    => (32, 3)
  151..=280 | :tightened => (50, 3)
  _         | :reduced   => (32, 5)
  _         | :normal    => (50, 5)
  _         | :tightened => (80, 5)
}

pub fn plan_for(size: BatchSize, level: Level) -> Plan {
  claim result.level == level and result.sample_size <= size

  // However good the record, at least 6% of a batch is checked, and a sample that's a sixth wrong
  // fails.
  claim result.sample_size * 100 >= size * 6
  claim result.allowed_errors * 6 < result.sample_size

  (sample_size, allowed_errors) = plan_row(size, level)
  Plan { level, sample_size: min(sample_size, size), allowed_errors }
}

pub proof fn stricter_is_never_easier(size: BatchSize, easier: Level, stricter: Level) {
  require easier.strictness <= stricter.strictness

  claim plan_for(size, easier).sample_size <= plan_for(size, stricter).sample_size
  claim plan_for(size, easier).allowed_errors >= plan_for(size, stricter).allowed_errors
}

// A reviewer's record. `streak` counts the batches accepted since their last return, apart from
// those that were accepted on an easier plan while they were at tightened.
pub data Record { level: Level = :normal, streak: Int = 0, accepted: Int = 0, returned: Int = 0 }
pub Record is Json

// Five accepted batches in a row end tightened sampling, and ten earn reduced sampling.
// `sampled_at` is the level of the batch's plan, which was fixed when it was submitted.
pub fn Record.after_acceptance(self, sampled_at: Level) -> Record {
  claim result.level.strictness <= @level.strictness
  claim result.accepted == @accepted + 1 and result.returned == @returned
  claim if result.level != @level {
    result.streak >= if result.level is :reduced { 10 } else { 5 }
  }

  claim if @level is :tightened and sampled_at is not :tightened {
    result.level is :tightened and result.streak == @streak
  } else {
    result.streak == @streak + 1
  }

  if @level is :tightened and sampled_at is not :tightened {
    return Record { ..self, accepted: @accepted + 1 }
  }

  streak = @streak + 1
  level: Level = match @level {
    :tightened if streak >= 5 => :normal
    :normal if streak >= 10 => :reduced
    else => @level
  }

  Record { ..self, level, streak, accepted: @accepted + 1 }
}

// Any return ends reduced sampling, and two within five batches tighten it.
pub fn Record.after_return(self) -> Record {
  claim result.level.strictness >= @level.strictness
  claim result.accepted == @accepted and result.returned == @returned + 1
  claim result.level is not :reduced and result.streak == 0

  is_second_in_five = @returned > 0 and @streak <= 3
  level: Level = if is_second_in_five or @level is :tightened { :tightened } else { :normal }
  Record { ..self, level, streak: 0, returned: @returned + 1 }
}
