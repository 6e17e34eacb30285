test "the plans at both ends of each range of sizes" {
  // The sizes, the reduced, normal and tightened samples, and the allowed errors.
  rows = [
    ([1, 1], [1, 1, 1], 0),
    ([4, 4], [2, 3, 4], 0),
    ([5, 15], [2, 3, 5], 0),
    ([16, 25], [3, 5, 8], 0),
    ([26, 90], [8, 13, 20], 1),
    ([91, 150], [13, 20, 32], 2),
    ([151, 280], [20, 32, 50], 3),
    ([281, 500], [32, 50, 80], 5),
  ]

  for (sizes, samples, allowed_errors) in rows {
    for size in sizes {
      for at, level in Level.all {
        expect plan_for(size, level) == Plan { level, sample_size: samples[at], allowed_errors }
      }
    }
  }
}

// `history` has an A for each accepted batch, and an R for each returned one. Each was submitted
// after the verdict on the one before.
fn record_after(history: Str) -> Record {
  var record = Record {}
  for c in history.bytes {
    record = if c == 'A' { record.after_acceptance(record.level) } else { record.after_return() }
  }

  record
}

expect record_after("").level == :normal
expect record_after("R").level == :normal
expect record_after("RAAAR").level == :tightened
expect record_after("RAAAAR").level == :normal
expect record_after("RRAAAA").level == :tightened
expect record_after("RRAAAAR").level == :tightened
expect record_after("RRAAAAA").level == :normal
expect record_after("AAAAAAAAA").level == :normal
expect record_after("AAAAAAAAAA").level == :reduced
expect record_after("AAAAAAAAAAR").level == :normal

// This works the level out from the whole history, where a Record only keeps counts.
test "a record agrees with the rules as they're worded" (runs: List<u8>) {
  var history = "", level = Level.normal
  for run in runs.first_items(12) {
    for outcome in ("A".repeat(run % 13) + "R").bytes {
      history.push(outcome)
      if history.last_bytes(5).count("R") >= 2 and outcome == 'R' {
        level = :tightened
      } else if history.ends_with("A".repeat(10)) {
        level = :reduced
      } else if history.ends_with("AAAAA") or level is :reduced {
        level = :normal
      }

      record = record_after(history)
      expect record.level == level
      expect record.accepted == history.count("A") and record.returned == history.count("R")
    }
  }
}

type Outcome = accepted(sampled_at: Level) | returned

test "an acceptance counts whatever its plan, unless that's easier than a tightened level" (
  outcomes: List<Outcome>,
) {
  var record = Record {}, counted = "", uncounted = 0
  for outcome in outcomes {
    match outcome {
      :returned => {
        counted.push('R')
        record = record.after_return()
      }
      :accepted(sampled_at) => {
        counts = sampled_at is :tightened or record_after(counted).level is not :tightened
        if counts { counted.push('A') } else { uncounted += 1 }
        record = record.after_acceptance(sampled_at)
      }
    }

    expected = record_after(counted)
    expect record == Record { ..expected, accepted: expected.accepted + uncounted }
  }
}
