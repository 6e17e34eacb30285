fn contracts(size: Int) -> List<Text> { List.filled_by(size, n => "c{n}") }

// Checks the sample in order until there's a verdict, finding errors at the given positions.
fn checked(size: Int, errors_at: [Int]) -> (Verdict, Int) {
  var round = Round.draw("rae", contracts(size), :normal, 1)
  for at, contract in copy round.sample {
    if round.verdict() is not :undecided { break }
    round.add(Check { contract, senior: "sam", is_error: errors_at.has(at) })
  }

  (round.verdict(), round.checks.size)
}

// A batch of 50 has a sample of 13, and one error is allowed.
expect checked(50, []) == (:accepted, 13)
expect checked(50, [0]) == (:accepted, 13)
expect checked(50, [0, 1]) == (:returned, 2)
expect checked(50, [0, 12]) == (:returned, 13)
expect checked(1, []) == (:accepted, 1)
expect checked(1, [0]) == (:returned, 1)

test "each contract is as likely to be sampled as any other" {
  batch = contracts(20)
  var times = Map<Text, Int>()
  for seed in 0..4_000 {
    for contract in Round.draw("rae", batch, :normal, u64(seed)).sample {
      times.increment(contract)
    }
  }

  // Each is expected 1,000 times, with a standard deviation of 27.
  expect times.size == 20 and times.all((_, count) => 900 <= count <= 1_100)
}
