// Ten contracts have a sample of three, and no error is allowed.
fn submitted_by(reviewer: Str) -> Batch {
  var batch = Batch(List.filled_by(10, n => "c{n}"))
  batch.claim_for(reviewer)
  batch.submit(reviewer, :normal, 1)
  batch
}

fn Batch.sample(self) -> List<Text> { @rounds().last()?.sample else panic("no round has begun") }

fn Batch.check(edit self, senior: Str, contract: Str, is_error: Bool = false) -> Verdict {
  @add_sample_check(Check { contract, senior, is_error })
}

fn Batch.check_in_screening(edit self, senior: Str, contract: Str, is_error: Bool = false) {
  @add_screening_check(Check { contract, senior, is_error })
}

test "a batch is accepted once its whole sample is checked, and that's final" {
  var batch = submitted_by("rae")
  sample = batch.sample()
  expect batch.release() fails :not_in_review
  expect batch.check("sam", sample[0]) == :undecided
  expect batch.check("sue", sample[0]) fails :already_checked
  expect batch.check("sam", "elsewhere") fails :not_sampled
  expect batch.check("sue", sample[1]) == :undecided
  expect batch.check("sam", sample[2]) == :accepted

  expect batch.claim_for("rob") fails :not_open
  expect batch.check("sam", sample[2], is_error: true) fails :not_in_check
}

test "a returned batch goes to another reviewer, and neither of them may check it" {
  var batch = submitted_by("rae")
  first = batch.sample()
  expect batch.check("sam", first[0], is_error: true) == :returned
  expect batch.check("sam", first[1]) fails :not_in_check
  expect batch.claim_for("rae") fails :returned_from_you
  expect batch.claim_for("sam") fails :checked_by_you

  batch.claim_for("rob")
  expect batch.submit("rae", :normal, 2) fails :not_holder
  batch.submit("rob", :normal, 2)
  second = batch.sample()
  expect second != first
  for reviewer in ["rae", "rob"] { expect batch.check(reviewer, second[0]) fails :own_work }

  expect batch.check("sam", second[0], is_error: true) == :returned
  for reviewer in ["rae", "rob"] { expect batch.claim_for(reviewer) fails :returned_from_you }
}

// Sam found an error in the first contract of Rae's sample, and then Sue in the first of Rob's.
fn returned_twice() -> Batch {
  var batch = submitted_by("rae")
  _ = batch.check("sam", batch.sample()[0], is_error: true)
  batch.claim_for("rob")
  batch.submit("rob", :normal, 2)
  _ = batch.check("sue", batch.sample()[0], is_error: true)
  batch
}

test "a batch is screened only after a return, and if no reviewer could claim it" {
  var new = Batch(["lease"]), in_check = submitted_by("rae"), batch = returned_twice()
  expect new.screen(["rae"]) fails :not_returned
  expect in_check.screen([]) fails :not_open
  expect batch.screen(["rae", "ros", "rob"]) fails :can_be_claimed

  // Sam is a reviewer now, but has checked it.
  batch.screen(["rae", "rob", "sam"])
  expect batch.stage == :in_screening
  expect batch.screen([]) fails :not_open
  expect batch.claim_for("ros") fails :not_open
  expect batch.release() fails :not_in_review
}

test "screening ends when each contract has a check of the last round's answers" {
  var batch = returned_twice()
  (rounds, checked) = (batch.rounds(), batch.sample()[0])
  expect rounds[0].sample[0] != checked
  batch.screen([])
  expect batch.check_in_screening("sam", checked) fails :already_checked
  expect batch.check_in_screening("sam", "elsewhere") fails :not_sampled

  for contract in batch.contracts.filter(it => it != checked) {
    expect batch.stage == :in_screening
    for reviewer in ["rae", "rob"] {
      expect batch.check_in_screening(reviewer, contract) fails :own_work
    }

    expect batch.check("sam", contract) fails :not_in_check
    batch.check_in_screening("sam", contract, is_error: true)
    expect batch.rounds()[1].verdict() == :returned
    expect batch.has_check("rob", contract)
    expect batch.has_check("rae", contract) == (contract == rounds[0].sample[0])
  }

  expect batch.stage == :screened and batch.rounds() == rounds
  expect batch.check_in_screening("sam", checked) fails :not_in_check
  expect batch.check("sam", checked) fails :not_in_check
}
