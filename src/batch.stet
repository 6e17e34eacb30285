// A batch of contracts, and the stages that it goes through:
//
//     open -> in_review -> in_check -> accepted
//
// A release or a return makes it open again. If no reviewer can take it after a return, seniors can
// check all of it instead:
//
//     open -> in_screening -> screened
import server/store
import ./round { Check, Round, Verdict }
import ./sampling { Level, max_batch_size }

pub type Stage =
  | open
  | in_review(reviewer: Text)
  | in_check(Round)
  | accepted(Round)
  | in_screening
  | screened

// Nothing more happens to a batch that's accepted or screened. The claims and the store's rules go
// by this, and the routes by `accepted_reviewer`, so that one slip can't change both.
pub fn Stage.is_finished(self) -> Bool { self is :accepted(_) | :screened }

pub type Refusal =
  | not_open
  | not_in_review
  | not_holder
  | returned_from_you
  | checked_by_you
  | not_in_check
  | own_work
  | not_sampled
  | already_checked
  | not_returned
  | can_be_claimed

// `contracts` has their references, and `returned` has the rounds that failed, oldest first.
// `screening` has the checks of the last round's answers that were made after its return.
pub type Batch {
  pub readonly contracts: List<Text>,
  pub readonly stage: Stage = :open,
  pub readonly returned: List<Round> = [],
  pub readonly screening: List<Check> = [],
}
  claim 1 <= @contracts.size <= max_batch_size
  // allow(slow-guard): a batch has at most 500 contracts.
  claim every j in 0..@contracts.size {
    every i in 0..j { @contracts[i] != @contracts[j] }
  }
  claim every round in @returned { round.verdict() is :returned }
  claim if @stage is :in_check(round) { round.verdict() is :undecided }
  claim if @stage is :accepted(round) { round.verdict() is :accepted }
  // It never goes back to a reviewer whom it was returned from.
  claim if @stage is :in_review(reviewer) {
    every past in @returned { past.reviewer != reviewer }
  }
  claim if @stage is :in_check(round) | :accepted(round) {
    every past in @returned { past.reviewer != round.reviewer }
  }
  claim if @stage is :in_screening | :screened {
    @returned.last() is some(round) and @stage == screening_stage(@contracts, round, @screening)
  } else {
    @screening.is_empty()
  }
  // No step takes a contract out, forgets a return, or undoes an acceptance or a screening.
  claim every method { @contracts == old @contracts }
  claim every method { @returned.first_items(old @returned.size) == old @returned }
  claim every method {
    if old @stage.is_finished() { self == old self }
  }
  claim every method {
    if old @stage is :in_screening {
      @stage is :in_screening | :screened and @returned == old @returned
    }
  }

pub Batch is store.Row
pub Batch is Equal

pub fn Batch.new(take contracts: List<Text>) -> Batch {
  require 1 <= contracts.size <= max_batch_size
  require every j in 0..contracts.size {
    every i in 0..j { contracts[i] != contracts[j] }
  }

  Batch { contracts }
}

pub fn Batch.is_held_by(self, lawyer: Str) -> Bool {
  claim result == (@stage == :in_review(lawyer))

  @stage is :in_review(reviewer) and reviewer == lawyer
}

pub fn Batch.was_returned_from(self, lawyer: Str) -> Bool {
  @returned.any(round => round.reviewer == lawyer)
}

fn Batch.was_checked_by(self, lawyer: Str) -> Bool {
  @returned.any(round => round.checks.any(check => check.senior == lawyer))
}

// Returns true if this reviewer's answers are being screened, or have been.
pub fn Batch.screens(self, reviewer: Str) -> Bool {
  @stage is :in_screening | :screened
    and @returned.last() is some(round)
    and round.reviewer == reviewer
}

// The reviewer whose answers its contracts are accepted with, once it's accepted or screened.
pub fn Batch.accepted_reviewer(self) -> Text? {
  claim (result is not none) == @stage.is_finished()

  match @stage {
    :accepted(round) => round.reviewer
    :screened => @returned.last()?.reviewer
    :open | :in_review(_) | :in_check(_) | :in_screening => none
  }
}

// Every check of this round's answers, whether it was made in the round or in screening.
pub fn Batch.checks_of(self, round: Round) -> List<Check> {
  if @screens(round.reviewer) { round.checks + @screening } else { round.checks }
}

// Returns true if a senior has checked this reviewer's answers for the contract.
pub fn Batch.has_check(self, reviewer: Str, contract: Str) -> Bool {
  claim result
    == ((any round in @rounds() {
      round.reviewer == reviewer and any check in round.checks { check.contract == contract }
    }) or (@screens(reviewer) and any check in @screening { check.contract == contract }))

  (@stage is :in_check(round) | :accepted(round)
      and round.reviewer == reviewer
      and round.has_checked(contract))
    or @returned.any(past => past.reviewer == reviewer and past.has_checked(contract))
    or (@screens(reviewer) and @screening.any(check => check.contract == contract))
}

// Every round so far, oldest first.
pub fn Batch.rounds(self) -> List<Round> {
  claim result.first_items(@returned.size) == @returned
  claim if @stage is :in_check(round) | :accepted(round) {
    result.size == @returned.size + 1 and result.last() == round
  } else {
    result.size == @returned.size
  }

  match @stage {
    :in_check(round) | :accepted(round) => @returned + [round]
    :open | :in_review(_) | :in_screening | :screened => @returned
  }
}

// Whoever checked a returned round knows some of its answers, even if they're a reviewer now.
pub fn Batch.claim_for(edit self, reviewer: Str) {
  claim succeeds
    == (old @stage is :open and every past in @returned {
      past.reviewer != reviewer and every check in past.checks { check.senior != reviewer }
    })

  claim if succeeds { @is_held_by(reviewer) } else { self == old self }

  if @stage is not :open { fail Refusal.not_open }
  if @was_returned_from(reviewer) { fail Refusal.returned_from_you }
  if @was_checked_by(reviewer) { fail Refusal.checked_by_you }
  @stage = :in_review(reviewer)
}

pub fn Batch.release(edit self) {
  if @stage is not :in_review(_) { fail Refusal.not_in_review }
  @stage = :open
}

// Ends the review, and draws the sample from the whole batch, whatever earlier rounds drew.
pub fn Batch.submit(edit self, reviewer: Str, level: Level, seed: u64) {
  claim succeeds == (old self).is_held_by(reviewer)
  claim if succeeds {
    @stage is :in_check(round)
      and round.reviewer == reviewer
      and round.checks.is_empty()
      and round.plan == sampling.plan_for(@contracts.size, level)
      and every contract in round.sample { @contracts.has(contract) }
  }

  if not @is_held_by(reviewer) { fail Refusal.not_holder }
  @stage = :in_check(Round.draw(reviewer, @contracts, level, seed))
}

// Returns the round that's being checked, if the senior may check `contract` in its sample now.
pub fn Batch.round_for_sample_check(self, senior: Str, contract: Str) -> Round {
  :in_check(round) = @stage else fail Refusal.not_in_check
  if round.reviewer == senior or @was_returned_from(senior) { fail Refusal.own_work }
  if not round.sample.has(contract) { fail Refusal.not_sampled }
  if round.has_checked(contract) { fail Refusal.already_checked }
  round
}

pub fn Batch.add_sample_check(edit self, check: Check) -> Verdict {
  // A check is taken just when it's of an unchecked contract in the sample, and by someone who
  // never submitted this batch.
  claim succeeds
    == (old @stage is :in_check(was)
      and was.sample.has(check.contract)
      and (every earlier in was.checks { earlier.contract != check.contract })
      and check.senior != was.reviewer
      and every past in old @returned { past.reviewer != check.senior })

  claim if fails { self == old self }
  claim if (old self).has_new_checkers() { @has_new_checkers() }

  // It's added to the same plan and sample, and the verdict decides where the batch goes.
  claim if succeeds and old @stage is :in_check(was) {
    match result {
      :undecided => @stage is :in_check(now) and follows(now, was, check)
      :accepted => @stage is :accepted(now) and follows(now, was, check)
      :returned => @stage is :open and @returned.last() is some(now) and follows(now, was, check)
    }
  }

  claim if succeeds { @adds_only(old self, check) }

  var round = @round_for_sample_check(check.senior, check.contract)
  round.add(check)
  verdict = round.verdict()
  match verdict {
    :undecided => @stage = :in_check(round)
    :accepted => @stage = :accepted(round)
    :returned => {
      @returned.push(round)
      @stage = :open
    }
  }

  verdict
}

// Hands the last round's answers to the seniors. `reviewers` has all who could ask to claim it.
pub fn Batch.screen(edit self, reviewers: [Text]) {
  claim succeeds
    == (old @stage is :open and not @returned.is_empty() and every reviewer in reviewers {
      any past in @returned {
        past.reviewer == reviewer or any check in past.checks { check.senior == reviewer }
      }
    })

  claim if succeeds { @stage is :in_screening | :screened } else { self == old self }
  claim @returned == old @returned and @screening == old @screening

  if @stage is not :open { fail Refusal.not_open }
  round = @returned.last() else fail Refusal.not_returned
  if reviewers.any(it => not @was_returned_from(it) and not @was_checked_by(it)) {
    fail Refusal.can_be_claimed
  }

  @stage = screening_stage(@contracts, round, @screening)
}

fn screening_stage(contracts: [Text], round: Round, screening: [Check]) -> Stage {
  claim result
    == if every contract in contracts {
      (any check in round.checks { check.contract == contract })
        or any check in screening { check.contract == contract }
    } {
      Stage.screened
    } else {
      Stage.in_screening
    }

  is_done = contracts.all(contract => {
    round.has_checked(contract) or screening.any(check => check.contract == contract)
  })

  if is_done { :screened } else { :in_screening }
}

// Returns the round that's being screened, if the senior may check its answers for `contract` now.
pub fn Batch.round_for_screening_check(self, senior: Str, contract: Str) -> Round {
  if @stage is not :in_screening { fail Refusal.not_in_check }
  last = @returned.last() else panic("only a returned batch is screened")
  if @was_returned_from(senior) { fail Refusal.own_work }
  if not @contracts.has(contract) { fail Refusal.not_sampled }
  if @has_check(last.reviewer, contract) { fail Refusal.already_checked }
  last
}

// This gives no verdict, since the round already has one.
pub fn Batch.add_screening_check(edit self, check: Check) {
  // A check is taken just when it's of an unchecked contract in the batch, and by someone who never
  // submitted this batch.
  claim succeeds
    == (old @stage is :in_screening
      and @contracts.has(check.contract)
      and @returned.last() is some(last)
      and not (old self).has_check(last.reviewer, check.contract)
      and every past in old @returned { past.reviewer != check.senior })

  claim if fails { self == old self }
  claim if (old self).has_new_checkers() { @has_new_checkers() }
  claim if succeeds { @screening == old @screening + [check] }
  claim if succeeds { @adds_only(old self, check) }

  round = @round_for_screening_check(check.senior, check.contract)
  @screening.push(check)
  @stage = screening_stage(@contracts, round, @screening)
}

// The round that's being checked, or else the last one to end.
pub spec fn Batch.latest_round(self) -> Round? {
  if @stage is :in_check(round) | :accepted(round) { round } else { @returned.last() }
}

pub spec fn Batch.has_new_checkers(self) -> Bool {
  round = @latest_round() else return true
  (every check in round.checks {
    check.senior != round.reviewer and not @was_returned_from(check.senior)
  }) and every check in @screening { not @was_returned_from(check.senior) }
}

// It has gained `check`, on the answers that were being checked, and no other check.
spec fn Batch.adds_only(self, earlier: Batch, check: Check) -> Bool {
  checked = earlier.latest_round() else return false
  @has_check(checked.reviewer, check.contract)
    and not earlier.has_check(checked.reviewer, check.contract)
    and (every round in @rounds() {
      every made in round.checks {
        earlier.has_check(round.reviewer, made.contract)
          or (made == check and round.reviewer == checked.reviewer)
      }
    })
    and every made in @screening {
      @returned.last()?.reviewer == checked.reviewer
        and (made == check or earlier.has_check(checked.reviewer, made.contract))
    }
}

spec fn follows(now: Round, was: Round, check: Check) -> Bool {
  now.reviewer == was.reviewer
    and now.plan == was.plan
    and now.sample == was.sample
    and now.checks == was.checks + [check]
}
