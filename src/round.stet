// The check of one reviewer's work on a batch: its plan, its sample and what seniors have found.
import json { Json }
import random
import server/store
import ./sampling { Level, Plan, max_batch_size }

// A senior's check of one contract, in a round's sample or in screening.
pub data Check { contract: Text, senior: Text, is_error: Bool }

pub type Verdict = undecided | accepted | returned
pub Verdict is Json

pub type Round {
  pub readonly reviewer: Text,
  pub readonly plan: Plan,
  pub readonly sample: List<Text>,
  pub readonly checks: List<Check> = [],
}
  claim @sample.size == @plan.sample_size
  // allow(slow-guard): a sample has at most 80 contracts.
  claim every j in 0..@sample.size {
    every i in 0..j { @sample[i] != @sample[j] }
  }
  // Only the sample counts, and no contract in it counts twice.
  // allow(slow-guard): a sample has at most 80 contracts.
  claim every check in @checks { @sample.has(check.contract) }
  // allow(slow-guard): a sample has at most 80 contracts.
  claim every j in 0..@checks.size {
    every i in 0..j { @checks[i].contract != @checks[j].contract }
  }
  // Checking stops at the first error beyond the allowed count.
  claim @checks.count(check => check.is_error) <= @plan.allowed_errors + 1
  claim every method { @plan == old @plan and @sample == old @sample }

pub Round is store.Row
pub Round is Equal

// The plan and the sample are chosen here, and nothing changes them afterward.
pub fn Round.draw(reviewer: Str, contracts: [Text], level: Level, seed: u64) -> Round {
  require 1 <= contracts.size <= max_batch_size
  require every j in 0..contracts.size {
    every i in 0..j { contracts[i] != contracts[j] }
  }

  claim result.reviewer == reviewer and result.checks.is_empty()
  claim result.plan == sampling.plan_for(contracts.size, level)
  claim every contract in result.sample { contracts.has(contract) }

  plan = sampling.plan_for(contracts.size, level)
  var rng = random.new(seed)
  Round { reviewer, plan, sample: rng.sample(contracts, plan.sample_size) }
}

pub fn Round.errors(self) -> Int { @checks.count(check => check.is_error) }

pub fn Round.has_checked(self, contract: Str) -> Bool {
  claim result == any check in @checks { check.contract == contract }

  @checks.any(check => check.contract == contract)
}

pub fn Round.verdict(self) -> Verdict {
  claim (result is :returned)
    == (@checks.count(check => check.is_error) == @plan.allowed_errors + 1)
  claim (result is :accepted)
    == (result is not :returned and every contract in @sample {
      any check in @checks { check.contract == contract }
    })

  if @errors() > @plan.allowed_errors { return :returned }
  if @sample.all(contract => @has_checked(contract)) { :accepted } else { :undecided }
}

pub fn Round.add(edit self, take check: Check) {
  proved require @errors() <= @plan.allowed_errors
  proved require @sample.has(check.contract) and not @has_checked(check.contract)
  claim @checks == old @checks + [old check]
  claim @reviewer == old @reviewer

  @checks.push(check)
}
