// Gathers one contract's findings from its saved answers and rulings.
part gathering_spec

import ./confirmations
import ./contract { Contract }
import ./counted { Counted }
import ./finding { Finding }
import ./reading { Reading }
import ./ruling { Ruling }
import ./state { State, WorkKey }

// The keys of the checks that count, oldest first. A contract only joins another batch after an
// amendment, so they're all in the batch of its latest one.
fn counted_checks(state: State, key: (Text, Text), contract: Contract) -> List<WorkKey> {
  claim if is_saved(state, key, contract) {
    every work: WorkKey {
      result.has(work) == (counts(state, key, work) and state.checks.row(work) is not none)
    }
  } by {
    latest_work_counts(state, key, contract)
  }

  latest = contract.check else return []
  keys = state.batches.read((key.0, latest.batch), batch => {
    batch.rounds().map<WorkKey>(round => (key.0, latest.batch, round.reviewer, key.1))
  }) else panic("batches are never removed")

  keys.filter(it => state.checks.read(it, check => check.amendments_read) == latest.amendments_read)
}

pub fn counted_for(state: State, key: (Text, Text), contract: Contract) -> Counted {
  claim if is_saved(state, key, contract) {
    every reading: Reading {
      result.checks.has(reading) == any work: WorkKey {
        counts(state, key, work) and state.checks.row(work) == reading
      }
    }
  }

  claim if is_saved(state, key, contract) {
    every reading: Reading {
      result.checked.has(reading) == any work: WorkKey {
        counts(state, key, work)
          and state.checks.row(work) is not none
          and state.reviews.row(work) == reading
      }
    }
  }

  claim if is_saved(state, key, contract) {
    every reading: Reading {
      (result.unchecked == reading) == any work: WorkKey {
        counts(state, key, work)
          and state.checks.row(work) is none
          and state.reviews.row(work) == reading
      }
    }
  } by {
    latest_work_counts(state, key, contract)
  }

  claim if is_saved(state, key, contract) {
    every work: WorkKey {
      if counts(state, key, work) {
        result.is_outdated == (covered(state, work) < contract.amendments.size)
      }
    }
  } by {
    latest_work_counts(state, key, contract)
  }

  claim if is_saved(state, key, contract) {
    every question: Text {
      result.has_found(question) == was_found(state, key, question)
    }
  }

  prove if is_saved(state, key, contract) and contract.unchecked_review() is some(review) {
    work: WorkKey = (key.0, review.batch, review.reviewer, key.1)
    counts(state, key, work) and state.checks.row(work) is none
  } by {
    latest_work_counts(state, key, contract)
  }

  keys = counted_checks(state, key, contract)
  Counted {
    checks: keys.map(it => state.check(it)),
    checked: keys.map(it => state.review(it)),
    unchecked: contract.unchecked_review()
      .map(work => state.review((key.0, work.batch, work.reviewer, key.1))),
    is_outdated: contract.latest_work() is some(work)
      and work.amendments_read < contract.amendments.size,
  }
}

// The entries from the answers that count, and then one for each confirmed clause that they miss.
pub fn findings_from(
  state: State,
  key: (Text, Text),
  contract: Contract,
  counted: Counted,
) -> List<Finding> {
  claim every finding: Finding {
    result.has(finding) == is_listed(state, key, contract, counted, finding)
  }

  claim every question: Text {
    result.any(finding => finding.question == question)
      == (counted.has_found(question) or confirmations.is_kept(state, key, contract, question))
  }

  found = counted.findings()
  var missed = confirmations.entries_for(state, key, contract)
  missed.retain(entry => not found.any(finding => finding.question == entry.question))
  found + missed
}

pub fn findings_for(state: State, key: (Text, Text), contract: Contract) -> List<Finding> {
  findings_from(state, key, contract, counted_for(state, key, contract))
}

pub fn has_finding(state: State, key: (Text, Text), contract: Contract, question: Str) -> Bool {
  claim if is_saved(state, key, contract) { result == is_on_show(state, key, contract, question) }

  findings_for(state, key, contract).any(finding => finding.question == question)
}

pub fn has_any_finding(state: State, key: (Text, Text), contract: Contract) -> Bool {
  claim if is_saved(state, key, contract) {
    result == any question: Text { is_on_show(state, key, contract, question) }
  }

  // This says more than the claim above, since it holds even of data that isn't known to be valid,
  // such as an earlier version's.
  claim every question: Text {
    if confirmations.is_kept(state, key, contract, question) { result }
  }

  not findings_for(state, key, contract).is_empty()
}

pub type RulingFilter = confirmed | dismissed | needed

pub fn RulingFilter.matches(self, finding: Finding, ruling: Ruling?) -> Bool {
  match self {
    :confirmed => ruling?.decision is some(:confirmed)
    :dismissed => ruling?.decision is some(:dismissed)
    :needed => finding.is_disputed and ruling is none
  }
}

// A question's findings are all kept or all dropped, since they share a dispute and a ruling.
pub fn RulingFilter.narrow(
  self,
  edit findings: List<Finding>,
  state: State,
  key: (Text, Text),
  contract: Contract,
) {
  findings.retain(it => @matches(it, state.standing_ruling(key, contract, it.question)))
}
