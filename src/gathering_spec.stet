// Which answers count for a contract, and which clauses are on show, in terms of the saved rows.
// The claims in gathering.stet and promises.stet go by these. Nothing here runs.
part of gathering

// These answers for the contract are checked or accepted, and no others cover more amendments.
pub spec fn counts(state: State, key: (Text, Text), work: WorkKey) -> Bool {
  is_on_record(state, key, work) and every other: WorkKey {
    if is_on_record(state, key, other) { covered(state, other) <= covered(state, work) }
  }
}

pub spec fn is_on_record(state: State, key: (Text, Text), work: WorkKey) -> Bool {
  work.0 == key.0 and work.3 == key.1 and state.is_checked_or_accepted(work)
}

pub spec fn covered(state: State, work: WorkKey) -> Int {
  state.reviews.row(work)?.amendments_read else 0
}

// A reviewer or a senior found the clause, in answers that count.
pub spec fn was_found(state: State, key: (Text, Text), question: Str) -> Bool {
  any work: WorkKey {
    counts(state, key, work)
      and ((state.reviews.row(work) is some(review) and review.says(question, found: true))
        or (state.checks.row(work) is some(check) and check.says(question, found: true)))
  }
}

// The clause was found in answers that count, or a partner's confirmation keeps it.
pub spec fn is_on_show(state: State, key: (Text, Text), contract: Contract, question: Str) -> Bool {
  was_found(state, key, question) or confirmations.is_kept(state, key, contract, question)
}

pub spec fn is_listed(
  state: State,
  key: (Text, Text),
  contract: Contract,
  counted: Counted,
  finding: Finding,
) -> Bool {
  counted.lists(finding)
    or (confirmations.is_entry(state, key, contract, finding)
      and not counted.has_found(finding.question))
}

pub spec fn is_saved(state: State, key: (Text, Text), contract: Contract) -> Bool {
  state.is_valid() and state.contracts.row(key) == contract
}

proof fn latest_work_counts(state: State, key: (Text, Text), contract: Contract) {
  require is_saved(state, key, contract)
  claim every work: WorkKey {
    counts(state, key, work)
      == (is_on_record(state, key, work)
        and contract.latest_work()?.amendments_read == covered(state, work))
  }

  prove if contract.latest_work() is some(latest) {
    is_on_record(state, key, (key.0, latest.batch, latest.reviewer, key.1))
      and covered(state, (key.0, latest.batch, latest.reviewer, key.1)) == latest.amendments_read
  }
}
