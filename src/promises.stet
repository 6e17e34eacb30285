// What partners can rely on in the findings, in terms of all the saved answers. Nothing here runs.
part of findings

// These answers for the contract are checked or accepted, and no others cover more amendments.
spec fn counts(state: State, key: (Text, Text), work: WorkKey) -> Bool {
  is_on_record(state, key, work) and every other: WorkKey {
    if is_on_record(state, key, other) { covered(state, other) <= covered(state, work) }
  }
}

spec fn is_on_record(state: State, key: (Text, Text), work: WorkKey) -> Bool {
  work.0 == key.0 and work.3 == key.1 and state.is_checked_or_accepted(work)
}

spec fn covered(state: State, work: WorkKey) -> Int {
  state.reviews.row(work)?.amendments_read else 0
}

spec fn is_saved(state: State, key: (Text, Text), contract: Contract) -> Bool {
  state.is_valid() and state.contracts.row(key) == contract
}

proof fn latest_work_counts(state: State, key: (Text, Text), contract: Contract) {
  require is_saved(state, key, contract)
  claim every work: WorkKey {
    counts(state, key, work)
      == (is_on_record(state, key, work)
        and contract.latest_work()?.amendments_read == covered(state, work))
  }

  prove if contract.latest_work() is some(latest) {
    is_on_record(state, key, (key.0, latest.batch, latest.reviewer, key.1))
      and covered(state, (key.0, latest.batch, latest.reviewer, key.1)) == latest.amendments_read
  }
}
