// The route that tells partners how much of a matter has been reviewed, and how much of that was
// independently checked.
import json { Json }
import server/http { Request, SignedIn }
import server/verbs { Verbs }
import ./access
import ./batch { Batch }
import ./contract { Contract }
import ./gathering { RulingFilter }
import ./state { State, database }

pub fn add_routes(edit router: http.Router<Text>) {
  router.read("GET /matters/:matter/coverage", show)
}

pub data Coverage is Json { contracts: ContractCounts, batches: BatchCounts, rulings_needed: Int }

fn show(caller: SignedIn<Text>, request: Request, matter: Str) -> Coverage {
  database.read(request, state => coverage_for(state, caller.id, matter))
}

pub fn coverage_for(state: State, viewer: Str, matter: Str) -> Coverage {
  seat = access.seat_for(state, matter, viewer, :see_findings)
  Coverage {
    contracts: count_in_matter(state, seat.matter),
    batches: count_batches(state, seat.matter),
    rulings_needed: count_rulings_needed(state, seat.matter),
  }
}

// `total` leaves out the contracts that were withdrawn. The percentage is of that total, and is
// rounded down.
pub data ContractCounts is Json {
  total: Int,
  waiting: Int,
  in_batches: Int,
  accepted: Int,
  independently_checked: Int,
  percent_checked: Int,
  withdrawn: Int,
}

fn count_in_matter(state: State, matter: Str) -> ContractCounts {
  claim result.total + result.withdrawn == contracts_in(state, matter).size
  claim result.withdrawn
    == contracts_in(state, matter).count(((_, contract)) => contract.place is :withdrawn(_))
  claim if state.matches_batches() {
    result.independently_checked == contracts_in(state, matter)
      .count(((key, contract)) => was_checked_and_accepted(state, key, contract))
  }

  rows = contracts_in(state, matter)
  prove if state.matches_batches() {
    every (key, contract) in rows {
      contract.is_independently_checked() == was_checked_and_accepted(state, key, contract)
    }
  }

  count_contracts(rows.map(row => row.1))
}

fn contracts_in(state: State, matter: Str) -> List<((Text, Text), Contract)> {
  claim every (key, contract) in result { key.0 == matter and state.contracts.row(key) == contract }
  claim every key: (Text, Text) {
    if key.0 == matter and state.contracts.row(key) is not none { result.any(row => row.0 == key) }
  }

  claim every j in 0..result.size {
    every i in 0..j { result[i].0 != result[j].0 }
  }

  state.contracts.all().under(matter).to_list()
}

// The contract is accepted, and was in the sample that accepted its batch or in a batch that was
// screened. A senior's answers for it are saved, and cover every amendment that it has now.
spec fn was_checked_and_accepted(state: State, key: (Text, Text), contract: Contract) -> Bool {
  contract.place is :accepted
    and contract.review is some(work)
    and state.batches.row((key.0, work.batch)) is some(batch)
    and (batch.stage is :screened or (batch.stage is :accepted(round) and round.sample.has(key.1)))
    and batch.latest_round() is some(last)
    and state.checks.row((key.0, work.batch, last.reviewer, key.1))?.amendments_read
      == contract.amendments.size
}

fn count_contracts(contracts: [Contract]) -> ContractCounts {
  claim result.waiting + result.in_batches + result.accepted == result.total
  claim result.total + result.withdrawn == contracts.size
  claim result.withdrawn == contracts.count(contract => contract.place is :withdrawn(_))
  claim result.accepted == contracts.count(contract => contract.place is :accepted)

  // The exact count below calls the same method as the code. These two limits don't, so they'd
  // catch a slip in it. Only an accepted contract counts. A check of other answers than the
  // accepted ones doesn't, and nor does one that an amendment followed.
  claim result.independently_checked <= result.accepted
  claim result.independently_checked <= contracts.count(contract => {
    contract.check is some(work)
      and contract.review == work
      and work.amendments_read == contract.amendments.size
  })

  claim result.independently_checked
    == contracts.count(contract => contract.is_independently_checked())

  // The percentage is rounded down, by less than one.
  claim result.percent_checked * result.total <= result.independently_checked * 100
  claim if result.total == 0 {
    result.percent_checked == 0
  } else {
    (result.percent_checked + 1) * result.total > result.independently_checked * 100
  }

  withdrawn = contracts.count(contract => contract.place is :withdrawn(_))
  total = contracts.size - withdrawn
  checked = contracts.count(contract => contract.is_independently_checked())
  ContractCounts {
    total,
    waiting: contracts.count(contract => contract.place is :waiting),
    in_batches: contracts.count(contract => contract.place is :batched(_)),
    accepted: contracts.count(contract => contract.place is :accepted),
    independently_checked: checked,
    percent_checked: if total == 0 { 0 } else { checked * 100 / total },
    withdrawn,
  }
}

// `returns`, `checks` and `errors` cover every round, including those that were returned. They
// leave out the checks that were made in screening.
pub data BatchCounts is Json {
  open: Int = 0,
  in_review: Int = 0,
  in_check: Int = 0,
  accepted: Int = 0,
  in_screening: Int = 0,
  screened: Int = 0,
  returns: Int = 0,
  checks: Int = 0,
  errors: Int = 0,
}

fn count_batches(state: State, matter: Str) -> BatchCounts {
  var counts = BatchCounts {}
  for row in state.batches.all().under(matter) { counts.add(row.value()) }
  counts
}

fn BatchCounts.add(edit self, batch: Batch) {
  match batch.stage {
    :open => @open += 1
    :in_review(_) => @in_review += 1
    :in_check(_) => @in_check += 1
    :accepted(_) => @accepted += 1
    :in_screening => @in_screening += 1
    :screened => @screened += 1
  }

  @returns += batch.returned.size
  for round in batch.rounds() {
    @checks += round.checks.size
    @errors += round.errors()
  }
}

// A question can have two findings in one contract, which need only one ruling.
fn count_rulings_needed(state: State, matter: Str) -> Int {
  var count = 0
  for row in state.contracts.all().under(matter) {
    (key, contract) = (row.key(), row.value())

    // A dispute needs a senior's check or a partner's confirmation.
    if contract.check is none and state.rulings.count_under(key) == 0 { continue }
    var findings = gathering.findings_for(state, key, contract)
    RulingFilter.needed.narrow(edit findings, state, key, contract)
    count += Set.of(findings.map(finding => finding.question)).size
  }

  count
}
