// How much of a matter has been reviewed, and how much of that was independently checked.
import json { Json }
import ./batch { Batch }
import ./contract { Contract }

// The percentage is of all the matter's contracts, and is rounded down.
pub data ContractCounts is Json {
  total: Int,
  waiting: Int,
  in_batches: Int,
  accepted: Int,
  independently_checked: Int,
  percent_checked: Int,
}

pub fn count_contracts(contracts: [Contract]) -> ContractCounts {
  claim result.waiting + result.in_batches + result.accepted == contracts.size
  claim result.independently_checked <= result.accepted

  // A check of other answers than the accepted ones doesn't count, nor one that an amendment
  // followed.
  claim result.independently_checked <= contracts.count(contract => {
    contract.check is some(work)
      and contract.review == work
      and work.amendments_read == contract.amendments.size
  })

  claim result.percent_checked * contracts.size <= result.independently_checked * 100

  checked = contracts.count(contract => contract.is_independently_checked())
  ContractCounts {
    total: contracts.size,
    waiting: contracts.count(contract => contract.place is :waiting),
    in_batches: contracts.count(contract => contract.place is :batched(_)),
    accepted: contracts.count(contract => contract.place is :accepted),
    independently_checked: checked,
    percent_checked: if contracts.is_empty() { 0 } else { checked * 100 / contracts.size },
  }
}

// `returns`, `checks` and `errors` cover every round, including those that were returned.
pub data BatchCounts is Json {
  open: Int = 0,
  in_review: Int = 0,
  in_check: Int = 0,
  accepted: Int = 0,
  returns: Int = 0,
  checks: Int = 0,
  errors: Int = 0,
}

pub fn BatchCounts.add(edit self, batch: Batch) {
  match batch.stage {
    :open => @open += 1
    :in_review(_) => @in_review += 1
    :in_check(_) => @in_check += 1
    :accepted(_) => @accepted += 1
  }

  @returns += batch.returned.size
  for round in batch.rounds() {
    @checks += round.checks.size
    @errors += round.errors()
  }
}
