import server/scenarios
import ./scenes { Deal, open_deal, with_server }

with scenarios

fn coverage_of(deal: Deal) -> Coverage {
  json.decode<Coverage>(deal.pat.client.get("{deal.path}/coverage").body)
}

test "only checks of accepted, current answers count as independent" {
  with_server(() => {
    deal = open_deal()
    expect coverage_of(deal).contracts.percent_checked == 0
    expect deal.sam.client.get("{deal.path}/coverage").status() == 403

    batch = deal.new_batch(7)
    _ = deal.file("unbatched")
    deal.rae.review(batch)
    expect coverage_of(deal).batches == BatchCounts { in_check: 1 }
    for at, reference in deal.sample(batch) { _ = deal.sam.check(batch, reference, found: at == 2) }
    expect coverage_of(deal) == Coverage {
      contracts: ContractCounts {
        total: 8,
        waiting: 1,
        in_batches: 7,
        accepted: 0,
        independently_checked: 0,
        percent_checked: 0,
        withdrawn: 0,
      },
      batches: BatchCounts { open: 1, returns: 1, checks: 3, errors: 1 },
      rulings_needed: 0,
    }

    deal.rob.review(batch)
    deal.pass(batch)
    expect coverage_of(deal) == Coverage {
      contracts: ContractCounts {
        total: 8,
        waiting: 1,
        in_batches: 0,
        accepted: 7,
        independently_checked: 3,
        percent_checked: 37,
        withdrawn: 0,
      },
      batches: BatchCounts { accepted: 1, returns: 1, checks: 6, errors: 1 },
      rulings_needed: 0,
    }

    _ = deal.file("late", amends: deal.sample(batch)[0])
    counts = coverage_of(deal).contracts
    expect (counts.waiting, counts.accepted, counts.independently_checked) == (2, 6, 2)
  })
}
