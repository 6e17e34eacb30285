// Tests of the whole server, under faults and under requests that nobody planned for.
import tasks
import server/access_test { Customer }
import server/request_search
import server/scenarios { Reply }
import ./scenes { Deal, answers, hire, log_in, open_deal, with_server }

with scenarios

fn check_once(deal: Deal, batch: Str, reference: Str) -> Reply {
  sam = deal.sam.client.with_header("idempotency-key", reference)
  sam.post("{batch}/checks/{reference}", answers())
}

test "whatever fails, a sample that was shown is kept, and retried checks count once" {
  set_time_limit(3m)
  with_server(() => {
    deal = open_deal()
    batch = deal.new_batch(5)
    deal.rae.review(batch)
    sample = deal.sample(batch)
    replies = simulate(() => sample.map(reference => check_once(deal, batch, reference)))

    expect deal.sample(batch) == sample
    for at, reply in replies {
      saved = deal.pat.client.get("{batch}/checks/{sample[at]}").int_at("checks.size")
      if reply.end is :status(201) { expect saved == 1 }
      expect check_once(deal, batch, sample[at]).status() == 201
    }

    coverage = deal.pat.client.get("{deal.path}/coverage")
    expect coverage.int_at("contracts.accepted") == 5 and coverage.int_at("batches.checks") == 3
    expect deal.pat.client.get("{deal.path}/team/{deal.rae.id}/record").int_at("accepted") == 1
  })
}

test "an amendment that races with the last check never leaves its contract accepted" {
  with_server(() => {
    deal = open_deal()
    batch = deal.new_batch(1)
    deal.rae.review(batch)
    statuses = simulate(only: [], () => tasks.map_index(2, at => {
      if at == 0 {
        deal.sam.check(batch, "c0").status()
      } else {
        deal.file("late", amends: "c0").status()
      }
    }))

    expect statuses == [201, 201]
    expect deal.pat.client.get("{deal.path}/coverage").int_at("contracts.waiting") == 1
  })
}

// A customer is one matter's team. It has a batch at each stage but `screened`, and two of them
// were returned.
fn set_up_team(name: Str) -> Customer {
  deal = open_deal(name)
  done = deal.new_batch(1, "{name}-done")
  remark = " as {name} reads it"
  deal.rae.review(done, remark: remark)
  _ = deal.sam.check(done, "{name}-done0", found: true)
  deal.rob.review(done, found: ["{name}-done0"], remark: remark)
  _ = deal.sam.check(done, "{name}-done0", found: true)
  expect deal.rule("{name}-done0", "confirmed", "So says {name}").status() == 201
  deal.rae.review(deal.new_batch(2, "{name}-check"), remark: remark)

  stuck = deal.new_batch(2, "{name}-stuck")
  for reviewer in [deal.rae, deal.rob] {
    reviewer.review(stuck, remark: remark)
    _ = deal.sam.check(stuck, "{name}-stuck0", found: true)
  }

  held = deal.new_batch(1, "{name}-held")
  _ = deal.file("{name}-rider", amends: "{name}-held0")
  _ = deal.rae.client.post("{held}/claim", "")
  for found in [false, true] {
    body = answers(found, amendments: 1, remark: remark)
    expect deal.rae.client.put("{held}/answers/{name}-held0", body).status() == 204
  }

  _ = deal.new_batch(1, "{name}-open")
  _ = deal.file("{name}-waiting")
  _ = deal.file("{name}-copy")
  expect deal.withdraw("{name}-copy", "Sent twice to {name}").status() == 200

  spare = hire(log_in("admin"), "{name}spare")
  deal.seat(spare, "partner")
  expect deal.screen(stuck).status() == 200
  Customer {
    people: [deal.pat.client, deal.sam.client, deal.rae.client, deal.rob.client],
    staff: [log_in("admin")],
    staff_only: ["POST /lawyers", "PATCH /lawyers/:id"],
    refused: [deal.sam, deal.rae].flat_map(lawyer => [
      (lawyer.client, "GET /matters/:matter/findings /matters/:matter/coverage"),
      (lawyer.client, "POST /matters /matters/:matter/documents /matters/:matter/batches"),
      (lawyer.client, "POST /matters/:matter/contracts/:reference/withdraw"),
      (lawyer.client, "POST /matters/:matter/batches/:id/screen"),
      (lawyer.client, "GET POST /matters/:matter/rulings/*"),
    ]),
    leavers: [
      (spare.client, deal.pat.client.new_request("DELETE", "{deal.path}/team/{spare.id}", "")),
    ],
  }
}

test "each route keeps matters apart" {
  set_time_limit(8m)

  // Partners pick their teams from one list of the whole firm.
  access_test.run(with_server, set_up_team, [
    :shared_reply("GET /lawyers"),
    :shared_input("GET /lawyers", "from"),
    :shared_input("PUT /matters/:matter/team/:lawyer", "lawyer"),
    :grants_access("PUT /matters/:matter/team/:lawyer"),
  ])
}

// A seed takes about a minute, most of it in setting up a new team every few requests.
type SearchSeed = u8 where it < 12

test "no sequence of requests breaks a rule" (seed: SearchSeed) {
  set_time_limit(8m)
  request_search.run(with_server, seed, set_up_team, requests: 300)
}

// The access test can't tell whose record it's shown, so these two ask directly.
test "a reviewer who has left the team can't read their answers or record there" {
  with_server(() => {
    deal = open_deal()
    batch = deal.new_batch(1)
    deal.rae.review(batch)
    paths = ["{batch}/answers/c0", "{deal.path}/team/{deal.rae.id}/record"]
    for path in paths { expect deal.rae.client.get(path).status() == 200 }
    _ = deal.pat.client.delete("{deal.path}/team/{deal.rae.id}")
    for path in paths { expect deal.rae.client.get(path).status() == 404 }
  })
}

test "a partner can't read the record of another matter's reviewer" {
  with_server(() => {
    (deal, other) = (open_deal(), open_deal("other"))
    for matter in [deal.path, other.path] {
      expect other.pat.client.get("{matter}/team/{deal.rae.id}/record").status() == 404
    }
  })
}
