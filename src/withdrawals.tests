import tasks
import server/scenarios { kill, start }
import ./scenes { Deal, expect_conflict, hire, log_in, new_matter, open_deal, with_server }

with scenarios

test "a withdrawn copy isn't listed, batched or counted" {
  with_server(() => {
    deal = open_deal()
    for reference in ["lease", "lease-copy", "supply"] { _ = deal.file(reference) }
    reply = deal.withdraw("lease-copy", "Same as lease")
    expect reply.status() == 200
    expect reply.body
      == "\{\"reference\":\"lease-copy\",\"reason\":\"Same as lease\",\"partner\":\"{deal.pat.id}\",\"amendments\":[]}"
    expect deal.contracts() == ["lease", "supply"]
    deal.expect_counts([
      ("contracts.total", 2),
      ("contracts.waiting", 2),
      ("contracts.withdrawn", 1),
    ])

    made = deal.pat.client.post("{deal.path}/batches", `{"size":50}`)
    expect made.int_at("batches.size") == 1 and made.int_at("batches.0.size") == 2
    expect made.int_at("still_waiting") == 0
    batch = "{deal.path}/batches/{made.text_at("batches.0.id")}"
    deal.rae.review(batch)
    deal.pass(batch)
    for _ in 0..2 {
      deal.expect_counts([
        ("contracts.total", 2),
        ("contracts.accepted", 2),
        ("contracts.independently_checked", 2),
        ("contracts.percent_checked", 100),
        ("contracts.withdrawn", 1),
      ])

      kill()
      start([])
    }
  })
}

test "a contract is withdrawn once, with its amendments, and they stay on file" {
  with_server(() => {
    deal = open_deal()
    _ = deal.file("lease")
    _ = deal.file("rider", amends: "lease")
    expect deal.withdraw("rider").status() == 404
    expect deal.withdraw("lease", "Another company's", amendments: 1).status() == 200
    deal.expect_counts([
      ("contracts.total", 0),
      ("contracts.percent_checked", 0),
      ("contracts.withdrawn", 1),
    ])

    expect_conflict(deal.pat.client.post("{deal.path}/batches", `{"size":50}`), "none_waiting")
    expect_conflict(deal.withdraw("lease", "Sent twice"), "withdrawn")
    for reference in ["lease", "rider"] {
      document = deal.rae.client.get("{deal.path}/documents/{reference}")
      expect document.text_at("text") == "The text of {reference}."
      expect document.json_at("withdrawal")
        == json.object().put("reason", "Another company's").put("partner", deal.pat.id).finish()
    }
  })
}

test "a withdrawal has to count the amendments that go with it, and its reply names them" {
  with_server(() => {
    deal = open_deal()
    for reference in ["lease", "copy", "spare"] { _ = deal.file(reference) }
    _ = deal.file("rider", amends: "copy")
    _ = deal.file("letter", amends: "rider")
    expect_conflict(deal.withdraw("copy"), "wrong_amendments")
    for count in [0, 1, 3] {
      expect_conflict(deal.withdraw("copy", amendments: count), "wrong_amendments")
    }

    expect deal.withdraw("copy", amendments: -1).status() == 400
    deal.expect_counts([("contracts.waiting", 3), ("contracts.withdrawn", 0)])

    amended = deal.withdraw("copy", amendments: 2)
    expect amended.status() == 200 and amended.json_at("amendments") == `["rider","letter"]`
    expect_conflict(deal.withdraw("copy"), "withdrawn")
    spare = deal.withdraw("spare")
    expect spare.status() == 200 and spare.json_at("amendments") == "[]"
  })
}

test "a withdrawn contract's references stay in use, and it takes no amendment" {
  with_server(() => {
    deal = open_deal()
    _ = deal.file("lease")
    _ = deal.file("rider", amends: "lease")
    expect deal.withdraw("lease", amendments: 1).status() == 200
    for reference in ["lease", "rider"] {
      expect_conflict(deal.file(reference), "taken")
      expect_conflict(deal.file("side-letter", amends: reference), "withdrawn")
      expect deal.pat.client.get("{deal.path}/documents/side-letter").status() == 404
    }
  })
}

test "an amendment that was filed without `amends` is withdrawn and filed again" {
  with_server(() => {
    deal = open_deal()
    for reference in ["lease", "rider"] { _ = deal.file(reference) }
    expect deal.withdraw("rider").status() == 200
    again = `{"reference":"rider-2","title":"Rider","text":"The text of rider.","amends":"lease"}`
    expect deal.pat.client.post("{deal.path}/documents", again).status() == 201

    expect deal.contracts() == ["lease"]
    expect deal.pat.client.get("{deal.path}/contracts").json_at("items.0.amendments")
      == `["rider-2"]`
    for reference in ["lease", "rider-2"] {
      document = deal.pat.client.get("{deal.path}/documents/{reference}")
      expect document.status() == 200 and not document.contains("withdrawal")
    }

    deal.expect_counts([("contracts.total", 1), ("contracts.withdrawn", 1)])
  })
}

test "a contract that's in a batch or accepted can't be withdrawn" {
  with_server(() => {
    deal = open_deal()
    _ = deal.file("lease")
    batch = deal.batch_waiting()
    expect_conflict(deal.withdraw("lease"), "not_waiting")
    expect deal.rae.client.post("{batch}/claim", "").status() == 200
    expect_conflict(deal.withdraw("lease"), "not_waiting")
    expect deal.rae.client.put("{batch}/answers/lease", scenes.answers()).status() == 204
    expect deal.rae.client.post("{batch}/submit", "").text_at("status") == "in_check"
    expect_conflict(deal.withdraw("lease"), "not_waiting")
    deal.pass(batch)
    expect_conflict(deal.withdraw("lease"), "not_waiting")
    deal.expect_counts([("contracts.total", 1), ("contracts.withdrawn", 0)])
  })
}

test "a contract that waits again after its review is withdrawn only if it has no findings" {
  (by_reviewer, by_senior) = (each(false, true), each(false, true))
  with_server(() => {
    deal = open_deal()
    _ = deal.pat.client.delete("{deal.path}/team/{deal.rob.id}")
    batch = deal.new_batch(1)
    deal.rae.review(batch, found: if by_reviewer { ["c0"] } else { [] })
    expect deal.sam.check(batch, "c0", by_senior).status() == 201
    if by_reviewer != by_senior { expect deal.screen(batch).text_at("status") == "screened" }
    _ = deal.file("rider", amends: "c0")

    (shown, reply) = (deal.findings(), deal.withdraw("c0", amendments: 1))
    is_found = by_reviewer or by_senior
    if is_found { expect_conflict(reply, "has_findings") } else { expect reply.status() == 200 }
    expect shown.size == Int(is_found) and deal.findings() == shown
    deal.expect_counts([
      ("contracts.waiting", Int(is_found)),
      ("contracts.withdrawn", Int(not is_found)),
      ("contracts.independently_checked", 0),
      ("batches.checks", 1),
    ])

    expect deal.rae.client.get(batch).text_at("contracts.0.reference") == "c0"
  })
}

test "a dismissed clause still stops a withdrawal, and its ruling outlasts a later one" {
  with_server(() => {
    deal = open_deal()
    expect deal.screen(deal.return_lease()).status() == 200
    ruling = deal.rule("lease", "dismissed")
    _ = deal.file("rider", amends: "lease")
    expect_conflict(deal.withdraw("lease"), "has_findings")

    // The rider removed the clause.
    batch = deal.batch_waiting()
    deal.rae.review(batch)
    expect deal.sam.check(batch, "lease", amendments: 1).text_at("verdict") == "accepted"
    _ = deal.file("rider-2", amends: "lease")
    expect deal.withdraw("lease", amendments: 2).status() == 200

    expect deal.findings().is_empty()
    expect_conflict(deal.rule("lease", "confirmed"), "not_accepted")
    expect deal.pat.client.get("{deal.path}/rulings/lease/control").json_at("items")
      == "[{ruling.body}]"
  })
}

test "a withdrawal needs a reason and one of the matter's partners, and stays in that matter" {
  with_server(() => {
    deal = open_deal()
    id = deal.pat.client.post("/matters", new_matter("Other")).text_at("id")
    other = Deal { ..deal, path: "/matters/{id}" }
    for matter in [deal, other] { _ = matter.file("lease") }
    for reason in ["", " \n", "é".repeat(1_000) + "x"] {
      expect deal.withdraw("lease", reason).status() == 400
    }

    expect deal.withdraw("unknown").status() == 404
    (path, body) = ("{deal.path}/contracts/lease/withdraw", `{"reason":"Sent twice"}`)
    pam = hire(log_in("admin"), "pam", is_partner: true)
    for (lawyer, status) in [(deal.rae, 403), (deal.sam, 403), (pam, 404)] {
      expect lawyer.client.post(path, body).status() == status
    }

    deal.expect_counts([("contracts.waiting", 1), ("contracts.withdrawn", 0)])
    expect deal.withdraw("lease", "é".repeat(1_000)).status() == 200
    other.expect_counts([("contracts.waiting", 1), ("contracts.withdrawn", 0)])

    other.seat(pam, "partner")
    expect pam.client.post("{other.path}/contracts/lease/withdraw", body).text_at("partner")
      == pam.id
  })
}

test "of two withdrawals and a batch that race for a contract, only one gets it" {
  with_server(() => {
    deal = open_deal()
    _ = deal.file("lease")
    statuses = simulate(only: [], () => tasks.map_index(3, at => {
      if at == 2 {
        return deal.pat.client.post("{deal.path}/batches", `{"size":50}`).status()
      }

      deal.withdraw("lease", "Reason {at}").status()
    }))

    is_batched = statuses == [409, 409, 201]
    expect is_batched or statuses == [200, 409, 409] or statuses == [409, 200, 409]
    deal.expect_counts([
      ("batches.open", Int(is_batched)),
      ("contracts.total", Int(is_batched)),
      ("contracts.withdrawn", Int(not is_batched)),
    ])
  })
}

test "an amendment that races with a withdrawal is refused, or stops it" {
  with_server(() => {
    deal = open_deal()
    _ = deal.file("lease")
    statuses = simulate(only: [], () => tasks.map_index(2, at => {
      if at == 0 { return deal.withdraw("lease", "Sent twice").status() }
      deal.file("late", amends: "lease").status()
    }))

    late = deal.rae.client.get("{deal.path}/documents/late")
    if statuses == [409, 201] {
      expect late.status() == 200 and not late.contains("withdrawal")
      deal.expect_counts([("contracts.total", 1), ("contracts.withdrawn", 0)])
    } else {
      expect statuses == [200, 409] and late.status() == 404
      deal.expect_counts([("contracts.total", 0), ("contracts.withdrawn", 1)])
    }
  })
}
