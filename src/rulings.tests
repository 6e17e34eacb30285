import tasks
import server/scenarios { kill, start }
import ./scenes { Deal, expect_conflict, hire, log_in, open_deal, with_server }

with scenarios

// Screens a batch of four that all have the clause, and returns the two where it's disputed.
fn screen_four(deal: Deal) -> (Text, Text) {
  (batch, order) = deal.return_four()
  expect deal.screen(batch).status() == 200
  for at in 1..4 {
    expect deal.sam.check(batch, order[at], found: at < 3).status() == 201
  }

  (order[0], order[3])
}

fn history(deal: Deal, reference: Str) -> List<Ruling> {
  deal.read_all("rulings/{reference}/control?limit=5", item => item.decode<Ruling>())
}

test "every ruling is kept, oldest first" {
  with_server(() => {
    deal = open_deal()
    (x, y) = screen_four(deal)
    dismissal = deal.rule(x, "dismissed", "It only asks for notice")
    expect dismissal.status() == 201
    expect dismissal.body
      == "\{\"decision\":\"dismissed\",\"reason\":\"It only asks for notice\",\"partner\":\"{deal.pat.id}\",\"amendments\":0}"

    reasons = List.filled_by(11, n => "Thought {n}")
    for reason in reasons { expect deal.rule(x, "confirmed", reason).status() == 201 }
    expect history(deal, x)[0] == json.decode<Ruling>(dismissal.body)
    expect history(deal, x)[1..].map(it => "{it.reason}") == reasons
    expect history(deal, y).is_empty()
    expect deal.pat.client.get("{deal.path}/rulings/{x}/exclusive").int_at("items.size") == 0
  })
}

test "a finding shows the ruling that stands, until another replaces it or an amendment comes" {
  with_server(() => {
    deal = open_deal()
    (x, y) = screen_four(deal)
    (on_x, on_y) = ("{x}: Clause 9 by reviewer, disputed", "{y}: Clause 9 by reviewer, disputed")
    unruled = deal.findings()
    expect not deal.pat.client.get("{deal.path}/findings").contains("ruling")

    dismissal = deal.rule(x, "dismissed", "It only asks for notice")
    expect deal.findings() == unruled.map(it => if it == on_x { "{it}, dismissed" } else { it })
    dismissed = deal.pat.client.get("{deal.path}/findings?ruling=dismissed")
    expect dismissed.json_at("items.0.findings.0.ruling") == dismissal.body
    expect deal.findings("ruling=dismissed") == ["{on_x}, dismissed"]
    expect deal.findings("ruling=needed") == [on_y]
    expect deal.findings("ruling=needed&question=control") == [on_y]
    expect deal.findings("ruling=needed&question=exclusive").is_empty()
    expect deal.pat.client.get("{deal.path}/findings?ruling=disputed").status() == 400
    deal.expect_counts([("rulings_needed", 1)])

    expect deal.rule(x, "confirmed").status() == 201
    expect deal.findings("ruling=dismissed").is_empty()
    expect deal.findings("ruling=confirmed") == ["{on_x}, confirmed"]

    expect deal.file("rider", amends: x).status() == 201
    expect deal.findings().has("{on_x}, outdated")
    deal.expect_counts([("rulings_needed", 2)])

    batch = deal.batch_waiting()
    deal.rae.review(batch, found: [x])
    expect deal.sam.check(batch, x, found: true, amendments: 1).text_at("verdict") == "accepted"
    for _ in 0..2 {
      expect deal.findings().filter(it => it.starts_with(x)) == ["{x}: Clause 14 by senior"]
      deal.expect_counts([("rulings_needed", 1)])
      expect history(deal, x).map(it => it.decision.name) == ["dismissed", "confirmed"]
      kill()
      start([])
    }

    expect deal.rule(x, "dismissed", amendments: 1).int_at("amendments") == 1
    expect deal.findings("ruling=dismissed") == ["{x}: Clause 14 by senior, dismissed"]
  })
}

test "rulings that race each other are all kept, and none outlasts an amendment that races them" {
  with_server(() => {
    deal = open_deal()
    expect deal.screen(deal.return_lease()).status() == 200
    statuses = simulate(only: [], () => tasks.map_index(3, at => {
      if at == 2 { return deal.file("late", amends: "lease").status() }
      deal.rule("lease", "dismissed", "Reason {at}").status()
    }))

    expect statuses[2] == 201 and statuses.all(status => status is 201 | 409)
    expect history(deal, "lease").size == statuses[..2].count(status => status == 201)
    expect deal.findings() == ["lease: Clause 14 by senior, outdated"]
  })
}

test "only the matter's partners make and read rulings" {
  with_server(() => {
    deal = open_deal()
    (x, _) = screen_four(deal)
    (path, body) = ("{deal.path}/rulings/{x}/control", `{"decision":"confirmed","reason":"Yes"}`)
    pam = hire(log_in("admin"), "pam", is_partner: true)
    for (lawyer, status) in [(deal.sam, 403), (deal.rae, 403), (pam, 404)] {
      expect lawyer.client.post(path, body).status() == status
      expect lawyer.client.get(path).status() == status
    }

    deal.seat(pam, "partner")
    expect pam.client.post(path, body).text_at("partner") == pam.id
  })
}

test "a ruling needs a reason, an accepted contract and a finding" {
  with_server(() => {
    deal = open_deal()
    (batch, order) = deal.return_four()
    x = order[0]
    _ = deal.file("rider", amends: order[1])
    for (reference, question) in [("unknown", "control"), ("rider", "control"), (x, "unknown")] {
      expect deal.rule(reference, "confirmed", question: question).status() == 404
      expect deal.pat.client.get("{deal.path}/rulings/{reference}/{question}").status() == 404
    }

    expect deal.screen(batch).status() == 200
    for question in ["control", "exclusive"] {
      expect_conflict(deal.rule(x, "confirmed", question: question), "not_accepted")
    }

    for reference in order[1..] { _ = deal.sam.check(batch, reference, found: true) }
    expect deal.rule(order[1], "confirmed").text_at("error") == "not_accepted"
    expect_conflict(deal.rule(x, "confirmed", question: "exclusive"), "no_finding")
    for reason in ["", " \n", "é".repeat(1_000) + "x"] {
      expect deal.rule(x, "confirmed", reason).status() == 400
    }

    expect deal.rule(x, "needed").status() == 400
    expect history(deal, x).is_empty()
    expect deal.rule(x, "confirmed", "é".repeat(1_000)).status() == 201
  })
}

test "a ruling doesn't land on an amendment that its partner hasn't read" {
  with_server(() => {
    deal = open_deal()
    _ = deal.file("lease")
    first = deal.batch_waiting()
    deal.rae.review(first, found: ["lease"])
    expect deal.sam.check(first, "lease", found: true).text_at("verdict") == "accepted"
    _ = deal.file("rider", amends: "lease")
    expect deal.rule("lease", "dismissed", "Only notice").text_at("error") == "not_accepted"

    (second, remark) = (deal.batch_waiting(), ", and Rider 2: terminates outright")
    deal.rae.review(second, found: ["lease"], remark: remark)
    expect deal.sam.check(second, "lease", true, 1, remark).text_at("verdict") == "accepted"
    wrong_counts: List<Int?> = [none, 0, 2]
    for count in wrong_counts {
      expect_conflict(
        deal.rule("lease", "dismissed", "Only notice", amendments: count),
        "wrong_amendments",
      )
    }

    expect deal.rule("lease", "dismissed", amendments: -1).status() == 400
    expect deal.rule("lease", "dismissed", question: "exclusive").text_at("error") == "no_finding"
    expect history(deal, "lease").is_empty()

    current = deal.rule("lease", "dismissed", "Only notice", amendments: 1)
    expect current.status() == 201 and current.int_at("amendments") == 1
  })
}

test "a finding that nobody disputes can be ruled on" {
  with_server(() => {
    deal = open_deal()
    expect deal.screen(deal.return_lease()).text_at("status") == "screened"
    expect deal.rule("lease", "confirmed").status() == 201
  })
}

test "whatever fails, a ruling that was acknowledged is kept, and a retry counts once" {
  set_time_limit(3m)
  with_server(() => {
    deal = open_deal()
    expect deal.screen(deal.return_lease()).status() == 200
    reasons: List<Text> = ["first", "second"]
    replies = simulate(() => reasons.map(reason => rule_once(deal, reason)))

    for at, reply in replies {
      if reply.end is :status(201) {
        expect history(deal, "lease").any(it => it.reason == reasons[at])
      }

      expect rule_once(deal, reasons[at]).status() == 201
    }

    expect history(deal, "lease").map(it => "{it.reason}").sorted() == reasons
  })
}

fn rule_once(deal: Deal, reason: Str) -> scenarios.Reply {
  body = json.object().put("decision", "confirmed").put("reason", reason).finish()
  deal.pat.client.with_header("idempotency-key", reason)
    .post("{deal.path}/rulings/lease/control", body)
}
