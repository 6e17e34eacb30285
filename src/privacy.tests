// Each test plays a scene on two servers that differ only in a secret. Those who may not know it
// then call every GET route, and have to get the same replies from both.
//
// server/two_worlds would do this, but it tries every word in every part of a path, and runs out of
// room on our paths of three parts.
import server/scenarios { TestClient, served_routes }
import ./scenes { Deal, Lawyer, answers, log_in, open_deal, with_server }

with scenarios

const two_clauses = `{"answers":[{"question":"exclusive","found":true,"note":"Clause 2"},{"question":"control","found":true,"note":"Clause 9"}]}`

// Every GET route's path, for each contract in the batch and for Rae's record.
fn paths_to_read(deal: Deal, batch: Str) -> List<Text> {
  var paths: List<Text> = ["{deal.path}/findings?question=control"]
  for (method, pattern) in served_routes() {
    if method != "GET" { continue }
    for reference in ["c0", "c1"] {
      path = pattern
        .replace("/matters/:matter/batches/:id", batch)
        .replace("/matters/:matter", deal.path)
        .replace(":reference", reference)
        .replace(":question", "control")
        .replace(":lawyer", deal.rae.id)
      expect not path.contains(":")
      paths.push_unique(path)
    }
  }

  paths
}

// Plays a scene on a new server, and returns all that `viewer` is then told. Ids are random, so
// they're replaced by names.
fn told(size: Int, viewer: fn(Deal) -> TestClient, play: fn(Deal, Str)) -> List<Text> {
  var lines = List<Text>()
  with_server(() => {
    deal = open_deal()
    batch = deal.new_batch(size)
    play(deal, batch)

    var names: List<(Text, Text)> = [
      (deal.path.trim_prefix("/matters/"), "MATTER"),
      (batch.trim_prefix("{deal.path}/batches/"), "BATCH"),
    ]

    lawyers = deal.pat.client.get("/lawyers")
    for at in 0..lawyers.int_at("items.size") {
      names.push((lawyers.text_at("items.{at}.id"), lawyers.text_at("items.{at}.name")))
    }

    client = viewer(deal)
    for path in paths_to_read(deal, batch) {
      reply = client.get(path)
      var line = "{path} {reply.status()} {reply.body}"
      for (id, name) in names { line = line.replace(id, name) }
      lines.push(line)
    }
  })

  lines
}

type Viewer = pat | sam | rae | rob

fn Viewer.client(self, deal: Deal) -> TestClient {
  match self {
    :pat => deal.pat.client
    :sam => deal.sam.client
    :rae => deal.rae.client
    :rob => deal.rob.client
  }
}

test "nobody else can tell what a reviewer found until it's checked" {
  viewer = each(Viewer.all)
  worlds = [two_clauses, answers()].map(body => {
    told(
      1,
      deal => viewer.client(deal),
      (deal, batch) => deal.rae.review_with(batch, (_, _) => body),
    )
  })

  expect (worlds[0] == worlds[1]) == (viewer is not :rae)
}

// Each server draws a sample of c0 and c1 in an order of its own.
fn with_samples_sorted(line: Str) -> Text {
  c0 = `{"reference":"c0","amendments":[],"senior":"sam","is_error":true}`
  c1 = `{"reference":"c1","amendments":[]}`
  line.replace("{c1},{c0}", "{c0},{c1}")
}

test "nobody else can tell what a reviewer found while it waits to be screened" {
  viewer = each(Viewer.all)
  worlds = [two_clauses, answers()].map(body => {
    told(
      2,
      deal => viewer.client(deal),
      (deal, batch) => {
        deal.rob.review(batch)
        _ = deal.sam.check(batch, "c0", found: true)
        deal.rae.review_with(batch, (reference, _) => if reference == "c0" {
          answers()
        } else {
          body
        })

        _ = deal.sam.check(batch, "c0", found: true)
        expect deal.screen(batch).text_at("status") == "in_screening"
      },
    ).map(line => with_samples_sorted(line))
  })

  expect (worlds[0] == worlds[1]) == (viewer is not :rae)
}

test "a check that's refused doesn't tell what the reviewer found" {
  var refusals = List<Text>()
  for body in [two_clauses, answers()] {
    with_server(() => {
      deal = open_deal()
      batch = deal.new_batch(1)
      deal.rae.review_with(batch, (_, _) => body)
      attempts = [
        `{"answers":[{"question":"control","found":false}]}`,
        answers(amendments: 1),
        answers().replace("exclusive", "other"),
      ]

      replies = attempts.map(attempt => deal.sam.client.post("{batch}/checks/c0", attempt))
      expect replies.map(reply => reply.status()) == [400, 409, 400]
      refusals.push(replies.map(reply => reply.body).join("\n"))
    })
  }

  expect refusals[0] == refusals[1]
}

test "the next reviewer can't tell why a batch was returned" {
  viewer = each(Viewer.rob, :sam)
  worlds = [false, true].map(
    is_missed => told(
      2,
      deal => viewer.client(deal),
      (deal, batch) => {
        // Rae either reported clauses that aren't there, or missed one in the second contract.
        deal.rae.review_with(batch, (_, _) => if is_missed { answers() } else { two_clauses })
        _ = deal.sam.check(batch, "c0")
        _ = deal.sam.check(batch, "c1", found: true)
        expect deal.rob.client.post("{batch}/claim", "").text_at("returned_from.0") == deal.rae.id
        expect deal.rob.client.put("{batch}/answers/c0", answers()).status() == 204
      },
    )
  )

  expect (worlds[0] == worlds[1]) == (viewer is :rob)
}

type Outsider = admin | former_senior | former_reviewer

fn Outsider.client(self, deal: Deal) -> TestClient {
  match self {
    :admin => log_in("admin")
    :former_senior => remove_from_team(deal, deal.sam)
    :former_reviewer => remove_from_team(deal, deal.rae)
  }
}

fn remove_from_team(deal: Deal, lawyer: Lawyer) -> TestClient {
  expect deal.pat.client.delete("{deal.path}/team/{lawyer.id}").status() == 204
  lawyer.client
}

// A record is only numbers, so the access test in main.tests wouldn't recognize one.
test "nobody outside a matter can tell its answers, its verdicts or its reviewers' records" {
  outsider = each(Outsider.all)
  worlds = [two_clauses, answers()].map(
    body => told(
      1,
      deal => outsider.client(deal),
      (deal, batch) => {
        deal.rae.review_with(batch, (_, _) => body)
        expect deal.sam.check(batch, "c0").status() == 201
      },
    )
  )

  expect worlds[0] == worlds[1]
  expect worlds[0].all(line => not line.starts_with("/matters/MATTER") or line.contains(" 404 "))
}
