// Takes the server and a plain model through the same random deal, and compares what a partner is
// told after each step. The model keeps each contract's whole history, and follows NOTES.md.
import random { Rng }
import server/scenarios { kill, start }
import ./scenes { Deal, Lawyer, hire, log_in, open_deal, with_server }

with scenarios

// A senior's check, or an accepted review. `round` numbers the submission that it belongs to.
data Event { is_check: Bool, round: Int, found: Bool, amendments: Int }

data ModelContract { amendments: Int = 0, is_batched: Bool = false, history: List<Event> = [] }

fn ModelContract.is_accepted(self) -> Bool {
  not @is_batched and @history.any(event => not event.is_check and event.amendments == @amendments)
}

fn ModelContract.is_checked(self) -> Bool {
  review = @history.last() else return false
  @is_accepted() and @history.any(event => event.is_check and event.round == review.round)
}

fn ModelContract.is_standing(self, at: Int) -> Bool {
  (event, later) = (@history[at], @history[at + 1..])
  if event.is_check {
    not later.any(next => next.is_check or next.amendments > event.amendments)
  } else {
    later.is_empty() and not @history.any(other => other.is_check and other.round == event.round)
  }
}

// `reviews` has the reviewer's answers, and `unchecked` has what's left of the sample.
data ModelRound {
  reviewer: Int,
  reviews: Map<Text, Event>,
  unchecked: List<Text>,
  errors_left: Int,
}

data ModelBatch {
  path: Text,
  contracts: List<Text>,
  returned_from: List<Int> = [],
  round: ModelRound? = none,
}

// `batches` has those that aren't accepted yet. A record has an A or an R for each verdict.
data Model {
  deal: Deal,
  reviewers: List<Lawyer>,
  records: List<Text>,
  contracts: Map<Text, ModelContract> = Map(),
  batches: List<ModelBatch> = [],
  rounds: Int = 0,
  checks: Int = 0,
  errors: Int = 0,
}

fn Model.file(edit self, count: Int) {
  for _ in 0..count {
    reference = "c{@contracts.size.zero_pad(3)}"
    expect @deal.file(reference).status() == 201
    @contracts[reference] = ModelContract {}
  }
}

fn Model.amend(edit self, reference: Str) {
  edit contract = @contracts[reference]
  contract.amendments += 1
  expect @deal.file("{reference}-{contract.amendments}", amends: reference).status() == 201
}

fn Model.batch(edit self) {
  waiting = @contracts.keys()
    .filter(it => not @contracts[it].is_batched and not @contracts[it].is_accepted())
  if waiting.is_empty() {
    expect @deal.pat.client.post("{@deal.path}/batches", `{"size":1}`).text_at("error")
      == "none_waiting"
    return
  }

  for reference in waiting { @contracts[reference].is_batched = true }
  @batches.push(ModelBatch { path: @deal.batch_waiting(), contracts: waiting })
}

fn Model.review(edit self, at: Int, edit rng: Rng) {
  (reviewer, batch) = (rng.below(@reviewers.size), @batches[at])
  if batch.returned_from.has(reviewer) {
    expect @reviewers[reviewer].client.post("{batch.path}/claim", "").status() == 409
    return
  }

  @rounds += 1
  var reviews = Map<Text, Event>()
  for reference in batch.contracts {
    amendments = @contracts[reference].amendments
    reviews[reference] = Event {
      is_check: false,
      round: @rounds,
      found: rng.below(2) == 0,
      amendments,
    }
  }

  found = batch.contracts.filter(reference => reviews[reference].found)
  @reviewers[reviewer].review(batch.path, found: found.map(it => it[..]))
  errors_left = if batch.contracts.size > 25 { 1 } else { 0 }
  @batches[at].round = ModelRound {
    reviewer,
    reviews,
    unchecked: @deal.sample(batch.path),
    errors_left,
  }
}

fn Model.check(edit self, at: Int, is_error: Bool) {
  var batch = @batches.remove(at)
  var round = batch.round.take() else panic("it's being checked")
  reference = round.unchecked.pop() else panic("a finished sample has a verdict")
  review = round.reviews[reference]
  check = Event { ..review, is_check: true, found: review.found != is_error }
  outcome = @deal.sam.check(batch.path, reference, check.found, check.amendments)
  expect outcome.json_at("is_error") == "{is_error}"

  @contracts[reference].history.push(check)
  @checks += 1
  @errors += Int(is_error)
  round.errors_left -= Int(is_error)
  if round.errors_left < 0 {
    expect outcome.text_at("verdict") == "returned"
    @records[round.reviewer].push('R')
    batch.returned_from.push(round.reviewer)
    @batches.push(batch)
  } else if round.unchecked.is_empty() {
    expect outcome.text_at("verdict") == "accepted"
    @records[round.reviewer].push('A')
    for accepted, event in round.reviews {
      @contracts[accepted].history.push(event)
      @contracts[accepted].is_batched = false
    }
  } else {
    expect outcome.text_at("verdict") == "undecided"
    @batches.push(ModelBatch { ..batch, round })
  }
}

fn Model.step(edit self, edit rng: Rng) {
  match rng.below(20) {
    0 => @file(1 + rng.below(5))
    1..=3 => @amend(rng.choice(@contracts.keys()) else return)
    4..=5 => @batch()
    6 => {
      kill()
      start([])
    }
    else => if not @batches.is_empty() {
      at = rng.below(@batches.size)
      if @batches[at].round is none { @review(at, edit rng) } else { @check(at, rng.below(7) == 0) }
    }
  }
}

fn Model.findings(self) -> List<Text> {
  var lines = List<Text>()
  for reference, contract in @contracts {
    for at, event in contract.history {
      if not event.found or not contract.is_standing(at) { continue }
      by = if event.is_check { "senior" } else { "reviewer" }
      lines.push("{reference} {by} {event.amendments < contract.amendments}")
    }
  }

  lines
}

// Reads all the pages, which are short so that there are several.
fn shown_findings(deal: Deal) -> List<Text> {
  var lines = List<Text>(), from = ""
  loop {
    page = deal.pat.client.get("{deal.path}/findings?limit=4&from={from}")
    for at in 0..page.int_at("items.size") {
      for n in 0..page.int_at("items.{at}.findings.size") {
        (reference, finding) = (page.text_at("items.{at}.reference"), "items.{at}.findings.{n}")
        lines.push(
          "{reference} {page.text_at("{finding}.by")} {page.json_at("{finding}.is_outdated")}"
        )
      }
    }

    if page.json_at("next") == "null" { return lines }
    from = page.text_at("next")
  }
}

fn Model.compare(self) {
  expect shown_findings(@deal) == @findings()

  coverage = @deal.pat.client.get("{@deal.path}/coverage")
  verdicts = @records.join("")
  for (path, count) in [
    ("contracts.total", @contracts.size),
    ("contracts.in_batches", @contracts.count((_, it) => it.is_batched)),
    ("contracts.accepted", @contracts.count((_, it) => it.is_accepted())),
    ("contracts.independently_checked", @contracts.count((_, it) => it.is_checked())),
    ("batches.open", @batches.count(batch => batch.round is none)),
    ("batches.in_check", @batches.count(batch => batch.round is not none)),
    ("batches.accepted", verdicts.count("A")),
    ("batches.returns", verdicts.count("R")),
    ("batches.checks", @checks),
    ("batches.errors", @errors),
  ] {
    expect (path, coverage.int_at(path)) == (path, Int(count))
  }

  for at, history in @records {
    record = @deal.pat.client.get("{@deal.path}/team/{@reviewers[at].id}/record")
    expect record.int_at("accepted") == history.count("A")
      and record.int_at("returned") == history.count("R")
  }
}

type Seed = u8 where it < 16

test "the server agrees with a plain model of a deal" (seed: Seed) {
  set_time_limit(3m)
  with_server(() => {
    deal = open_deal()
    ros = hire(log_in("admin"), "ros")
    deal.seat(ros, "reviewer")
    var rng = random.new(seed)
    var model = Model { deal, reviewers: [deal.rae, deal.rob, ros], records: ["", "", ""] }

    // A batch of 26 allows an error, and a small one has its contracts sampled again and again.
    model.file(if seed % 4 == 3 { 26 } else { 4 })
    for _ in 0..150 {
      model.step(edit rng)
      model.compare()
    }
  })
}
