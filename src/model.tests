// Takes the server and a plain model through the same random deal, and compares what a partner is
// told after each step. The model keeps each contract's whole history, and follows NOTES.md.
import json
import random { Rng }
import server/scenarios { kill, start }
import ./reading { Answer, Reading }
import ./scenes { Deal, Lawyer, hire, log_in, open_deal, with_server }

with scenarios

const questions: List<Text> = ["control", "exclusive"]

type Kind = checked_review | check | accepted_review

// Answers that have come to count. `round` numbers the submission that they belong to, and `found`
// has the questions whose clauses they found.
data Event { kind: Kind, round: Int, found: List<Text>, amendments: Int }

fn Event.by(self) -> Str {
  if @kind is :check { "senior" } else { "reviewer" }
}

fn Event.note(self) -> Text { "{@by()} in round {@round}" }

fn Event.body(self) -> Text {
  answers = questions.map(question => {
    Answer { question, found: @found.has(question), note: @note() }
  })

  json.encode(Reading { amendments_read: @amendments, answers })
}

data Shown {
  reference: Text,
  question: Text,
  by: Text,
  note: Text,
  is_outdated: Bool,
  is_disputed: Bool,
}

data ModelContract { amendments: Int = 0, is_batched: Bool = false, history: List<Event> = [] }

fn ModelContract.is_accepted(self) -> Bool {
  not @is_batched
    and @history.any(event => event.kind is :accepted_review and event.amendments == @amendments)
}

fn ModelContract.is_checked(self) -> Bool {
  review = @history.last() else return false
  @is_accepted() and @history.any(event => event.kind is :check and event.round == review.round)
}

fn ModelContract.most_covered(self) -> Int { @history.map(event => event.amendments).max() else 0 }

fn ModelContract.findings(self, reference: Str, question: Str) -> List<Shown> {
  counted = @history.filter(event => event.amendments == @most_covered())
  checks = counted.filter(event => event.kind is :check)
  finders = counted.filter(event => event.found.has(question))

  var listed = List<Event>()
  if finders.last_where(event => event.kind is :check) is some(check) { listed.push(check) }
  listed += finders.filter(event => {
    event.kind is :accepted_review and not checks.any(check => check.round == event.round)
  })

  if listed.is_empty() and finders.last() is some(review) { listed.push(review) }
  listed.map(event => Shown {
    reference,
    question,
    by: event.by(),
    note: event.note(),
    is_outdated: event.amendments < @amendments,
    is_disputed: checks.any(check => not check.found.has(question)),
  })
}

// `reviews` has the reviewer's answers, and `unchecked` has what's left of the sample.
data ModelRound {
  reviewer: Int,
  reviews: Map<Text, Event>,
  unchecked: List<Text>,
  errors_left: Int,
}

data ModelBatch {
  path: Text,
  contracts: List<Text>,
  returned_from: List<Int> = [],
  round: ModelRound? = none,
}

// `batches` has those that aren't accepted yet. A record has an A or an R for each verdict.
data Model {
  deal: Deal,
  reviewers: List<Lawyer>,
  records: List<Text>,
  contracts: Map<Text, ModelContract> = Map(),
  batches: List<ModelBatch> = [],
  rounds: Int = 0,
  checks: Int = 0,
  errors: Int = 0,
}

fn Model.file(edit self, count: Int) {
  for _ in 0..count {
    reference = "c{@contracts.size.zero_pad(3)}"
    expect @deal.file(reference).status() == 201
    @contracts[reference] = ModelContract {}
  }
}

fn Model.amend(edit self, reference: Str) {
  edit contract = @contracts[reference]
  contract.amendments += 1
  expect @deal.file("{reference}-{contract.amendments}", amends: reference).status() == 201
}

fn Model.batch(edit self) {
  waiting = @contracts.keys()
    .filter(it => not @contracts[it].is_batched and not @contracts[it].is_accepted())
  if waiting.is_empty() {
    expect @deal.pat.client.post("{@deal.path}/batches", `{"size":1}`).text_at("error")
      == "none_waiting"
    return
  }

  for reference in waiting { @contracts[reference].is_batched = true }
  @batches.push(ModelBatch { path: @deal.batch_waiting(), contracts: waiting })
}

fn Model.review(edit self, at: Int, edit rng: Rng) {
  (reviewer, batch) = (rng.below(@reviewers.size), @batches[at])
  if batch.returned_from.has(reviewer) {
    expect @reviewers[reviewer].client.post("{batch.path}/claim", "").status() == 409
    return
  }

  @rounds += 1
  client = @reviewers[reviewer].client
  expect client.post("{batch.path}/claim", "").status() == 200
  var reviews = Map<Text, Event>()
  for reference in batch.contracts {
    var found = List<Text>()
    for question in questions {
      if rng.below(2) == 0 { found.push(question) }
    }

    amendments = @contracts[reference].amendments
    review = Event { kind: :checked_review, round: @rounds, found, amendments }
    expect client.put("{batch.path}/answers/{reference}", review.body()).status() == 204
    reviews[reference] = review
  }

  expect client.post("{batch.path}/submit", "").text_at("status") == "in_check"
  errors_left = if batch.contracts.size > 25 { 1 } else { 0 }
  @batches[at].round = ModelRound {
    reviewer,
    reviews,
    unchecked: @deal.sample(batch.path),
    errors_left,
  }
}

fn Model.check(edit self, at: Int, edit rng: Rng) {
  var batch = @batches.remove(at)
  var round = batch.round.take() else panic("it's being checked")
  reference = round.unchecked.pop() else panic("a finished sample has a verdict")
  review = round.reviews[reference]
  var found = List<Text>()
  for question in questions {
    differs = rng.below(12) == 0
    if review.found.has(question) != differs { found.push(question) }
  }

  (check, is_error) = (Event { ..review, kind: :check, found }, found != review.found)
  outcome = @deal.sam.client.post("{batch.path}/checks/{reference}", check.body())
  expect outcome.json_at("is_error") == "{is_error}"

  @contracts[reference].history += [review, check]
  @checks += 1
  @errors += Int(is_error)
  round.errors_left -= Int(is_error)
  if round.errors_left < 0 {
    expect outcome.text_at("verdict") == "returned"
    @records[round.reviewer].push('R')
    batch.returned_from.push(round.reviewer)
    @batches.push(batch)
  } else if round.unchecked.is_empty() {
    expect outcome.text_at("verdict") == "accepted"
    @records[round.reviewer].push('A')
    for accepted, event in round.reviews {
      @contracts[accepted].history.push(Event { ..event, kind: :accepted_review })
      @contracts[accepted].is_batched = false
    }
  } else {
    expect outcome.text_at("verdict") == "undecided"
    @batches.push(ModelBatch { ..batch, round })
  }
}

fn Model.step(edit self, edit rng: Rng) {
  match rng.below(20) {
    0 => @file(1 + rng.below(5))
    1..=3 => @amend(rng.choice(@contracts.keys()) else return)
    4..=5 => @batch()
    6 => {
      kill()
      start([])
    }
    else => if not @batches.is_empty() {
      at = rng.below(@batches.size)
      if @batches[at].round is none { @review(at, edit rng) } else { @check(at, edit rng) }
    }
  }
}

// Reads all the pages, which are short so that there are several.
fn shown_findings(deal: Deal, question: Str = "") -> List<Shown> {
  var shown = List<Shown>(), from = ""
  loop {
    reply = deal.pat.client.get("{deal.path}/findings?limit=4&from={from}&question={question}")
    page = json.parse(reply.body)
    for item in page.at("items").items() {
      for finding in item.at("findings").items() {
        shown.push(Shown {
          reference: item.at("reference").text(),
          question: finding.at("question").text(),
          by: finding.at("by").text(),
          note: finding.at("note").text(),
          is_outdated: finding.at("is_outdated").bool(),
          is_disputed: finding.at("is_disputed").bool(),
        })
      }
    }

    from = page.at("next").opt_text() else return shown
  }
}

// This doesn't go by the model's findings, so it holds whichever answers are chosen to be listed.
fn Model.expect_no_clause_lost(self, earlier: Model, was_shown: [Shown], shown: [Shown]) {
  lost = was_shown.filter(was => {
    @contracts[was.reference].most_covered() == earlier.contracts[was.reference].most_covered()
      and not shown.any(now => now.reference == was.reference and now.question == was.question)
  })

  expect lost == []
}

fn Model.compare_findings(self, shown: [Shown]) {
  expect shown.map(it => (it.reference, it.by != "senior")).is_sorted()
  for question in questions {
    expected = @contracts.keys().flat_map(it => @contracts[it].findings(it, question))
    expect shown.filter(it => it.question == question) == expected
    expect shown_findings(@deal, question) == expected
  }
}

fn Model.compare_counts(self) {
  coverage = @deal.pat.client.get("{@deal.path}/coverage")
  verdicts = @records.join("")
  for (path, count) in [
    ("contracts.total", @contracts.size),
    ("contracts.in_batches", @contracts.count((_, it) => it.is_batched)),
    ("contracts.accepted", @contracts.count((_, it) => it.is_accepted())),
    ("contracts.independently_checked", @contracts.count((_, it) => it.is_checked())),
    ("batches.open", @batches.count(batch => batch.round is none)),
    ("batches.in_check", @batches.count(batch => batch.round is not none)),
    ("batches.accepted", verdicts.count("A")),
    ("batches.returns", verdicts.count("R")),
    ("batches.checks", @checks),
    ("batches.errors", @errors),
  ] {
    expect (path, coverage.int_at(path)) == (path, Int(count))
  }

  for at, history in @records {
    record = @deal.pat.client.get("{@deal.path}/team/{@reviewers[at].id}/record")
    expect record.int_at("accepted") == history.count("A")
      and record.int_at("returned") == history.count("R")
  }
}

type Seed = u8 where it < 16

test "the server agrees with a plain model of a deal" (seed: Seed) {
  set_time_limit(3m)
  with_server(() => {
    deal = open_deal()
    ros = hire(log_in("admin"), "ros")
    deal.seat(ros, "reviewer")
    var rng = random.new(seed)
    var model = Model { deal, reviewers: [deal.rae, deal.rob, ros], records: ["", "", ""] }

    // A batch of 26 allows an error, and a small one has its contracts sampled again and again.
    model.file(if seed % 4 == 3 { 26 } else { 4 })
    var shown = List<Shown>()
    for _ in 0..150 {
      (earlier, was_shown) = (model, shown)
      model.step(edit rng)
      shown = shown_findings(deal)
      model.expect_no_clause_lost(earlier, was_shown, shown)
      model.compare_findings(shown)
      model.compare_counts()
    }
  })
}
