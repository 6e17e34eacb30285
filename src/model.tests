// Takes the server and a plain model through the same random deal, and compares what a partner is
// told after each step. The model keeps each contract's whole history, and follows README.md.
import json
import random { Rng }
import server/scenarios { kill, start }
import ./reading { Answer, Reading }
import ./ruling { Decision, Ruling }
import ./scenes { Deal, Lawyer, Shown, expect_conflict, hire, log_in, open_deal, with_server }

with scenarios

const questions: List<Text> = ["control", "exclusive"]

type Kind = checked_review | check | accepted_review

// Answers that have come to count. `round` numbers the submission that they belong to, and `found`
// has the questions whose clauses they found.
data Event { kind: Kind, round: Int, found: List<Text>, note: Text, amendments: Int }

fn Event.by(self) -> Str {
  if @kind is :check { "senior" } else { "reviewer" }
}

// Half of the notes tell whose they are, and the rest are the same as others, or nearly.
fn draw_note(by: Str, round: Int, edit rng: Rng) -> Text {
  if rng.below(2) == 0 { return "{by} in round {round}" }
  ["Clause 1", "Clause 1", "clause 1", "Clause 1 "][rng.below(4)]
}

fn Event.body(self) -> Text {
  answers = questions.map(question => {
    Answer { question, found: @found.has(question), note: @note }
  })

  json.encode(Reading { amendments_read: @amendments, answers })
}

// The value of `?ruling=` that lists it, if any does.
fn Shown.filter(self) -> Str {
  if @ruling is some(ruling) { return ruling.decision.name }
  if @is_disputed { "needed" } else { "" }
}

// `rulings` has all that were made, and `standing` those since the last amendment, by question.
data ModelContract {
  amendments: Int = 0,
  is_batched: Bool = false,
  is_withdrawn: Bool = false,
  history: List<Event> = [],
  rulings: List<(Text, Ruling)> = [],
  standing: Map<Text, Ruling> = Map(),
}

fn ModelContract.is_accepted(self) -> Bool {
  not @is_batched
    and @history.any(event => event.kind is :accepted_review and event.amendments == @amendments)
}

fn ModelContract.is_waiting(self) -> Bool { not (@is_batched or @is_withdrawn or @is_accepted()) }

fn ModelContract.is_checked(self) -> Bool {
  review = @history.last() else return false
  @is_accepted() and @history.any(event => event.kind is :check and event.round == review.round)
}

fn ModelContract.most_covered(self) -> Int { @history.map(event => event.amendments).max() else 0 }

fn ModelContract.last_confirmation(self, question: Str) -> Ruling? {
  @rulings.last_where(it => it.0 == question and it.1.decision is :confirmed).map(it => it.1)
}

fn ModelContract.findings(self, reference: Str, question: Str) -> List<Shown> {
  counted = @history.filter(event => event.amendments == @most_covered())
  checks = counted.filter(event => event.kind is :check)
  finders = counted.filter(event => event.found.has(question))
  if finders.is_empty() and @last_confirmation(question) is some(confirmation) {
    return [
      Shown {
        reference,
        question,
        by: "partner",
        note: confirmation.reason,
        other_notes: [],
        is_outdated: confirmation.amendments < @amendments,
        is_disputed: true,
        ruling: @standing.get(question),
      },
    ]
  }

  var listed = List<Event>()
  if finders.last_where(event => event.kind is :check) is some(check) { listed.push(check) }
  listed += finders.filter(event => {
    event.kind is :accepted_review and not checks.any(check => check.round == event.round)
  })

  if listed.is_empty() and finders.last() is some(review) { listed.push(review) }
  var other_notes = List<Text>()
  for event in finders {
    if not listed.any(it => it.note == event.note) { other_notes.push_unique(event.note) }
  }

  listed.map(event => Shown {
    reference,
    question,
    by: event.by(),
    note: event.note,
    other_notes,
    is_outdated: event.amendments < @amendments,
    is_disputed: checks.any(check => not check.found.has(question)),
    ruling: @standing.get(question),
  })
}

// `reviews` has the reviewer's answers, and `unchecked` has what's left of the sample, or in
// screening, of the batch.
data ModelRound {
  reviewer: Int,
  reviews: Map<Text, Event>,
  unchecked: List<Text>,
  errors_left: Int,
}

data ModelBatch {
  path: Text,
  contracts: List<Text>,
  returned_from: List<Int> = [],
  round: ModelRound? = none,
  last_returned: ModelRound? = none,
  is_screening: Bool = false,
}

// `batches` has those that aren't accepted or screened yet. A record has an A or an R for each
// verdict.
data Model {
  deal: Deal,
  reviewers: List<Lawyer>,
  records: List<Text>,
  contracts: Map<Text, ModelContract> = Map(),
  batches: List<ModelBatch> = [],
  rounds: Int = 0,
  checks: Int = 0,
  errors: Int = 0,
  screened: Int = 0,
}

fn Model.file(edit self, count: Int) {
  for _ in 0..count {
    reference = "c{@contracts.size.zero_pad(3)}"
    expect @deal.file(reference).status() == 201
    @contracts[reference] = ModelContract {}
  }
}

fn Model.amend(edit self, reference: Str) {
  edit contract = @contracts[reference]
  if contract.is_withdrawn {
    expect @deal.file("refused", amends: reference).text_at("error") == "withdrawn"
    return
  }

  contract.amendments += 1
  contract.standing.clear()
  expect @deal.file("{reference}-{contract.amendments}", amends: reference).status() == 201
}

// What a partner says that they've read, which is usually right.
fn ModelContract.draw_amendments_read(self, edit rng: Rng) -> Int {
  if rng.below(3) == 0 { rng.below(@amendments + 2) } else { @amendments }
}

fn Model.withdraw(edit self, reference: Str, edit rng: Rng) {
  contract = @contracts[reference]
  amendments_read = contract.draw_amendments_read(edit rng)
  reply = @deal.withdraw(reference, amendments: amendments_read)
  if contract.is_withdrawn {
    expect reply.text_at("error") == "withdrawn"
  } else if not contract.is_waiting() {
    expect reply.text_at("error") == "not_waiting"
  } else if questions.any(question => not contract.findings(reference, question).is_empty()) {
    expect reply.text_at("error") == "has_findings"
  } else if amendments_read != contract.amendments {
    expect reply.text_at("error") == "wrong_amendments"
  } else {
    expect reply.status() == 200
    expect json.decode<List<Text>>(reply.json_at("amendments"))
      == List.filled_by(contract.amendments, at => "{reference}-{at + 1}")
    @contracts[reference].is_withdrawn = true
    @file(1)  // so that the deal doesn't run out of contracts
  }

  expect @deal.contracts() == @contracts.keys().filter(it => not @contracts[it].is_withdrawn)
}

fn Model.batch(edit self) {
  waiting = @contracts.keys().filter(it => @contracts[it].is_waiting())
  if waiting.is_empty() {
    expect @deal.pat.client.post("{@deal.path}/batches", `{"size":1}`).text_at("error")
      == "none_waiting"
    return
  }

  for reference in waiting { @contracts[reference].is_batched = true }
  @batches.push(ModelBatch { path: @deal.batch_waiting(), contracts: waiting })
}

fn Model.review(edit self, at: Int, edit rng: Rng) {
  (reviewer, batch) = (rng.below(@reviewers.size), @batches[at])
  if batch.returned_from.has(reviewer) {
    expect @reviewers[reviewer].client.post("{batch.path}/claim", "").status() == 409
    return
  }

  @rounds += 1
  client = @reviewers[reviewer].client
  expect client.post("{batch.path}/claim", "").status() == 200
  var reviews = Map<Text, Event>()
  for reference in batch.contracts {
    var found = List<Text>()
    for question in questions {
      if rng.below(2) == 0 { found.push(question) }
    }

    amendments = @contracts[reference].amendments
    note = draw_note("reviewer", @rounds, edit rng)
    review = Event { kind: :checked_review, round: @rounds, found, note, amendments }
    expect client.put("{batch.path}/answers/{reference}", review.body()).status() == 204
    reviews[reference] = review
  }

  expect client.post("{batch.path}/submit", "").text_at("status") == "in_check"
  errors_left = if batch.contracts.size > 25 { 1 } else { 0 }
  @batches[at].round = ModelRound {
    reviewer,
    reviews,
    unchecked: @deal.sample(batch.path),
    errors_left,
  }
}

fn Model.check(edit self, at: Int, edit rng: Rng) {
  var batch = @batches.remove(at)
  var round = batch.round.take() else panic("it's being checked")
  reference = round.unchecked.pop() else panic("a finished sample has a verdict")
  review = round.reviews[reference]
  var found = List<Text>()
  for question in questions {
    differs = rng.below(12) == 0
    if review.found.has(question) != differs { found.push(question) }
  }

  note = draw_note("senior", review.round, edit rng)
  (check, is_error) = (Event { ..review, kind: :check, found, note }, found != review.found)
  outcome = @deal.sam.client.post("{batch.path}/checks/{reference}", check.body())
  expect outcome.json_at("is_error") == "{is_error}"

  @contracts[reference].history += [review, check]
  if batch.is_screening {
    expect outcome.text_at("verdict") == "returned"
    return @go_on_screening(batch, round)
  }

  @checks += 1
  @errors += Int(is_error)
  round.errors_left -= Int(is_error)
  if round.errors_left < 0 {
    expect outcome.text_at("verdict") == "returned"
    @records[round.reviewer].push('R')
    batch.returned_from.push(round.reviewer)
    @batches.push(ModelBatch { ..batch, last_returned: round })
  } else if round.unchecked.is_empty() {
    expect outcome.text_at("verdict") == "accepted"
    @records[round.reviewer].push('A')
    @accept(round)
  } else {
    expect outcome.text_at("verdict") == "undecided"
    @batches.push(ModelBatch { ..batch, round })
  }
}

fn Model.accept(edit self, round: ModelRound) {
  for reference, event in round.reviews {
    @contracts[reference].history.push(Event { ..event, kind: :accepted_review })
    @contracts[reference].is_batched = false
  }
}

fn Model.go_on_screening(edit self, batch: ModelBatch, round: ModelRound) {
  status = @deal.pat.client.get(batch.path).text_at("status")
  if round.unchecked.is_empty() {
    expect status == "screened"
    @screened += 1
    @accept(round)
  } else {
    expect status == "in_screening"
    expect @deal.screening(batch.path).filter(it => it.senior is none).map(it => it.reference)
      == round.unchecked
    @batches.push(ModelBatch { ..batch, round, is_screening: true })
  }
}

// Most of the reviewers are made seniors for this step, so that it isn't always refused.
fn Model.screen(edit self, at: Int, edit rng: Rng) {
  var left = List<Int>()
  for reviewer, lawyer in @reviewers {
    if rng.below(4) == 0 { left.push(reviewer) } else { @deal.seat(lawyer, "senior") }
  }

  reply = @deal.screen(@batches[at].path)
  for lawyer in @reviewers { @deal.seat(lawyer, "reviewer") }
  refusal = if @batches[at].round is not none {
    "not_open"
  } else if @batches[at].returned_from.is_empty() {
    "not_returned"
  } else if left.any(reviewer => not @batches[at].returned_from.has(reviewer)) {
    "can_be_claimed"
  } else {
    ""
  }

  if refusal != "" {
    expect_conflict(reply, refusal)
    return
  }

  expect reply.status() == 200
  batch = @batches.remove(at)
  round = batch.last_returned else panic("it was returned")
  unchecked = batch.contracts.filter(reference => {
    number = round.reviews[reference].round
    not @contracts[reference].history.any(event => event.kind is :check and event.round == number)
  })

  @go_on_screening(batch, ModelRound { ..round, unchecked })
}

fn Model.rule(edit self, reference: Str, edit rng: Rng) {
  (question, decision) = (questions[rng.below(2)], Decision.all[rng.below(2)])
  edit contract = @contracts[reference]
  reason = "Ruling {contract.rulings.size}"
  amendments_read = contract.draw_amendments_read(edit rng)
  reply = @deal.rule(reference, decision.name, reason, question, amendments_read)
  if not contract.is_accepted() {
    expect reply.text_at("error") == "not_accepted"
  } else if contract.findings(reference, question).is_empty() {
    expect reply.text_at("error") == "no_finding"
  } else if amendments_read != contract.amendments {
    expect reply.text_at("error") == "wrong_amendments"
  } else {
    ruling = Ruling { decision, reason, partner: @deal.pat.id, amendments: contract.amendments }
    expect json.decode<Ruling>(reply.body) == ruling
    contract.rulings.push((question, ruling))
    contract.standing[question] = ruling
  }
}

fn Model.step(edit self, edit rng: Rng) {
  match rng.below(30) {
    0 => @file(1 + rng.below(5))
    1..=3 => @amend(rng.choice(@contracts.keys()) else return)
    4..=5 => @batch()
    6 => {
      kill()
      start([])
    }
    7..=10 => if not @batches.is_empty() { @screen(rng.below(@batches.size), edit rng) }
    11..=14 => @rule(rng.choice(@contracts.keys()) else return, edit rng)
    15..=16 => @withdraw(rng.choice(@contracts.keys()) else return, edit rng)
    else => if not @batches.is_empty() {
      at = rng.below(@batches.size)
      if @batches[at].round is none { @review(at, edit rng) } else { @check(at, edit rng) }
    }
  }
}

// This doesn't go by the model's findings, so it holds whichever answers are chosen to be listed.
fn Model.expect_no_clause_lost(self, earlier: Model, was_shown: [Shown], shown: [Shown]) {
  lost = was_shown.filter(was => {
    contract = @contracts[was.reference]
    (contract.most_covered() == earlier.contracts[was.reference].most_covered()
        or contract.last_confirmation(was.question) is not none)
      and not shown.any(now => now.reference == was.reference and now.question == was.question)
  })

  expect lost == []
}

fn Model.compare_findings(self, shown: [Shown]) {
  expect shown.map(it => (it.reference, it.by != "senior", it.by == "partner")).is_sorted()
  for question in questions {
    expected = @contracts.keys().flat_map(it => @contracts[it].findings(it, question))
    expect shown.filter(it => it.question == question) == expected
    expect @deal.shown_findings("question={question}") == expected
  }
}

fn Model.compare_rulings(self, shown: [Shown], question: Str) {
  for filter in ["confirmed", "dismissed", "needed"] {
    expect @deal.shown_findings("question={question}&ruling={filter}")
      == shown.filter(it => it.filter() == filter and (question == "" or it.question == question))
  }

  needed =
    Set.of(shown.filter(it => it.filter() == "needed").map(it => (it.reference, it.question)))
  @deal.expect_counts([("rulings_needed", needed.size)])
}

fn Model.compare_histories(self) {
  for reference, contract in @contracts {
    for question in questions {
      page = @deal.pat.client.get("{@deal.path}/rulings/{reference}/{question}")
      expect json.decode<List<Ruling>>(page.json_at("items"))
        == contract.rulings.filter(it => it.0 == question).map(it => it.1)
    }
  }
}

fn Model.compare_counts(self) {
  coverage = @deal.pat.client.get("{@deal.path}/coverage")
  verdicts = @records.join("")
  for (path, count) in [
    ("contracts.total", @contracts.count((_, it) => not it.is_withdrawn)),
    ("contracts.withdrawn", @contracts.count((_, it) => it.is_withdrawn)),
    ("contracts.waiting", @contracts.count((_, it) => it.is_waiting())),
    ("contracts.in_batches", @contracts.count((_, it) => it.is_batched)),
    ("contracts.accepted", @contracts.count((_, it) => it.is_accepted())),
    ("contracts.independently_checked", @contracts.count((_, it) => it.is_checked())),
    ("batches.open", @batches.count(batch => batch.round is none)),
    (
      "batches.in_check",
      @batches.count(batch => batch.round is not none and not batch.is_screening),
    ),
    ("batches.in_screening", @batches.count(batch => batch.is_screening)),
    ("batches.screened", @screened),
    ("batches.accepted", verdicts.count("A")),
    ("batches.returns", verdicts.count("R")),
    ("batches.checks", @checks),
    ("batches.errors", @errors),
  ] {
    expect (path, coverage.int_at(path)) == (path, Int(count))
  }

  for at, history in @records {
    record = @deal.pat.client.get("{@deal.path}/team/{@reviewers[at].id}/record")
    expect record.int_at("accepted") == history.count("A")
      and record.int_at("returned") == history.count("R")
  }
}

type Seed = u8 where it < 16

test "the server agrees with a plain model of a deal" (seed: Seed) {
  set_time_limit(3m)
  with_server(() => {
    deal = open_deal()
    ros = hire(log_in("admin"), "ros")
    deal.seat(ros, "reviewer")
    var rng = random.new(seed)
    var model = Model { deal, reviewers: [deal.rae, deal.rob, ros], records: ["", "", ""] }

    // A batch of 26 allows an error, and a small one has its contracts sampled again and again.
    model.file(if seed % 4 == 3 { 26 } else { 4 })
    var shown = List<Shown>()
    for _ in 0..225 {
      (earlier, was_shown) = (model, shown)
      model.step(edit rng)
      shown = deal.shown_findings("question=&ruling=")
      model.expect_no_clause_lost(earlier, was_shown, shown)
      model.compare_findings(shown)
      model.compare_rulings(shown, ["", "control", "exclusive"][rng.below(3)])
      model.compare_counts()
    }

    model.compare_histories()
  })
}
