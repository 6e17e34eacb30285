// These tests break each rule in `State.rules` on purpose. The routes never do, so nothing else
// would notice if a rule were weakened.
import ./access
import ./checklist { Question }
import ./checks
import ./contract { Withdrawal }
import ./reading { Answer }
import ./reviews
import ./ruling { Decision }
import ./screening

// Pat is the partner on matter m, and Rae is a reviewer. The lease has one amendment, and is in
// batch b, which Rae holds.
fn starting_state() -> State {
  var state = State {}
  checklist: Checklist = [Question { id: "control", text: "Change of control?" }]
  state.matters.put("m", Matter { name: "Acme", checklist })
  state.seats.put(("m", "pat"), :partner)
  state.seats.put(("m", "rae"), :reviewer)
  var lease = Contract("Lease")
  lease.amend("rent")
  lease.join_batch("b")
  var batch = Batch(["lease"])
  batch.claim_for("rae")
  state.batches.put(("m", "b"), batch)
  state.contracts.put(("m", "lease"), lease)
  state.documents.put(("m", "lease"), document_of("lease"))
  state.documents.put(("m", "rent"), document_of("lease"))
  state
}

fn document_of(contract: Str) -> Document { Document { contract, title: "Title", text: "Text" } }

// Returns the name of the rule that `lawyer` breaks by this edit, or "".
fn broken_by(lawyer: Str, make_edit: fn(edit State)) -> Text {
  broken_after(starting_state(), lawyer, make_edit)
}

fn broken_after(before: State, lawyer: Str, make_edit: fn(edit State)) -> Text {
  var after = copy before, tx = saved_state.fake_tx(lawyer, Moment.epoch())
  make_edit(edit after)
  saved_state.run_rules(before, after, edit tx)
  tx.broken_rule?.text() else ""
}

// Rae has submitted this batch, and a senior has checked the first `checked` of its sample.
fn submitted(level: sampling.Level, seed: u64, checked: Int) -> Batch {
  var batch = Batch(List.filled_by(10, n => "c{n}"))
  batch.claim_for("rae")
  batch.submit("rae", level, seed)
  for contract in copy batch.rounds()[0].sample[..checked] {
    _ = batch.add_sample_check(round.Check { contract, senior: "sam", is_error: false })
  }

  batch
}

// With the helpers below, a test makes a fair change by the routes' own functions. It can then
// spoil a part of it.

const references: List<Text> = ["c0", "c1", "c2", "c3"]

fn reading_of(found: Bool, amendments_read: Int = 0) -> Reading {
  Reading { amendments_read, answers: [Answer { question: "control", found, note: "Clause 14" }] }
}

// Rae holds batch w, and has found nothing in its four contracts. Sam is the senior.
fn answered_state() -> State {
  var state = starting_state(), batch = Batch(references)
  state.seats.put(("m", "rob"), :reviewer)
  state.seats.put(("m", "sam"), :senior)
  batch.claim_for("rae")
  state.batches.put(("m", "w"), batch)
  for reference in references {
    var contract = Contract("Title")
    contract.join_batch("w")
    state.contracts.put(("m", reference), contract)
    state.reviews.put(("m", "w", "rae", reference), reading_of(false))
  }

  state
}

fn State.submit(edit self) {
  _ = reviews.submit_batch(edit self, access.seat_for(self, "m", "rae", :review), "w")
}

fn State.batch(self) -> Batch { @batches.get(("m", "w")) else panic("it's in the set-up") }
fn State.sampled(self, at: Int) -> Text { @batch().rounds()[0].sample[at] }

fn State.check_sampled(edit self, at: Int, found: Bool = false) {
  (seat, reference) = (access.seat_for(self, "m", "sam", :spot_check), @sampled(at))
  _ = checks.add_check(edit self, seat, "w", reference, reading_of(found))
}

// The sample has three contracts, and allows no error. Sam has passed the first `checked`.
fn checked_state(checked: Int) -> State {
  var state = answered_state()
  state.submit()
  for at in 0..checked { state.check_sampled(at) }
  state
}

// Replaces a contract in batch w with one that has this check and this accepted review.
fn State.forge(edit self, reference: Str, check: Work?, review: Work?) {
  var contract = Contract("Title")
  contract.join_batch("w")
  if check is some(work) { contract.note_check(work) }
  if review is some(work) { contract.accept(work) }
  @contracts.put(("m", reference), contract)
}

// ---- Checklists and documents ----

test "a matter's checklist never changes" {
  expect broken_by("pat", state => state.matters.remove("m")).contains("checklist")
  expect broken_by("pat", state => {
    _ = state.matters.update("m", matter => {
      matter.checklist = [Question { id: "a", text: "A?" }]
    })
  }).contains("checklist")
}

test "a filed document never changes" {
  expect broken_by("pat", state => {
    _ = state.documents.update(("m", "rent"), document => { document.text = "Other" })
  }).contains("filed document")

  expect broken_by("pat", state => state.documents.remove(("m", "rent"))).contains("filed document")
}

test "an amendment stays beside its contract" {
  rule = "an amendment stays beside its contract"
  expect broken_by("pat", state => state.contracts.put(("m", "lease"), Contract("Lease"))) == rule
  expect broken_by("pat", state => state.contracts.remove(("m", "lease"))) == rule
  expect broken_by("pat", state => state.documents.put(("m", "a"), document_of("lease"))) == rule
}

// ---- Batches and their samples ----

test "a batch is made of waiting contracts, and keeps them" {
  rule = "a batch is made of waiting contracts, and keeps them"
  expect broken_by("pat", state => state.batches.put(("m", "b2"), Batch(["lease"]))) == rule
  expect broken_by("pat", state => state.batches.put(("m", "b"), Batch(["rent"]))) == rule
  expect broken_by("pat", state => state.batches.remove(("m", "b"))) == rule
}

test "a batch goes only to a reviewer who is new to it" {
  rule = "a batch goes only to a reviewer who is new to it"
  var before = checked_state(0)
  before.check_sampled(0, found: true)
  for (user, holder, broken) in [("rob", "rob", ""), ("pat", "pat", rule), ("pat", "rob", rule)] {
    expect broken == broken_after(before, user, state => {
      _ = state.batches.update(("m", "w"), batch => batch.claim_for(holder))
    })
  }

  expect rule == broken_after(answered_state(), "rob", state => {
    _ = state.batches.update(("m", "w"), batch => {
      batch.release()
      batch.claim_for("rob")
    })
  })
}

test "a plan, its sample and its checks never change" {
  rule = "a plan, its sample and its checks never change"
  var before = starting_state()
  before.batches.put(("m", "b"), submitted(:normal, 1, 1))
  for batch in [submitted(:normal, 1, 0), submitted(:normal, 2, 1), submitted(:reduced, 1, 1)] {
    expect broken_after(before, "sam", state => state.batches.put(("m", "b"), batch)) == rule
  }

  expect broken_after(checked_state(1), "sam", state => state.check_sampled(1)) == ""
}

test "a round begins with all its answers, at its reviewer's level" {
  rule = "a round begins with all its answers, at its reviewer's level"
  var before = answered_state()
  before.records.put("rae", Record { level: :tightened })
  submit_at = each(sampling.Level.all)
  var batch = before.batch()
  batch.submit("rae", submit_at, 1)

  expect broken_after(before, "rae", state => state.submit()) == ""
  expect broken_after(before, "rob", state => state.submit()) == rule
  expect broken_after(before, "rae", state => state.batches.put(("m", "w"), batch))
    == if submit_at is :tightened { "" } else { rule }

  before.reviews.remove(("m", "w", "rae", "c3"))
  expect broken_after(before, "rae", state => state.batches.put(("m", "w"), batch)) == rule
}

// ---- Reviewers' records ----

test "only tightened samples count toward ending tightened sampling" {
  rule = "only tightened samples count toward ending tightened sampling"
  sampled_at = each(sampling.Level.all)
  var before = answered_state()
  before.records.put("rae", Record { level: sampled_at })
  before.submit()
  last = before.batch().rounds()[0].sample.size - 1
  for at in 0..last { before.check_sampled(at) }

  for (streak, later) in [
    (0, Record { level: :tightened, streak: 1, accepted: 1 }),
    (4, Record { level: :normal, streak: 5, accepted: 1 }),
  ] {
    before.records.put("rae", Record { level: :tightened, streak })
    broken = broken_after(before, "sam", state => {
      state.check_sampled(last)
      state.records.put("rae", later)
    })

    expect broken == if sampled_at is :tightened { "" } else { rule }
    expect broken_after(before, "sam", state => state.records.put("rae", Record {})) == rule
  }
}

test "a record changes once for each verdict on its reviewer" {
  rule = "a record changes once for each verdict on its reviewer"
  is_returned = each(false, true)
  before = checked_state(2)
  (accepted, returned) = (Record {}.after_acceptance(:normal), Record {}.after_return())
  (earned, unearned) = if is_returned { (returned, accepted) } else { (accepted, returned) }
  twice = if is_returned { earned.after_return() } else { earned.after_acceptance(:normal) }

  for (rae, rob, broken) in [
    (earned, Record {}, ""),
    (Record {}, Record {}, rule),
    (unearned, Record {}, rule),
    (twice, Record {}, rule),
    (Record { ..earned, level: :reduced }, Record {}, rule),
    (Record {}, earned, rule),
    (earned, Record { level: :reduced }, rule),
  ] {
    expect broken == broken_after(before, "sam", state => {
      state.check_sampled(2, found: is_returned)
      state.records.put("rae", rae)
      if rob != Record {} { state.records.put("rob", rob) }
    })
  }

  expect broken_after(before, "sam", state => state.records.put("rae", earned)) == rule
}

test "two verdicts don't share one step of a record" {
  var before = checked_state(2)
  before.batches.put(("m", "twin"), before.batch())
  is_returned = each(false, true)
  expect broken_after(before, "sam", state => {
    state.check_sampled(2, found: is_returned)
    state.batches.put(("m", "twin"), state.batch())
  }).contains("once for each verdict")
}

// ---- Answers and their checks ----

test "answers change only while their author holds the batch" {
  rule = "answers change only while their author holds the batch"
  reading = reading_of(false)
  expect broken_by("rae", state => state.reviews.put(("m", "b", "rae", "lease"), reading)) == ""
  expect broken_by("pat", state => state.reviews.put(("m", "b", "rae", "lease"), reading)) == rule
  expect broken_by("pat", state => state.reviews.put(("m", "b", "pat", "lease"), reading)) == rule
}

test "a check is made once, by a senior, of someone else's work" {
  rule = "a check is made once, by a senior, of someone else's work"
  reading = reading_of(false)
  var before = starting_state()
  before.seats.put(("m", "sam"), :senior)
  key: WorkKey = ("m", "b", "rae", "lease")
  expect broken_after(checked_state(0), "sam", state => state.check_sampled(0)) == ""
  expect broken_after(before, "pat", state => state.checks.put(key, reading)) == rule
  expect broken_after(before, "sam", state => state.checks.put(("m", "b", "sam", "lease"), reading))
    == rule

  before.checks.put(key, reading)
  expect broken_after(before, "sam", state => state.checks.remove(key)) == rule
}

test "saved answers cover the whole checklist" {
  rule = "saved answers cover the whole checklist"
  key: WorkKey = ("m", "w", "rae", "c0")
  other = Reading { answers: [Answer { question: "other", found: false }] }
  for (reading, broken) in [
    (reading_of(true), ""),
    (Reading { answers: [] }, rule),
    (other, rule),
  ] {
    expect broken_after(answered_state(), "rae", state => state.reviews.put(key, reading)) == broken
  }

  expect broken_after(answered_state(), "rae", state => state.reviews.remove(key)) == rule
  expect rule == broken_after(checked_state(0), "sam", state => {
    state.check_sampled(0)
    state.checks.put(("m", "w", "rae", state.sampled(0)), other)
  })
}

test "a check is an error just when its saved answers differ" {
  rule = "a check is an error just when its saved answers differ"
  found = each(false, true)
  var before = checked_state(0)
  key: WorkKey = ("m", "w", "rae", before.sampled(0))
  cases: List<(Reading?, Str)> = [
    (reading_of(found), ""),
    (reading_of(not found), rule),
    (reading_of(found, amendments_read: 1), rule),
    (none, rule),
  ]

  for (saved, broken) in cases {
    expect broken == broken_after(before, "sam", state => {
      state.check_sampled(0, found)
      if saved is some(reading) { state.checks.put(key, reading) } else { state.checks.remove(key) }
    })
  }

  expect broken_after(before, "sam", state => state.checks.put(key, reading_of(found))) == rule

  // Sue can't make a check in Sam's name.
  before.seats.put(("m", "sue"), :senior)
  expect broken_after(before, "sue", state => state.check_sampled(0, found)) == rule
}

// ---- Screening ----

// Sam has returned batch w from Rae, and Rob has left the team.
fn returned_state() -> State {
  var state = checked_state(0)
  state.check_sampled(0, found: true)
  state.seats.remove(("m", "rob"))
  state
}

fn State.screen(edit self) {
  accounts = saved_state.fake_tx("pat", Moment.epoch()).members
  _ = screening.screen_batch(edit self, access.seat_for(self, "m", "pat", :manage), "w", accounts)
}

// The first contract whose answers from Rae haven't been checked.
fn State.unchecked(self) -> Text {
  references.first_where(it => not @batch().has_check("rae", it)) else panic("it's screened")
}

fn State.screen_next(edit self) {
  (seat, reference) = (access.seat_for(self, "m", "sam", :spot_check), @unchecked())
  _ = checks.add_check(edit self, seat, "w", reference, reading_of(false))
}

// Sam has checked `checked` of the three contracts that were left.
fn screening_state(checked: Int) -> State {
  var state = returned_state()
  state.screen()
  for _ in 0..checked { state.screen_next() }
  state
}

test "a partner starts screening only if no reviewer could take the batch" {
  rule = "a partner starts screening only if no reviewer could take the batch"
  (user, has_rob, is_disabled) = (each("pat", "sam"), each(false, true), each(false, true))
  var before = returned_state(), tx = saved_state.fake_tx(user, Moment.epoch())
  rob = members.add_account(edit tx, "rob", members.no_password(), database).id
  if is_disabled {
    members.disable(edit tx, rob, members.allowed_by_app(), database)
  }

  before.seats.put((if has_rob { "m" } else { "other" }, rob), :reviewer)

  var after = copy before
  _ = after.batches.update(("m", "w"), batch => batch.screen([]))
  saved_state.run_rules(before, after, edit tx)
  expect (tx.broken_rule?.text() else "")
    == if user == "pat" and (is_disabled or not has_rob) { "" } else { rule }
}

test "a batch isn't screened while a reviewer holds it" {
  var before = returned_state()
  _ = before.batches.update(("m", "w"), batch => batch.claim_for("rob"))
  expect broken_after(before, "pat", state => {
    _ = state.batches.update(("m", "w"), batch => batch.release())
    state.screen()
  }).contains("starts screening only")
}

// No method of Batch ends screening early, so the only way to break this is to put back an old row.
test "screening ends only when others have checked every contract" {
  rule = "screening ends only when others have checked every contract"
  for checked in 0..3 {
    expect broken_after(screening_state(checked), "sam", state => state.screen_next()) == ""
  }

  var before = returned_state()
  open = before.batch()
  before.screen()
  expect broken_after(before, "pat", state => state.batches.put(("m", "w"), open)) == rule
}

test "screening keeps its checks, saves their answers and changes no record" {
  var before = screening_state(0)
  unchecked = before.batch()
  for _ in 0..each(1, 2) { before.screen_next() }
  expect broken_after(before, "sam", state => state.batches.put(("m", "w"), unchecked))
    == "a plan, its sample and its checks never change"

  key: WorkKey = ("m", "w", "rae", before.unchecked())
  expect "a check is an error just when its saved answers differ"
    == broken_after(before, "sam", state => {
      state.screen_next()
      state.checks.put(key, reading_of(true))
    })

  for record in [
    before.record_of("rae").after_return(),
    before.record_of("rae").after_acceptance(:normal),
  ] {
    expect "a record changes once for each verdict on its reviewer"
      == broken_after(before, "sam", state => {
        state.screen_next()
        state.records.put("rae", record)
      })
  }
}

test "a contract is accepted as screening ends, and no sooner" {
  work = Work { batch: "w", reviewer: "rae", amendments_read: 0 }
  expect broken_after(screening_state(1), "sam", state => state.forge(state.sampled(0), work, work))
    == "a contract is accepted only with its batch, and when read in full"

  cases: List<(Work?, Work?, Str)> = [
    (work, none, "a contract notes each new check and accepted review"),
    (none, work, "a contract's review and check are ones that its batch records"),
  ]

  for (check, review, rule) in cases {
    expect rule == broken_after(screening_state(2), "sam", state => {
      state.screen_next()
      state.forge(state.sampled(0), check, review)
    })
  }
}

// ---- A contract's acceptance, and the work behind its findings ----

fn State.unsampled(self) -> Text {
  sample = @batch().rounds()[0].sample
  references.first_where(it => not sample.has(it)) else panic("one of the four is left out")
}

test "a contract is accepted only with its batch, and when read in full" {
  rule = "a contract is accepted only with its batch, and when read in full"
  work = contract.Work { batch: "b", reviewer: "rae", amendments_read: 1 }
  expect broken_after(checked_state(2), "sam", state => state.check_sampled(2)) == ""
  for (checked, amendments_read) in [(2, 1), (3, 0)] {
    var before = starting_state()
    before.batches.put(("m", "b"), submitted(:normal, 1, checked))
    before.reviews.put(("m", "b", "rae", "lease"), Reading { amendments_read, answers: [] })
    expect rule == broken_after(before, "sam", state => {
      _ = state.contracts.update(("m", "lease"), lease => lease.accept(work))
    })
  }
}

test "a contract's review and check are ones that its batch records" {
  rule = "a contract's review and check are ones that its batch records"
  work = Work { batch: "w", reviewer: "rae", amendments_read: 0 }
  before = checked_state(2)
  (sampled, unsampled) = (before.sampled(0), before.unsampled())
  cases: List<(Text, Work?, Work?, Str)> = [
    (sampled, work, work, ""),
    (unsampled, none, work, ""),
    (unsampled, work, work, rule),
    (sampled, none, work, rule),
    (unsampled, Work { ..work, reviewer: "rob" }, work, rule),
    (sampled, Work { ..work, amendments_read: 1 }, none, rule),
    (unsampled, none, Work { ..work, amendments_read: 1 }, rule),
  ]

  for (reference, check, review, broken) in cases {
    expect broken == broken_after(before, "sam", state => {
      state.check_sampled(2)
      state.forge(reference, check, review)
    })
  }
}

test "a contract notes each new check and accepted review" {
  rule = "a contract notes each new check and accepted review"
  expect rule == broken_after(checked_state(0), "sam", state => {
    state.check_sampled(0, found: true)
    state.forge(state.sampled(0), none, none)
  })

  expect rule == broken_after(checked_state(2), "sam", state => {
    state.check_sampled(2)
    state.forge(state.unsampled(), none, none)
  })
}

test "a contract keeps its check and review until later work replaces them" {
  rule = "a contract keeps its check and review until later work replaces them"
  (in_check, accepted) = (checked_state(1), checked_state(3))
  expect broken_after(in_check, "sam", state => state.forge(state.sampled(0), none, none)) == rule
  expect broken_after(accepted, "sam", state => state.forge(state.unsampled(), none, none)) == rule
}

test "a senior's check outlasts an accepted review of the same documents" {
  var before = checked_state(2)
  missed = before.unsampled()
  before.forge(missed, Work { batch: "earlier", reviewer: "rob", amendments_read: 0 }, none)
  expect broken_after(before, "sam", state => {
    state.check_sampled(2)
    state.forge(missed, none, Work { batch: "w", reviewer: "rae", amendments_read: 0 })
  }) == "a contract keeps its check and review until later work replaces them"
}

// ---- Rulings ----

fn ruling_by(partner: Str, amendments: Int = 0) -> Ruling {
  Ruling { decision: :confirmed, reason: "It's there", partner, amendments }
}

test "a ruling never changes" {
  rule = "a ruling never changes"
  var before = checked_state(3)
  key: RulingKey = ("m", "c0", "control", 0)
  before.rulings.put(key, ruling_by("pam"))
  expect broken_after(before, "pat", state => state.rulings.remove(key)) == rule
  expect broken_after(before, "pat", state => state.rulings.put(key, ruling_by("pat"))) == rule
}

test "a partner rules in their own name, on an accepted contract as it is now" {
  rule = "a partner rules in their own name, on an accepted contract as it is now"
  for (checked, user, ruling, position, broken) in [
    (3, "pat", ruling_by("pat"), 0, ""),
    (2, "pat", ruling_by("pat"), 0, rule),
    (3, "sam", ruling_by("sam"), 0, rule),
    (3, "pat", ruling_by("pam"), 0, rule),
    (3, "pat", ruling_by("pat", amendments: 1), 0, rule),
    (3, "pat", ruling_by("pat"), 1, rule),
  ] {
    expect broken == broken_after(checked_state(checked), user, state => {
      state.rulings.put(("m", "c0", "control", position), ruling)
    })
  }
}

// ---- Withdrawals ----

fn withdrawn_by(partner: Str) -> Contract {
  var contract = Contract("Title")
  contract.withdraw(Withdrawal { reason: "Sent twice", partner }, amendments_read: 0)
  contract
}

test "a withdrawn contract never changes, and no batch takes it" {
  var before = starting_state(), batched = Contract("Title")
  before.contracts.put(("m", "loan"), withdrawn_by("pam"))
  batched.join_batch("new")
  for later in [Contract("Title"), batched, withdrawn_by("pat")] {
    expect broken_after(before, "pat", state => state.contracts.put(("m", "loan"), later))
      == "a withdrawn contract never changes"
  }

  expect "a batch is made of waiting contracts, and keeps them"
    == broken_after(before, "pat", state => {
      state.contracts.put(("m", "loan"), batched)
      state.batches.put(("m", "new"), Batch(["loan"]))
    })
}

test "a partner withdraws a contract in their own name, while it's waiting" {
  rule = "a partner withdraws a contract in their own name, while it's waiting"
  var before = answered_state()
  before.contracts.put(("m", "loan"), Contract("Title"))
  for (user, partner, reference, broken) in [
    ("pat", "pat", "loan", ""),
    ("sam", "sam", "loan", rule),
    ("pat", "pam", "loan", rule),
    ("pat", "pat", "c0", rule),
    ("pat", "pat", "unfiled", rule),
  ] {
    expect broken == broken_after(before, user, state => {
      state.contracts.put(("m", reference), withdrawn_by(partner))
    })
  }
}

test "a contract with a confirmed clause is never withdrawn" {
  rule = "a contract with a confirmed clause is never withdrawn"
  (reference, decision) = (each("loan", "loan-2"), each(Decision.all))
  var before = starting_state()
  before.contracts.put(("m", "loan"), Contract("Title"))
  before.rulings.put(("m", reference, "control", 0), Ruling { ..ruling_by("pat"), decision })
  before.rulings.put(("m", reference, "control", 1), Ruling {
    ..ruling_by("pat"),
    decision: :dismissed,
  })

  broken =
    broken_after(before, "pat", state => state.contracts.put(("m", "loan"), withdrawn_by("pat")))
  expect broken == if reference == "loan" and decision is :confirmed { rule } else { "" }
}

// ---- The team and its roles ----

test "only a matter's partners change its team" {
  expect broken_by("pat", state => state.seats.put(("m", "eve"), :senior)) == ""
  for lawyer in ["rae", "eve", ""] {
    expect broken_by(lawyer, state => state.seats.put(("m", lawyer), :partner)).contains("its team")
  }
}

test "a matter always has a partner" {
  rule = "a matter always has a partner"
  expect broken_by("pat", state => state.seats.remove(("m", "pat"))) == rule
  expect broken_by("pat", state => state.seats.put(("m", "pat"), :senior)) == rule
  expect broken_by("pat", state => state.matters.put("new", state.matter("m"))) == rule
  expect "" == broken_by("pat", state => {
    state.seats.put(("m", "rae"), :partner)
    state.seats.remove(("m", "pat"))
  })
}

test "a partner who steps down leaves one who can sign in" {
  (is_disabled, is_leaving) = (each(false, true), each(false, true))
  var before = starting_state(), tx = saved_state.fake_tx("pat", Moment.epoch())
  pam = members.add_account(edit tx, "pam", members.no_password(), database).id
  if is_disabled {
    members.disable(edit tx, pam, members.allowed_by_app(), database)
  }

  before.seats.put(("m", pam), :partner)
  before.seats.put(("other", "rae"), :partner)

  var after = copy before
  if is_leaving { after.seats.remove(("m", "pat")) } else { after.seats.put(("m", "pat"), :senior) }
  saved_state.run_rules(before, after, edit tx)
  expect (tx.broken_rule?.text() else "")
    == if is_disabled { "a partner who steps down leaves one who can sign in" } else { "" }
}

test "only a matter's team changes it, each in their role" {
  rule = "only a matter's team changes it, each in their role"
  lawyer = each("pat", "sam", "rob", "eve")
  for_partners = if lawyer == "pat" { "" } else { rule }
  var before = answered_state()
  before.seats.put(("elsewhere", "eve"), :partner)
  before.contracts.put(("m", "loan"), Contract("Loan"))
  before.documents.put(("m", "loan"), document_of("loan"))

  expect for_partners == broken_after(before, lawyer, state => {
    _ = state.matters.update("m", matter => { matter.name = "Other" })
  })

  expect for_partners == broken_after(before, lawyer, state => {
    state.documents.put(("m", "c0"), document_of("c0"))
  })

  expect for_partners == broken_after(before, lawyer, state => {
    _ = state.contracts.update(("m", "loan"), loan => loan.join_batch("new"))
    state.batches.put(("m", "new"), Batch(["loan"]))
  })

  expect broken_after(before, lawyer, state => state.contracts.put(("m", "new"), Contract("New")))
    == if lawyer == "pat" or lawyer == "sam" { "" } else { rule }
  expect broken_after(before, lawyer, state => state.batches.put(("m", "w"), Batch(references)))
    == if lawyer == "eve" { rule } else { "" }

  // Rae still holds the batch, but has left the team.
  before.seats.remove(("m", "rae"))
  expect rule == broken_after(before, "rae", state => {
    state.reviews.put(("m", "w", "rae", "c0"), reading_of(true))
  })
}
