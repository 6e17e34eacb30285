// The tests behind `State.rules`. Each compares the data before and after one change, which `user`
// made, and reads only the rows that it's about.
part of state

// ---- Checklists and documents ----

// Otherwise a reviewer and a senior could be answering different questions.
fn keeps_checklists(before: State, after: State) -> Bool {
  after.matters.all_changes(before.matters, (_, was, now) => {
    was is none or was?.checklist == now?.checklist
  })
}

fn keeps_documents(before: State, after: State) -> Bool {
  after.documents.all_old_rows(before.documents, _ => false)
}

fn keeps_amendments(before: State, after: State) -> Bool {
  is_beside_contract = after.documents.all_changes(
    before.documents,
    ((matter, reference), _, now) => {
      now is some(document)
        and after.contracts.get((matter, document.contract)) is some(contract)
        and (document.contract == reference
          or (contract.amendments.has(reference) and not after.contracts.has((matter, reference))))
    },
  )

  is_beside_contract and after.contracts.all_changes(before.contracts, (_, was, now) => {
    earlier = was else return true
    now is some(later)
      and later.amendments.first_items(earlier.amendments.size) == earlier.amendments
  })
}

// ---- Batches and their samples ----

fn keeps_batches(before: State, after: State) -> Bool {
  after.batches.all_changes(before.batches, ((matter, id), was, now) => {
    batch = now else return false
    if was is some(earlier) { return batch.contracts == earlier.contracts }
    batch.contracts.all(reference => {
      before.contracts.get((matter, reference))?.place is some(:waiting)
        and after.contracts.get((matter, reference))?.place == some(:batched(id))
    })
  })
}

fn are_claimants_new(before: State, after: State, user: Str) -> Bool {
  after.batches.all_changes(before.batches, ((matter, _), was, now) => {
    batch = now else return true
    :in_review(reviewer) = batch.stage else return true
    was?.stage is some(:open)
      and reviewer == user
      and before.seats.get((matter, user)) is some(:reviewer)
      and batch.returned.all(
        past => past.reviewer != user and past.checks.all(check => check.senior != user)
      )
  })
}

fn keeps_samples(before: State, after: State) -> Bool {
  after.batches.all_changes(before.batches, (_, was, now) => {
    earlier = was else return true
    now is some(later)
      and keeps_rounds(earlier.rounds(), later.rounds())
      and later.screening.first_items(earlier.screening.size) == earlier.screening
  })
}

// Rounds and checks may only be added at the end.
fn keeps_rounds(earlier: [Round], later: [Round]) -> Bool {
  for at, was in earlier {
    now = later.get(at) else return false
    if (now.reviewer, now.plan, now.sample) != (was.reviewer, was.plan, was.sample) { return false }
    if now.checks.first_items(was.checks.size) != was.checks { return false }
  }

  true
}

fn are_rounds_planned(before: State, after: State, user: Str) -> Bool {
  after.batches.all_changes(before.batches, ((matter, id), was, now) => {
    batch = now else return true
    added = batch.rounds().size - (was?.rounds().size else 0)
    added <= 0
      or (added == 1
        and was?.is_held_by(user) == true
        and batch.stage is :in_check(round)
        and round.reviewer == user
        and round.plan == sampling.plan_for(batch.contracts.size, before.record_of(user).level)
        and round.checks.is_empty()
        and batch.contracts.all(reference => after.is_answered((matter, id, user, reference))))
  })
}

// ---- Reviewers' records ----

// A reviewer who is at tightened gets nearer to its end only when a tightened sample is accepted.
fn is_easing_earned(before: State, after: State) -> Bool {
  after.records.all_changes(before.records, (reviewer, _, _) => {
    (earlier, later) = (before.record_of(reviewer), after.record_of(reviewer))
    earlier.level is not :tightened
      or (later.level is :tightened and (later.streak == earlier.streak or later.streak == 0))
      or accepts_tightened_sample(before, after, reviewer)
  })
}

fn accepts_tightened_sample(before: State, after: State, reviewer: Str) -> Bool {
  not after.batches.all_changes(before.batches, (_, was, now) => {
    round = newly_accepted(was, now) else return true
    round.reviewer != reviewer or round.plan.level is not :tightened
  })
}

fn records_follow_verdicts(before: State, after: State) -> Bool {
  has_each_verdict = after.batches.all_changes(before.batches, (_, was, now) => {
    round = newly_decided(was, now) else return true
    record = before.record_of(round.reviewer)
    after.record_of(round.reviewer)
      == if round.verdict() is :accepted {
        record.after_acceptance(round.plan.level)
      } else {
        record.after_return()
      }
  })

  has_no_other_cause = after.records.all_changes(before.records, (reviewer, _, _) => {
    not after.batches.all_changes(before.batches, (_, was, now) => {
      newly_decided(was, now)?.reviewer != reviewer
    })
  })

  // Two verdicts on one reviewer can't share one step of their record.
  acceptances_add_up = after.records.total_change(before.records, record => record.accepted)
    == after.batches.total_change(before.batches, acceptances)
  returns_add_up = after.records.total_change(before.records, record => record.returned)
    == after.batches.total_change(before.batches, batch => batch.returned.size)

  has_each_verdict and has_no_other_cause and acceptances_add_up and returns_add_up
}

fn acceptances(batch: Batch) -> Int {
  if batch.stage is :accepted(_) { 1 } else { 0 }
}

// The round that this change to a batch accepted, if there's one.
fn newly_accepted(was: Batch?, now: Batch?) -> Round? {
  if was?.stage is some(:accepted(_)) { return none }
  if now?.stage is some(:accepted(round)) { round } else { none }
}

// The same, for a round that was accepted or returned.
fn newly_decided(was: Batch?, now: Batch?) -> Round? {
  batch = try now
  if batch.returned.size > (was?.returned.size else 0) { return batch.returned.last() }
  newly_accepted(was, now)
}

// ---- Answers and their checks ----

fn holders_change_answers(before: State, after: State, user: Str) -> Bool {
  after.reviews.all_changes(before.reviews, ((matter, id, reviewer, _), _, _) => {
    reviewer == user
      and before.batches.get((matter, id)) is some(batch)
      and batch.is_held_by(reviewer)
  })
}

fn are_checks_independent(before: State, after: State, user: Str) -> Bool {
  after.checks.all_changes(before.checks, ((matter, _, reviewer, _), was, _) => {
    was is none and reviewer != user and before.seats.get((matter, user)) is some(:senior)
  })
}

// A question that one side had left out could never show a difference.
fn are_answers_complete(before: State, after: State) -> Bool {
  after.reviews.all_changes(before.reviews, (key, _, now) => is_complete(after, key.0, now))
    and after.checks.all_changes(before.checks, (key, _, now) => is_complete(after, key.0, now))
}

fn is_complete(state: State, matter: Str, answers: Reading?) -> Bool {
  answers is some(reading)
    and state.matters.get(matter) is some(found)
    and reading.completes(found.checklist)
}

// A batch's check and the senior's answers are saved together, and neither without the other.
fn are_checks_saved(before: State, after: State, user: Str) -> Bool {
  have_answers = after.batches.all_changes(before.batches, ((matter, id), was, now) => {
    batch = now else return true
    batch.rounds().all(round => round.checks.all(check => {
      is_check_saved(before, after, user, was, (matter, id, round.reviewer, check.contract), check)
    }))
      and batch.screening.all(check => {
        batch.returned.last() is some(last)
          and is_check_saved(
            before,
            after,
            user,
            was,
            (matter, id, last.reviewer, check.contract),
            check,
          )
      })
  })

  have_answers
    and after.checks.all_changes(
      before.checks,
      (key, _, _) => is_check_in_batch(after, key) and not is_check_in_batch(before, key),
    )
}

fn is_check_saved(
  before: State,
  after: State,
  user: Str,
  was: Batch?,
  key: WorkKey,
  check: Check,
) -> Bool {
  was?.has_check(key.2, key.3) == true
    or (check.senior == user
      and not before.checks.has(key)
      and agrees_with_answers(after, key, check))
}

fn agrees_with_answers(state: State, key: WorkKey, check: Check) -> Bool {
  state.checks.get(key) is some(by_senior)
    and state.reviews.get(key) is some(by_reviewer)
    and by_senior.amendments_read == by_reviewer.amendments_read
    and check.is_error == by_senior.differs_from(by_reviewer)
}

// Its batch lists the check, in one of its rounds or in its screening.
fn is_check_in_batch(state: State, key: WorkKey) -> Bool {
  state.batches.read((key.0, key.1), batch => batch.has_check(key.2, key.3)) == true
}

// ---- Screening ----

fn is_screening_last_resort(before: State, after: State, user: Str, accounts: Members) -> Bool {
  after.batches.all_changes(before.batches, ((matter, _), was, now) => {
    if now?.stage is not some(:in_screening | :screened) { return true }
    earlier = was else return false
    earlier.stage is :in_screening
      or (earlier.stage is :open
        and not earlier.returned.is_empty()
        and before.seats.get((matter, user)) is some(:partner)
        and before.enabled_reviewers(matter, accounts).all(reviewer => {
          earlier.returned.any(
            past => past.reviewer == reviewer or past.checks.any(check => check.senior == reviewer)
          )
        }))
  })
}

// Screening can't be undone, so its only end is a batch that's screened.
fn is_screening_complete(before: State, after: State) -> Bool {
  after.batches.all_changes(before.batches, (_, was, now) => {
    if was?.stage is some(:screened) { return false }
    batch = now else return true
    if batch.stage is not :screened {
      return was?.stage is not some(:in_screening) or batch.stage is :in_screening
    }

    is_checked_by_others(batch)
  })
}

fn is_checked_by_others(batch: Batch) -> Bool {
  claim if batch.stage is :screened and batch.has_new_checkers() { result }

  last = batch.returned.last() else return false
  batch.contracts.all(reference => {
    last.checks.any(check => is_outside_check(batch, check, reference))
      or batch.screening.any(check => is_outside_check(batch, check, reference))
  })
}

fn is_outside_check(batch: Batch, check: Check, reference: Str) -> Bool {
  check.contract == reference and batch.returned.all(past => past.reviewer != check.senior)
}

// ---- A contract's acceptance, and the work behind its findings ----

fn is_acceptance_earned(before: State, after: State) -> Bool {
  after.contracts.all_changes(before.contracts, ((matter, reference), _, now) => {
    contract = now else return true
    contract.place is not :accepted
      or (contract.review is some(work)
        and after.batches.read(
          (matter, work.batch),
          batch => batch.accepted_reviewer() == work.reviewer,
        ) == true
        and after.is_answered((matter, work.batch, work.reviewer, reference)))
  })
}

fn are_contracts_backed(before: State, after: State) -> Bool {
  after.contracts.all_changes(before.contracts, (key, _, now) => {
    contract = now else return true
    is_review_backed(after, key, contract) and is_check_backed(after, key, contract)
  })
}

// The review is the one that its batch was accepted or screened with. It's also the contract's
// check just when a senior checked it, which is what the coverage count goes by.
fn is_review_backed(state: State, key: (Text, Text), contract: Contract) -> Bool {
  work = contract.review else return true
  state.reviews.read((key.0, work.batch, work.reviewer, key.1), reading => reading.amendments_read)
      == work.amendments_read
    and state.batches.read((key.0, work.batch), batch => {
      batch.accepted_reviewer() == work.reviewer
        and (batch.stage is :screened
            or (batch.stage is :accepted(round) and round.has_checked(key.1)))
          == (contract.check == work)
    }) == true
}

fn is_check_backed(state: State, key: (Text, Text), contract: Contract) -> Bool {
  work = contract.check else return true
  work_key: WorkKey = (key.0, work.batch, work.reviewer, key.1)
  state.checks.read(work_key, reading => reading.amendments_read) == work.amendments_read
    and is_check_in_batch(state, work_key)
}

// The findings are worked out from a contract's `check` and `review`.
fn notes_new_work(before: State, after: State) -> Bool {
  notes_checks = after.checks.all_changes(
    before.checks,
    ((matter, id, reviewer, reference), _, _) => {
      after.contracts.get((matter, reference))?.check is some(work)
        and work.batch == id
        and work.reviewer == reviewer
    },
  )

  notes_checks and after.batches.all_changes(before.batches, ((matter, id), was, now) => {
    if was?.stage.is_finished() == true { return true }
    reviewer = now?.accepted_reviewer() else return true
    now is some(batch) and batch.contracts.all(reference => {
      after.contracts.get((matter, reference))?.review is some(work)
        and work.batch == id
        and work.reviewer == reviewer
    })
  })
}

// A review gives way to a new check or a newly accepted review. A check gives way to a new check,
// or to a newly accepted review of more amendments.
fn keeps_latest_work(before: State, after: State) -> Bool {
  after.contracts.all_changes(before.contracts, ((matter, reference), was, now) => {
    earlier = was else return true
    later = now else return false
    is_newly_checked = later.check is some(check)
      and not before.checks.has((matter, check.batch, check.reviewer, reference))
    is_newly_accepted =
      later.review is some(review) and may_accept_review(before, after, (matter, review.batch))
    covers_more = (later.review?.amendments_read else 0) > (earlier.check?.amendments_read else 0)

    is_newly_checked
      or (is_newly_accepted
        and (later.check == earlier.check or (later.check is none and covers_more)))
      or (later.check == earlier.check and later.review == earlier.review)
  })
}

fn may_accept_review(before: State, after: State, key: (Text, Text)) -> Bool {
  before.batches.read(key, batch => batch.stage is :in_check(_)) == true
    or (before.batches.read(key, batch => batch.stage is :open | :in_screening) == true
      and after.batches.read(key, batch => batch.stage is :screened) == true)
}

// ---- Rulings ----

fn keeps_rulings(before: State, after: State) -> Bool {
  after.rulings.all_old_rows(before.rulings, _ => false)
}

// A new ruling also has to come last in its history, since that's the one that stands.
fn are_rulings_current(before: State, after: State, user: Str) -> Bool {
  after.rulings.all_changes(before.rulings, ((matter, reference, question, position), _, now) => {
    ruling = now else return true
    ruling.partner == user
      and before.seats.get((matter, user)) is some(:partner)
      and after.contracts.get((matter, reference)) is some(contract)
      and (contract.place is :accepted and ruling.amendments == contract.amendments.size)
      and position == after.rulings.count_under((matter, reference, question)) - 1
  })
}

// ---- Withdrawals ----

// So it never waits again, and `keeps_batches` lets no new batch have it.
fn keeps_withdrawn(before: State, after: State) -> Bool {
  after.contracts.all_old_rows(before.contracts, contract => contract.place is not :withdrawn(_))
}

fn partners_withdraw_waiting(before: State, after: State, user: Str) -> Bool {
  after.contracts.all_changes(before.contracts, ((matter, _), was, now) => {
    contract = now else return true
    :withdrawn(withdrawal) = contract.place else return true
    was?.place is some(:waiting)
      and withdrawal.partner == user
      and before.seats.get((matter, user)) is some(:partner)
  })
}

// A withdrawn contract isn't in the findings.
fn keeps_confirmed(before: State, after: State) -> Bool {
  after.contracts.all_changes(before.contracts, (key, _, now) => {
    now?.place is not some(:withdrawn(_)) or not has_confirmation(after, key)
  })
}

fn has_confirmation(state: State, key: (Text, Text)) -> Bool {
  claim result == any at: RulingKey {
    (at.0 == key.0 and at.1 == key.1) and state.rulings.row(at)?.decision is some(:confirmed)
  }

  state.rulings.all().under(key).values().any(ruling => ruling.decision is :confirmed)
}

// ---- The team and its roles ----

fn partners_change_teams(before: State, after: State, user: Str) -> Bool {
  after.seats.all_changes(before.seats, ((matter, _), _, _) => {
    not before.matters.has(matter) or before.seats.get((matter, user)) is some(:partner)
  })
}

fn keeps_a_partner(before: State, after: State) -> Bool {
  after.matters.all_changes(before.matters, (matter, _, _) => after.has_partner(matter))
    and after.seats.all_changes(before.seats, (key, _, _) => after.has_partner(key.0))
}

// This doesn't stop the admin from disabling a matter's last partner, who may have left the firm.
fn leaves_enabled_partner(before: State, after: State, accounts: Members) -> Bool {
  after.seats.all_changes(before.seats, (key, was, _) => {
    was is not some(:partner) or after.has_enabled_partner(key.0, accounts)
  })
}

// The seats and the checks have rules of their own.
fn roles_allow_changes(before: State, after: State, user: Str) -> Bool {
  after.matters.all_changes(
    before.matters,
    (matter, was, _) => was is none or before.seats.get((matter, user)) is some(:partner),
  )
    and after.documents.all_changes(
      before.documents,
      (key, _, _) => before.seats.get((key.0, user)) is some(:partner),
    )
    and after.contracts.all_changes(
      before.contracts,
      (key, _, _) => before.seats.get((key.0, user)) is some(:partner | :senior),
    )
    and after.batches.all_changes(
      before.batches,
      (key, was, _) => before.seats.get((key.0, user)) is some(role)
        and (was is not none or role is :partner),
    )
    and after.reviews.all_changes(
      before.reviews,
      (key, _, _) => before.seats.get((key.0, user)) is some(:reviewer),
    )
}
