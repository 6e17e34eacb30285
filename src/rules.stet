// The tests behind `State.rules`. Each compares the data before and after one change, which `user`
// made, and reads only the rows that it's about.
part of state

// Otherwise a reviewer and a senior could be answering different questions.
fn keeps_checklists(before: State, after: State) -> Bool {
  after.matters.all_changes(before.matters, (_, was, now) => {
    was is none or was?.checklist == now?.checklist
  })
}

fn partners_change_teams(before: State, after: State, user: Str) -> Bool {
  after.seats.all_changes(before.seats, ((matter, _), _, _) => {
    not before.matters.has(matter) or before.seats.get((matter, user)) is some(:partner)
  })
}

fn keeps_documents(before: State, after: State) -> Bool {
  after.documents.all_old_rows(before.documents, _ => false)
}

fn keeps_amendments(before: State, after: State) -> Bool {
  is_beside_contract = after.documents.all_changes(
    before.documents,
    ((matter, reference), _, now) => {
      now is some(document)
        and after.contracts.get((matter, document.contract)) is some(contract)
        and (document.contract == reference
          or (contract.amendments.has(reference) and not after.contracts.has((matter, reference))))
    },
  )

  is_beside_contract and after.contracts.all_changes(before.contracts, (_, was, now) => {
    earlier = was else return true
    now is some(later)
      and later.amendments.first_items(earlier.amendments.size) == earlier.amendments
  })
}

fn keeps_batches(before: State, after: State) -> Bool {
  after.batches.all_changes(before.batches, ((matter, id), was, now) => {
    batch = now else return false
    if was is some(earlier) { return batch.contracts == earlier.contracts }
    batch.contracts.all(reference => {
      before.contracts.get((matter, reference))?.place is some(:waiting)
        and after.contracts.get((matter, reference))?.place == some(:batched(id))
    })
  })
}

fn holders_change_answers(before: State, after: State, user: Str) -> Bool {
  after.reviews.all_changes(before.reviews, ((matter, id, reviewer, _), _, _) => {
    reviewer == user
      and before.batches.get((matter, id)) is some(batch)
      and batch.is_held_by(reviewer)
  })
}

fn keeps_samples(before: State, after: State) -> Bool {
  after.batches.all_changes(before.batches, (_, was, now) => {
    earlier = was else return true
    now is some(later) and keeps_rounds(earlier.rounds(), later.rounds())
  })
}

// Rounds and checks may only be added at the end.
fn keeps_rounds(earlier: [Round], later: [Round]) -> Bool {
  for at, was in earlier {
    now = later.get(at) else return false
    if (now.reviewer, now.plan, now.sample) != (was.reviewer, was.plan, was.sample) { return false }
    if now.checks.first_items(was.checks.size) != was.checks { return false }
  }

  true
}

fn are_checks_independent(before: State, after: State, user: Str) -> Bool {
  after.checks.all_changes(before.checks, ((matter, _, reviewer, _), was, _) => {
    was is none and reviewer != user and before.seats.get((matter, user)) is some(:senior)
  })
}

fn is_acceptance_earned(before: State, after: State) -> Bool {
  after.contracts.all_changes(before.contracts, ((matter, reference), _, now) => {
    contract = now else return true
    contract.place is not :accepted
      or (contract.review is some(work)
        and after.batches.read(
          (matter, work.batch),
          batch => batch.stage is :accepted(round) and round.reviewer == work.reviewer,
        ) == true
        and after.is_answered((matter, work.batch, work.reviewer, reference)))
  })
}
