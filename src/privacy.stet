// Proves that no reply gives away answers that its caller may not see. Nothing calls this code.
import error
import ./batches { Detail }
import ./checks { Comparisons, Rounds }
import ./coverage { Coverage }
import ./findings { ContractFindings }
import ./paging { Page }
import ./reading { Answer, Reading }
import ./reviews
import ./state { State, WorkKey }

// Every GET route that reads saved answers, with its parameters. Add a case for each new one.
pub type Get =
  | batch(id: Text)
  | rounds(id: Text)
  | comparisons(id: Text, reference: Text)
  | own_answers(id: Text, reference: Text)
  | findings(findings.Wanted)
  | coverage

type Outcome =
  | batch(Detail)
  | rounds(Rounds)
  | comparisons(Comparisons)
  | own_answers(Reading)
  | findings(Page<ContractFindings>)
  | coverage(Coverage)
  | refused(error.Error)

fn reply_to(state: State, viewer: Str, matter: Str, get: Get) -> Outcome {
  match get {
    :batch(id) => :batch(batches.detail_for(state, viewer, matter, id))
    :rounds(id) => :rounds(checks.rounds_for(state, viewer, matter, id))
    :comparisons(id, reference) =>
      :comparisons(checks.comparisons_for(state, viewer, matter, id, reference))
    :own_answers(id, reference) =>
      :own_answers(reviews.own_answers_for(state, viewer, matter, id, reference))
    :findings(wanted) => :findings(findings.page_for(state, viewer, matter, wanted))
    :coverage => :coverage(coverage.coverage_for(state, viewer, matter))
  }
}

fn outcome_of(state: State, viewer: Str, matter: Str, get: Get) -> Outcome {
  reply_to(state, viewer, matter, get) catch refusal { :refused(refusal) }
}

// What a reviewer answered makes no difference to what anyone else is told, except for the matter's
// partners, and its seniors once those answers have been checked.
pub fn a_review_is_hidden(
  edit state: State,
  viewer: Str,
  get: Get,
  key: WorkKey,
  other: List<Answer>,
) -> ProofOnly<Bool> fails nothing {
  claim result

  (matter, id, reviewer, reference) = key
  is_checked = state.batches.get((matter, id))?.has_check(reviewer, reference) == true
  role = state.seats.get((matter, viewer))
  if viewer == reviewer or role is some(:partner) or (role is some(:senior) and is_checked) {
    return proof_only(true)
  }

  review = state.reviews.get(key) else return proof_only(true)
  before = outcome_of(state, viewer, matter, get)
  state.reviews.put(key, Reading { ..review, answers: other })
  after = outcome_of(state, viewer, matter, get)

  // One search over all the routes takes too long.
  prove if get is :batch(_) { identical(before, after) }
  prove if get is :rounds(_) { identical(before, after) }
  prove if get is :comparisons(_, _) { identical(before, after) }
  prove if get is :own_answers(_, _) { identical(before, after) }
  prove if get is :findings(_) { identical(before, after) }
  prove if get is :coverage { identical(before, after) }
  prove identical(before, after) by { cases get }
  proof_only(identical(before, after))
}

// What a senior answered makes no difference to what any reviewer is told, except for the one whose
// work it checked.
pub fn a_check_is_hidden(
  edit state: State,
  viewer: Str,
  get: Get,
  key: WorkKey,
  other: Reading,
) -> ProofOnly<Bool> fails nothing {
  claim result

  (matter, _, reviewer, _) = key
  if viewer == reviewer or state.seats.get((matter, viewer)) is some(:senior | :partner) {
    return proof_only(true)
  }

  before = outcome_of(state, viewer, matter, get)
  state.checks.put(key, other)
  after = outcome_of(state, viewer, matter, get)
  prove identical(before, after) by { cases get }
  proof_only(identical(before, after))
}

// The next reviewer isn't told which contracts were sampled before, or which of them were wrong.
pub fn other_rounds_are_hidden(state: State, viewer: Str, matter: Str, id: Str) -> Rounds {
  claim if succeeds and state.seats.row((matter, viewer)) is not some(:senior | :partner) {
    every shown in result.rounds { shown.reviewer == viewer }
  }

  checks.rounds_for(state, viewer, matter, id)
}
