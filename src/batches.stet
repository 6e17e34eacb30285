// The routes for making, finding and claiming batches.
import error
import format
import json { Json }
import server/http { Created, Reply, Request, Response, SignedIn }
import server/verbs { Verbs }
import ./access { Seat }
import ./batch { Batch, Refusal }
import ./paging { Page, PageSize }
import ./refusals
import ./sampling { BatchSize }
import ./state { State, database }

pub fn add_routes(edit router: http.Router<Text>) {
  router.write("POST /matters/:matter/batches", make)
  router.read("GET /matters/:matter/batches", list)
  router.read("GET /matters/:matter/batches/:id", show)
  router.write("POST /matters/:matter/batches/:id/claim", claim_batch)
  router.write("POST /matters/:matter/batches/:id/release", release)
}

type Status = open | in_review | in_check | accepted | in_screening | screened

fn status_of(batch: Batch) -> Status {
  match batch.stage {
    :open => :open
    :in_review(_) => :in_review
    :in_check(_) => :in_check
    :accepted(_) => :accepted
    :in_screening => :in_screening
    :screened => :screened
  }
}

pub data Summary is Json {
  id: Text,
  size: Int,
  status: Status,
  reviewer: Text?,
  returned_from: List<Text>,
}

pub fn summary_of(id: Str, batch: Batch) -> Summary {
  reviewer: Text? = match batch.stage {
    :open | :in_screening | :screened => none
    :in_review(holder) => holder
    :in_check(round) | :accepted(round) => round.reviewer
  }

  returned_from = batch.returned.map(round => round.reviewer)
  Summary { id, size: batch.contracts.size, status: status_of(batch), reviewer, returned_from }
}

// Other writers wait for a change, so one request batches no more contracts than this.
const max_batched_at_once = 5_000

data NewBatches is Json { size: BatchSize }
data Made is Json { batches: List<Summary>, still_waiting: Int }

fn make(caller: SignedIn<Text>, request: Request, matter: Str, new: NewBatches) -> Response {
  database.write(request, caller, (state, tx) => {
    seat = access.seat_for(state, matter, tx.user_id, :manage)
    waiting = state.contracts.all_with_key(it => it.waiting_in, seat.matter)
    keys = waiting.limit(max_batched_at_once / new.size * new.size).keys()
    if keys.is_empty() {
      fail error.conflict("no contract is waiting", code: "none_waiting")
    }

    var batches = List<Summary>()
    spec before = state
    for chunk in keys.chunks(new.size) {
      invariant only_adds_batches(before, state, seat.matter)

      id = tx.new_id()
      batch = Batch(chunk.map(key => key.1))
      add_batch(edit state, seat.matter, id, batch)
      batches.push(summary_of(id, batch))
    }

    still_waiting = state.contracts.count_by(it => it.waiting_in, seat.matter)
    Created(Made { batches, still_waiting }).respond()
  })
}

fn add_batch(edit state: State, matter: Str, id: Str, batch: Batch) {
  claim (old state).batches.row((matter, id)) is none and state.batches.row((matter, id)) == batch
  claim state.batches.differs_only_at(old state.batches, (matter, id))
  claim every key: (Text, Text) {
    if key.0 == matter and batch.contracts.has(key.1) {
      has_joined(old state, state, key, id)
    } else {
      state.contracts.row(key) == (old state).contracts.row(key)
    }
  }

  for done, reference in batch.contracts {
    invariant every key: (Text, Text) {
      if key.0 == matter and batch.contracts[..done].has(key.1) {
        has_joined(old state, state, key, id)
      } else {
        state.contracts.row(key) == (old state).contracts.row(key)
      }
    }

    var contract = state.contract((matter, reference))
    contract.join_batch(id)
    state.contracts.put((matter, reference), contract)
  }

  state.batches.insert((matter, id), batch)
}

// The contract was waiting, and nothing but its place has changed.
spec fn has_joined(before: State, after: State, key: (Text, Text), id: Str) -> Bool {
  before.contracts.row(key) is some(was)
    and after.contracts.row(key) is some(now)
    and was.place is :waiting
    and (now.place is :batched(joined) and joined == id)
    and (now.amendments == was.amendments and now.review == was.review and now.check == was.check)
}

// The batches that have changed are new and open, and the contracts that have are in those.
spec fn only_adds_batches(before: State, after: State, matter: Str) -> Bool {
  (every key: (Text, Text) {
    after.batches.row(key) == before.batches.row(key)
      or (key.0 == matter
        and before.batches.row(key) is none
        and after.batches.row(key) is some(batch)
        and (batch.stage is :open and batch.returned.is_empty())
        and every reference in batch.contracts {
          has_joined(before, after, (key.0, reference), key.1)
        })
  })
    and every key: (Text, Text) {
      after.contracts.row(key) == before.contracts.row(key)
        or (key.0 == matter
          and after.contracts.row(key)?.place is some(:batched(id))
          and has_joined(before, after, key, id))
    }
}

data Wanted is http.Query { status: Status?, from: Text = "", limit: PageSize = 50 }

fn list(caller: SignedIn<Text>, request: Request, matter: Str, wanted: Wanted) -> Page<Summary> {
  database.read(request, state => {
    seat = access.seat_for(state, matter, caller.id, :see_matter)
    rows = state.batches.all().under(seat.matter)
    page = rows.page<Summary>(wanted.from, wanted.limit, ((_, id), batch) => {
      if wanted.status is some(status) and status != status_of(batch) { return none }
      summary_of(id, batch)
    })

    Page { items: page.items, next: page.next }
  })
}

// `is_answered` is about the caller's own answers, and is only sent to the batch's reviewer.
data Entry is Json { reference: Text, title: Text, amendments: List<Text>, is_answered: Bool? }
pub data Detail is Json { summary: format.Flat<Summary>, contracts: List<Entry> }

pub fn detail_for(state: State, viewer: Str, matter: Str, id: Str) -> Detail {
  seat = access.seat_for(state, matter, viewer, :see_matter)
  batch = error.found(state.batches.get(seat.key(id)))
  contracts = batch.contracts.map(reference => {
    contract = state.contract(seat.key(reference))
    is_answered = if batch.is_held_by(seat.lawyer) {
      some(state.is_answered(seat.work_key(id, seat.lawyer, reference)))
    } else {
      none
    }

    Entry { reference, title: contract.title, amendments: contract.amendments, is_answered }
  })

  Detail { summary: format.Flat(summary_of(id, batch)), contracts }
}

fn show(caller: SignedIn<Text>, request: Request, matter: Str, id: Str) -> Detail {
  database.read(request, state => detail_for(state, caller.id, matter, id))
}

fn claim_batch(caller: SignedIn<Text>, request: Request, matter: Str, id: Str) -> Response {
  database.write(request, caller, (state, tx) => {
    seat = access.seat_for(state, matter, tx.user_id, :review)
    var batch = error.found(state.batches.get(seat.key(id)))
    batch.claim_for(seat.lawyer) catch e { fail refusals.to_error(e) }
    state.batches.put(seat.key(id), batch)
    http.json_of(200, summary_of(id, batch))
  })
}

fn release(caller: SignedIn<Text>, request: Request, matter: Str, id: Str) -> Response {
  database.write(request, caller, (state, tx) => {
    seat = access.seat_for(state, matter, tx.user_id, :see_matter)
    var batch = error.found(state.batches.get(seat.key(id)))
    seat.permit_release(batch)
    batch.release() catch e { fail refusals.to_error(e) }
    state.batches.put(seat.key(id), batch)
    http.json_of(200, summary_of(id, batch))
  })
}
