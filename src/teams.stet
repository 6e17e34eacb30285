// The routes for a matter's team.
import error
import json { Json }
import server/http { Request, Response, SignedIn }
import server/members { Members }
import server/saved_state { Tx }
import server/verbs { Verbs }
import ./access { Seat }
import ./paging { Page, Wanted }
import ./sampling { Record }
import ./state { Role, State, database }

pub fn add_routes(edit router: http.Router<Text>) {
  router.read("GET /matters/:matter/team", list)
  router.write("PUT /matters/:matter/team/:lawyer", set_role)
  router.write("DELETE /matters/:matter/team/:lawyer", remove)
  router.read("GET /matters/:matter/team/:lawyer/record", show_record)
}

data SeatView is Json { id: Text, name: Text, role: Role }

fn list(caller: SignedIn<Text>, request: Request, matter: Str, wanted: Wanted) -> Page<SeatView> {
  page = database.read(request, state => {
    seat = access.seat_for(state, matter, caller.id, :see_matter)
    state.seats.all()
      .under(seat.matter)
      .page(wanted.from, wanted.limit, ((_, id), role) => some((copy id, role)))
  })

  accounts = database.members()
  items = page.items.map(((id, role)) => {
    account = accounts.get(id) else panic("accounts are never removed")
    SeatView { id, name: account.name, role }
  })

  Page { items, next: page.next }
}

data NewRole is Json { role: Role }

fn set_role(
  caller: SignedIn<Text>,
  request: Request,
  matter: Str,
  lawyer: Str,
  new: NewRole,
) -> Response {
  database.write(request, caller, (state, tx) => {
    seat = access.seat_for(state, matter, tx.user_id, :manage)
    name = error.found(tx.members.get(lawyer)).name
    if state.seats.get(seat.key(lawyer)) is some(role) and role != new.role {
      end_role(edit tx, lawyer)
    }

    state.seats.put(seat.key(lawyer), new.role)
    check_has_partner(state, seat, tx.members)
    http.json_of(200, SeatView { id: lawyer, name, role: new.role })
  })
}

fn remove(caller: SignedIn<Text>, request: Request, matter: Str, lawyer: Str) -> Response {
  database.write(request, caller, (state, tx) => {
    seat = access.seat_for(state, matter, tx.user_id, :manage)
    if not state.seats.has(seat.key(lawyer)) { fail error.not_found() }
    state.seats.remove(seat.key(lawyer))
    check_has_partner(state, seat, tx.members)
    end_role(edit tx, lawyer)
    http.empty(204)
  })
}

// Taking a role away has to work when memory is full, and to cover repeats of earlier requests.
fn end_role(edit tx: Tx, lawyer: Str) {
  tx.allow_when_full()
  tx.withhold_stored_responses(lawyer)
}

fn check_has_partner(state: State, seat: Seat, accounts: Members) {
  if not state.has_enabled_partner(seat.matter, accounts) {
    fail error.conflict("a matter needs a partner who can sign in", code: "last_partner")
  }
}

fn show_record(caller: SignedIn<Text>, request: Request, matter: Str, lawyer: Str) -> Record {
  database.read(request, state => {
    seat = access.seat_for(
      state,
      matter,
      caller.id,
      if lawyer == caller.id { :see_matter } else { :see_checks },
    )
    if not state.seats.has(seat.key(lawyer)) { fail error.not_found() }
    state.record_of(lawyer)
  })
}
