// Who may do what in a matter. Handlers take their keys from a Seat, and don't test roles
// themselves.
import error
import ./batch { Batch }
import ./round { Round }
import ./state { Role, State, WorkKey }

pub type Action = see_matter | manage | review | spot_check | see_checks | see_findings

// Seniors don't see findings, since those would show them a reviewer's answers.
table may(role: Role, action: Action) -> Bool {
  _         | :see_matter                             => true
  :reviewer | :review                                 => true
  :senior   | :spot_check or :see_checks              => true
  :partner  | :manage or :see_checks or :see_findings => true
  _         | _                                       => false
}

// A lawyer's current place on a matter's team.
pub check Seat { pub readonly matter: Text, pub readonly lawyer: Text, role: Role }

// To anyone outside its team, a matter doesn't exist: even its name can move a market.
pub fn seat_for(state: State, matter: Str, lawyer: Str, action: Action) -> Seat {
  claim succeeds == (state.seats.row((matter, lawyer)) is some(held) and may(held, action))
  claim if succeeds { result.matter == matter and result.lawyer == lawyer }

  seat = Seat { matter, lawyer, role: error.found(state.seats.get((matter, lawyer))) }
  if not seat.may(action) {
    fail error.forbidden("your role can't do that", code: "wrong_role")
  }

  seat
}

pub fn Seat.may(self, action: Action) -> Bool { may(@role, action) }

// The key of one of the matter's rows.
pub fn Seat.key(self, id: Str) -> (Text, Text) { (@matter, id) }

pub fn Seat.work_key(self, batch: Str, reviewer: Str, contract: Str) -> WorkKey {
  (@matter, batch, reviewer, contract)
}

// A partner may release anyone's batch, as when its reviewer has left.
pub fn Seat.permit_release(self, batch: Batch) {
  if not @may(:manage) and not batch.is_held_by(@lawyer) {
    fail error.forbidden("only its reviewer or a partner can release it", code: "not_yours")
  }
}

// A reviewer sees only their own round, so the next one can't copy from an earlier check.
pub fn Seat.visible_rounds(self, batch: Batch) -> List<Round> {
  batch.rounds().filter(round => @may(:see_checks) or round.reviewer == @lawyer)
}
