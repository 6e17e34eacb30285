// What a client is told when a step in the review is refused.
import error
import ./batch { Refusal }
import ./checklist { Question }
import ./reading { Reading }

pub fn to_error(refusal: Refusal) -> error.Error {
  match refusal {
    :not_open => error.conflict("that batch isn't open", code: "not_open")
    :not_in_review => error.conflict("that batch isn't in review", code: "not_in_review")
    :not_holder => error.conflict("you don't hold that batch", code: "not_holder")
    :returned_from_you =>
      error.conflict("it has to go to another reviewer", code: "returned_from_you")
    :checked_by_you => error.conflict("you checked that batch", code: "checked_by_you")
    :not_in_check => error.conflict("that batch isn't being checked", code: "not_in_check")
    :own_work => error.forbidden("you reviewed that batch", code: "own_work")
    :not_sampled => error.conflict("that contract isn't in the sample", code: "not_sampled")
    :already_checked => error.conflict("that contract has been checked", code: "already_checked")
    :not_returned => error.conflict("that batch was never returned", code: "not_returned")
    :can_be_claimed => error.conflict("a reviewer can still claim it", code: "can_be_claimed")
  }
}

pub fn check_reading(reading: Reading, checklist: [Question], amendments: Int) {
  error.check(reading.completes(checklist), "answer each question once", code: "incomplete")
  check_amendments(reading.amendments_read, amendments)
}

pub fn check_amendments(amendments_read: Int, amendments: Int) {
  if amendments_read != amendments {
    fail error.conflict("amendments_read has to be {amendments}", code: "wrong_amendments")
  }
}
