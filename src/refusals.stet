// What a client is told when a step in a batch is refused.
import error
import ./batch { Refusal }
import ./reading { Reading }
import ./state { Question }

pub fn to_error(refusal: Refusal) -> error.Error {
  match refusal {
    :not_open => error.conflict("that batch isn't open", code: "not_open")
    :not_in_review => error.conflict("that batch isn't in review", code: "not_in_review")
    :not_holder => error.conflict("you don't hold that batch", code: "not_holder")
  }
}

pub fn check_reading(reading: Reading, checklist: [Question], amendments: Int) {
  error.check(reading.completes(checklist), "answer each question once", code: "incomplete")
  if reading.amendments_read != amendments {
    fail error.conflict("amendments_read has to be {amendments}", code: "wrong_amendments")
  }
}
