// What a client is told when a batch refuses a step.
import error
import ./batch { Refusal }

pub fn to_error(refusal: Refusal) -> error.Error {
  match refusal {
    :not_open => error.conflict("that batch isn't open", code: "not_open")
    :not_in_review => error.conflict("that batch isn't in review", code: "not_in_review")
  }
}
