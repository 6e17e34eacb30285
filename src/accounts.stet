// Lawyers' accounts. Nobody signs up by themselves.
import server/http { Anyone, NoLimit, Request, Response, SignedIn }
import server/members
import server/verbs { Verbs }
import ./state { database }

// Ranks in the firm, above an ordinary lawyer's 0. A partner may open matters, and the admin also
// manages accounts. Neither rank lets anyone into a matter.
pub const partner_rank = 1
pub const admin_rank = 2

pub type FirmPartner = verbs.HasRole<Text, partner_rank>

pub fn add_routes(edit router: http.Router<Text>) {
  router.write("POST /logout", log_out)

  // These hash a password, so they get a longer time limit.
  router.with(members.slow, group => group.write("POST /login", log_in))
}

// server/members limits guessing itself.
fn log_in(_: Anyone<NoLimit>, request: Request) -> Response {
  members.log_in_by_name(request, database)
}

fn log_out(caller: SignedIn<Text>, request: Request) -> Response {
  members.log_out(request, caller, database)
}
