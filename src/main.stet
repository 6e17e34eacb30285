// Contract review by sampling. Reviewers answer a checklist for batches of contracts, and a
// senior's check of a random sample accepts or returns each batch. NOTES.md has the rules that must
// hold.
import cores
import settings
import system
import server/auth
import server/config
import server/http
import server/members
import server/saved_state
import ./accounts
import ./batches
import ./checks
import ./coverage
import ./documents
import ./findings
import ./matters
import ./privacy
import ./reviews
import ./round
import ./rulings
import ./screening
import ./state { database }
import ./teams
import ./withdrawals

// A sample is only drawn as a batch is submitted, and once each time. Its seed is random bytes that
// were asked for just then, so nobody can work it out beforehand.
claim before round.Round.draw(_, _, _, seed) inside reviews.submit_batch {
  not round.Round.draw called and last Random.bytes(8) returned bytes and seed == bytes.load_le64(0)
}

fn add_routes(edit router: http.Router<Text>) {
  accounts.add_routes(edit router)
  matters.add_routes(edit router)
  teams.add_routes(edit router)
  documents.add_routes(edit router)
  withdrawals.add_routes(edit router)
  batches.add_routes(edit router)
  reviews.add_routes(edit router)
  checks.add_routes(edit router)
  screening.add_routes(edit router)
  findings.add_routes(edit router)
  coverage.add_routes(edit router)
  rulings.add_routes(edit router)
  router.health("/healthz", () => true)
}

fn sign_in(request: http.SignInRequest) -> auth.SignIn<Text> {
  members.identify_caller(request, database.members())
}

pub fn main() {
  system.private_file_modes()  // so that this machine's other users can't read what it saves
  host = settings.host("HOST") else "127.0.0.1"
  port = settings.port("PORT") else 8080
  http_config = http.Config { max_body: 2_000_000, staff_role: accounts.admin_rank }

  // Check the settings first, since opening the data may upgrade it, and that can't be undone.
  http_config.validate(host)
  with saved_state.Store = database.open() {
    accounts.add_admin()
    cores.each(config.core_count(port), _ => {
      http.serve(
        host,
        port,
        http_config,
        sign_in,
        http.coded_errors,
        add_routes,
        store: database.upkeep(),
      )
    })
  }
}
