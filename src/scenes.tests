// Steps that the tests of the routes share. They run the real server on a simulated network, disk
// and clock.
import json { Json }
import server/scenarios { Reply, TestClient, anonymous, as_user }
import ./main
import ./reading { Answer, Reading }
import ./ruling { Ruling }

pub fn with_server(scene: fn()) {
  scenarios.run(main.main, settings: ["ADMIN_NAME=admin", "ADMIN_PASSWORD=admin password"], scene)
}

pub fn log_in(name: Str) -> TestClient {
  login = json.object().put("name", name).put("password", "{name} password").finish()
  as_user(name).with_login(anonymous().post("/login", login))
}

pub data Lawyer { id: Text, client: TestClient }

// Has the admin add an account, and logs in to it.
pub fn hire(admin: TestClient, name: Str, is_partner: Bool = false) -> Lawyer {
  account = json.object().put("name", name).put("password", "{name} password")
  added = admin.post("/lawyers", account.put("is_partner", is_partner).finish())
  Lawyer { id: added.text_at("id"), client: log_in(name) }
}

// The body that opens a matter with two questions.
pub fn new_matter(name: Str) -> Text {
  checklist =
    `[{"id":"control","text":"Change of control?"},{"id":"exclusive","text":"Exclusive?"}]`
  "\{\"name\":\"{name}\",\"checklist\":{checklist}}"
}

// A matter with a partner, a senior and two reviewers.
pub data Deal { path: Text, pat: Lawyer, sam: Lawyer, rae: Lawyer, rob: Lawyer }

// The lawyers' names begin with `prefix`, so that one server can have several teams.
pub fn open_deal(prefix: Str = "") -> Deal {
  admin = log_in("admin")
  pat = hire(admin, "{prefix}pat", is_partner: true)
  team = Deal {
    path: "",
    pat,
    sam: hire(admin, "{prefix}sam"),
    rae: hire(admin, "{prefix}rae"),
    rob: hire(admin, "{prefix}rob"),
  }

  team.open_matter(new_matter("{prefix} Acme"))
}

// Has Pat open a matter, and give the same lawyers the same roles in it.
pub fn Deal.open_matter(self, body: Str) -> Deal {
  deal = Deal { ..self, path: "/matters/{@pat.client.post("/matters", body).text_at("id")}" }
  deal.seat(@sam, "senior")
  deal.seat(@rae, "reviewer")
  deal.seat(@rob, "reviewer")
  deal
}

pub fn Deal.seat(self, lawyer: Lawyer, role: Str) {
  body = json.object().put("role", role).finish()
  expect @pat.client.put("{@path}/team/{lawyer.id}", body).status() == 200
}

pub fn Deal.add_senior(self, name: Str) -> Lawyer {
  senior = hire(log_in("admin"), name)
  @seat(senior, "senior")
  senior
}

pub fn expect_conflict(reply: Reply, code: Str) {
  expect reply.status() == 409 and reply.text_at("error") == code
}

pub fn Deal.file(self, reference: Str, amends: Str? = none) -> Reply {
  var body = json.object().put("reference", reference).put("title", "The {reference} agreement")
  if amends is some(amended) { body = body.put("amends", amended) }
  @pat.client.post("{@path}/documents", body.put("text", "The text of {reference}.").finish())
}

pub fn Deal.withdraw(
  self,
  reference: Str,
  reason: Str = "Filed by mistake",
  amendments: Int? = none,
) -> Reply {
  var body = json.object().put("reason", reason)
  if amendments is some(count) { body = body.put("amendments_read", count) }
  @pat.client.post("{@path}/contracts/{reference}/withdraw", body.finish())
}

// Reads every page of one of the matter's lists, as its partner. `list` is a path with a query, and
// the callers give it a small `limit` so that there are several pages.
pub fn Deal.read_all<T: Owned>(self, list: Str, read_item: fn(json.Node) -> T) -> List<T> {
  var items = List<T>(), from = ""
  loop {
    page = json.parse(@pat.client.get("{@path}/{list}&from={from}").body)
    for item in page.at("items").items() { items.push(read_item(item)) }
    from = page.at("next").opt_text() else return items
  }
}

// The references in the list of contracts.
pub fn Deal.contracts(self) -> List<Text> {
  @read_all("contracts?limit=2", item => item.at("reference").text())
}

// Batches all the waiting contracts together, and returns the batch's path.
pub fn Deal.batch_waiting(self) -> Text {
  made = @pat.client.post("{@path}/batches", `{"size":500}`)
  "{@path}/batches/{made.text_at("batches.0.id")}"
}

// Files contracts named c0, c1 and so on, and batches them.
pub fn Deal.new_batch(self, size: Int, prefix: Str = "c") -> Text {
  for n in 0..size { expect @file("{prefix}{n}").status() == 201 }
  @batch_waiting()
}

// Answers to the checklist. `found` is whether there's a change of control clause, and `note` is
// where it is. `remark` is added to both questions' notes.
pub fn answers(
  found: Bool = false,
  amendments: Int = 0,
  remark: Str = "",
  note: Str = "Clause 14",
) -> Text {
  control = Answer { question: "control", found, note: if found { note + remark } else { remark } }
  exclusive = Answer { question: "exclusive", found: false, note: remark }
  json.encode(Reading { amendments_read: amendments, answers: [control, exclusive] })
}

// Claims a batch, answers it and submits it. `answers_for` is given each contract's reference and
// how many amendments it has.
pub fn Lawyer.review_with(self, batch: Str, answers_for: fn(Str, Int) -> Text) {
  expect @client.post("{batch}/claim", "").status() == 200
  shown = @client.get(batch)
  for at in 0..shown.int_at("size") {
    reference = shown.text_at("contracts.{at}.reference")
    body = answers_for(reference, shown.int_at("contracts.{at}.amendments.size"))
    expect @client.put("{batch}/answers/{reference}", body).status() == 204
  }

  submitted = @client.post("{batch}/submit", "")
  expect submitted.status() == 200 and submitted.text_at("status") == "in_check"
}

// Reviews a batch, finding a clause in the contracts that are listed in `found`.
pub fn Lawyer.review(
  self,
  batch: Str,
  found: [Str] = [],
  remark: Str = "",
  note: Str = "Clause 14",
) {
  @review_with(batch, (reference, amendments) => {
    answers(found.has(reference), amendments, remark, note)
  })
}

// The sample of the batch's latest round.
pub fn Deal.sample(self, batch: Str) -> List<Text> {
  reply = @pat.client.get("{batch}/rounds")
  path = "rounds.{reply.int_at("rounds.size") - 1}.sample"
  List.filled_by(reply.int_at("{path}.size"), at => reply.text_at("{path}.{at}.reference"))
}

pub fn Lawyer.check(
  self,
  batch: Str,
  reference: Str,
  found: Bool = false,
  amendments: Int = 0,
  remark: Str = "",
) -> Reply {
  @client.post("{batch}/checks/{reference}", answers(found, amendments, remark))
}

// Has the senior find nothing in the whole sample.
pub fn Deal.pass(self, batch: Str) {
  for reference in @sample(batch) { expect @sam.check(batch, reference).status() == 201 }
  expect @pat.client.get(batch).text_at("status") == "accepted"
}

// Rob leaves the team. Rae finds "Clause 9" in each of four contracts, and Sam finds nothing in the
// first that he checks. Returns the batch's path and its contracts, with that one first.
pub fn Deal.return_four(self) -> (Text, List<Text>) {
  expect @pat.client.delete("{@path}/team/{@rob.id}").status() == 204
  (batch, all) = (@new_batch(4), List.filled_by(4, n => "c{n}"))
  @rae.review(batch, found: all.map(reference => reference[..]), note: "Clause 9")
  first = @sample(batch)[0]
  expect @sam.check(batch, first).text_at("verdict") == "returned"
  (batch, all.sorted_by(reference => reference != first))
}

// Rob leaves the team. Rae finds nothing in the lease, and Sam finds a clause.
pub fn Deal.return_lease(self) -> Text {
  expect @pat.client.delete("{@path}/team/{@rob.id}").status() == 204
  expect @file("lease").status() == 201
  batch = @batch_waiting()
  @rae.review(batch)
  expect @sam.check(batch, "lease", found: true).text_at("verdict") == "returned"
  batch
}

pub fn Deal.screen(self, batch: Str) -> Reply { @pat.client.post("{batch}/screen", "") }

pub data Screened is Json {
  reference: Text,
  amendments: List<Text>,
  senior: Text?,
  is_error: Bool?,
}

// The `screening` of the batch's latest round.
pub fn Deal.screening(self, batch: Str) -> List<Screened> {
  reply = @pat.client.get("{batch}/rounds")
  json.decode<List<Screened>>(reply.json_at("rounds.{reply.int_at("rounds.size") - 1}.screening"))
}

pub fn Deal.rule(
  self,
  reference: Str,
  decision: Str,
  reason: Str = "I've read it",
  question: Str = "control",
  amendments: Int? = none,
) -> Reply {
  var body = json.object().put("decision", decision).put("reason", reason)
  if amendments is some(count) { body = body.put("amendments_read", count) }
  @pat.client.post("{@path}/rulings/{reference}/{question}", body.finish())
}

// A finding as a client reads it, with its contract's reference.
pub data Shown {
  reference: Text,
  question: Text,
  by: Text,
  note: Text,
  other_notes: List<Text>,
  is_outdated: Bool,
  is_disputed: Bool,
  ruling: Ruling?,
}

data WithRuling is Json { ruling: Ruling? }

pub fn Deal.shown_findings(self, query: Str = "") -> List<Shown> {
  by_contract = @read_all("findings?limit=4&{query}", item => {
    item.at("findings").items().map(finding => Shown {
      reference: item.at("reference").text(),
      question: finding.at("question").text(),
      by: finding.at("by").text(),
      note: finding.at("note").text(),
      other_notes: finding.at("other_notes").decode<List<Text>>(),
      is_outdated: finding.at("is_outdated").bool(),
      is_disputed: finding.at("is_disputed").bool(),
      ruling: finding.decode<WithRuling>().ruling,
    })
  })

  by_contract.flat_map(findings => findings)
}

// Each finding, as in "c0: Clause 14 by senior, disputed".
pub fn Deal.findings(self, query: Str = "") -> List<Text> {
  @shown_findings(query).map(finding => {
    var line = "{finding.reference}: {finding.note} by {finding.by}"
    if finding.is_disputed { line += ", disputed" }
    if finding.is_outdated { line += ", outdated" }
    if finding.ruling is some(ruling) { line += ", {ruling.decision.name}" }
    line
  })
}

// Each pair is a path in the matter's coverage, and the number that should be there.
pub fn Deal.expect_counts(self, counts: [(Str, Int)]) {
  coverage = @pat.client.get("{@path}/coverage")
  for (path, count) in counts { expect (path, coverage.int_at(path)) == (path, count) }
}
