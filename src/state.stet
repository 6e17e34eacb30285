// The stored data, and the rules that every change to it has to pass. rules.stet spells them out.
part order, rules, valid

import json { Json }
import server/members { Members }
import server/saved_state { Tx }
import server/store
import ./batch { Batch }
import ./checklist { Checklist }
import ./contract { Contract, Work }
import ./names { Title }
import ./reading { Reading }
import ./round { Check, Round }
import ./ruling { Ruling }
import ./sampling { Record }

// One purchase of a company.
pub data Matter { name: Title, checklist: Checklist }

pub type Role = reviewer | senior | partner
pub Role is Json

pub data SeatIndexes { lawyer: store.Index<Text> }

pub SeatIndexes is store.Indexes<(Text, Text), Role> {
  fn add_keys(edit self, key: (Text, Text), _role: Role) { @lawyer.add(key.1) }
}

pub type DocumentText = Text where 1 <= it.size <= 4_000_000

// A contract or an amendment. `contract` is the reference of the contract that it is or amends.
pub data Document { contract: Text, title: Title, text: DocumentText }

pub data ContractIndexes { waiting_in: store.Index<Text> }

pub ContractIndexes is store.Indexes<(Text, Text), Contract> {
  fn add_keys(edit self, key: (Text, Text), contract: Contract) {
    if contract.place is :waiting { @waiting_in.add(key.0) }
  }
}

// A matter, a batch, a reviewer of that batch and a contract in it.
pub type WorkKey = (Text, Text, Text, Text)

// A matter, a contract, a question and the number of rulings that were made on it before.
pub type RulingKey = (Text, Text, Text, Int)

pub type State {
  pub matters: store.Table<Text, Matter> = store.Table(),
  // By matter and lawyer.
  pub seats: store.Table<(Text, Text), Role, store.InMemory, SeatIndexes> = store.Table(),
  // Both by matter and reference.
  pub documents: store.Table<(Text, Text), Document> = store.Table(),
  pub contracts: store.Table<(Text, Text), Contract, store.InMemory, ContractIndexes> =
    store.Table(),
  // By matter and id.
  pub batches: store.Table<(Text, Text), Batch> = store.Table(),
  // The reviewers' answers, and under the same keys, the answers of the seniors who checked them.
  pub reviews: store.Table<WorkKey, Reading> = store.Table(),
  pub checks: store.Table<WorkKey, Reading> = store.Table(),
  // By reviewer, across all matters.
  pub records: store.Table<Text, Record> = store.Table(),
  pub rulings: store.Table<RulingKey, Ruling> = store.Table(),
}

pub State is store.Tables

// For an id that's stored in another row.
pub fn State.matter(self, id: Str) -> Matter {
  @matters.get(id) else panic("matters are never removed")
}

pub fn State.contract(self, key: (Text, Text)) -> Contract {
  @contracts.get(key) else panic("contracts are never removed")
}

// For a batch that the reviewer has submitted.
pub fn State.review(self, key: WorkKey) -> Reading {
  @reviews.get(key) else panic("a submitted batch has all its answers")
}

// For a check that a batch lists.
pub fn State.check(self, key: WorkKey) -> Reading {
  @checks.get(key) else panic("a check is saved with its answers")
}

pub fn State.record_of(self, reviewer: Str) -> Record {
  // The rules and the routes both call this, so only this claim would notice a mistake in it.
  claim result
    == (@records.row(reviewer) else Record { level: :normal, streak: 0, accepted: 0, returned: 0 })

  @records.get(reviewer) else Record {}
}

pub fn State.has_partner(self, matter: Str) -> Bool {
  claim result == any key: (Text, Text) { key.0 == matter and @seats.row(key) is some(:partner) }

  @seats.all().under(matter).values().has(:partner)
}

// A lawyer whose account is disabled keeps their seats, but can't use them.
pub fn State.has_enabled_partner(self, matter: Str, accounts: Members) -> Bool {
  claim result == any key: (Text, Text) {
    key.0 == matter and @seats.row(key) is some(:partner) and accounts.get(key.1)?.disabled != true
  }

  @seats.all()
    .under(matter)
    .to_list()
    .any(((key, role)) => role is :partner and accounts.get(key.1)?.disabled != true)
}

// The ids of the matter's reviewers who can sign in.
pub fn State.enabled_reviewers(self, matter: Str, accounts: Members) -> List<Text> {
  claim every key: (Text, Text) {
    if key.0 == matter {
      result.has(key.1)
        == (@seats.row(key) is some(:reviewer) and accounts.get(key.1)?.disabled != true)
    }
  }

  seats = @seats.all().under(matter).to_list()
  enabled =
    seats.filter(((key, role)) => role is :reviewer and accounts.get(key.1)?.disabled != true)
  prove every key: (Text, Text) {
    if key.0 == matter
        and @seats.row(key) is some(:reviewer)
        and accounts.get(key.1)?.disabled != true {
      enabled.any(seat => seat.0 == key)
    }
  }

  prove every (key, _) in enabled {
    key.0 == matter and @seats.row(key) is some(:reviewer) and accounts.get(key.1)?.disabled != true
  }

  enabled.map(((key, _)) => key.1)
}

// Returns true if the reviewer's answers cover every amendment that the contract has now.
pub fn State.is_answered(self, key: WorkKey) -> Bool {
  claim result
    == (@reviews.row(key) is some(reading)
      and @contracts.row((key.0, key.3)) is some(contract)
      and reading.amendments_read == contract.amendments.size)

  @reviews.read(key, reading => reading.amendments_read)
    == @contract((key.0, key.3)).amendments.size
}

// The last ruling on this question, unless the contract has been amended since.
pub fn State.standing_ruling(
  self,
  key: (Text, Text),
  contract: Contract,
  question: Str,
) -> Ruling? {
  claim result
    == if @last_ruling(key, question) is some(latest)
        and latest.amendments == contract.amendments.size {
          some(latest)
        } else {
          none
        }

  count = @rulings.count_under((key.0, key.1, question))
  last = try @rulings.get((key.0, key.1, question, count - 1))
  if last.amendments == contract.amendments.size { last } else { none }
}

pub spec fn State.last_ruling(self, key: (Text, Text), question: Str) -> Ruling? {
  count = @rulings.count_in(:under((key.0, key.1, question)))
  @rulings.row((key.0, key.1, question, count - 1))
}

pub const database = saved_state.Database<State>.new()

pub State is saved_state.Stored {
  keeps_members = true

  // Each rule is tested on every change, and proved for every route. The log names the first that a
  // change breaks. rules.stet and state.tests have the same headings, in the same order.
  fn rules(before: State, after: State, edit tx: Tx) {
    // A new table won't compile until it's listed here.
    State {
      matters: _,
      seats: _,
      documents: _,
      contracts: _,
      batches: _,
      reviews: _,
      checks: _,
      records: _,
      rulings: _,
    } = after

    user = copy tx.user_id

    // ---- Checklists and documents ----

    kept_checklists =
      tx.keeps_rule("a matter's checklist never changes", keeps_checklists(before, after))
    proved require kept_checklists

    kept_documents = tx.keeps_rule("a filed document never changes", keeps_documents(before, after))
    proved require kept_documents

    kept_amendments =
      tx.keeps_rule("an amendment stays beside its contract", keeps_amendments(before, after))
    proved require kept_amendments

    // ---- Batches and their samples ----

    kept_batches = tx.keeps_rule(
      "a batch is made of waiting contracts, and keeps them",
      keeps_batches(before, after),
    )
    proved require kept_batches

    kept_claims = tx.keeps_rule(
      "a batch goes only to a reviewer who is new to it",
      are_claimants_new(before, after, user),
    )
    proved require kept_claims

    kept_samples =
      tx.keeps_rule("a plan, its sample and its checks never change", keeps_samples(before, after))
    proved require kept_samples

    kept_plans = tx.keeps_rule(
      "a round begins with all its answers, at its reviewer's level",
      are_rounds_planned(before, after, user),
    )
    proved require kept_plans

    // ---- Reviewers' records ----

    kept_tightening = tx.keeps_rule(
      "only tightened samples count toward ending tightened sampling",
      is_easing_earned(before, after),
    )
    proved require kept_tightening

    kept_records = tx.keeps_rule(
      "a record changes once for each verdict on its reviewer",
      records_follow_verdicts(before, after),
    )
    proved require kept_records

    // ---- Answers and their checks ----

    kept_answers = tx.keeps_rule(
      "answers change only while their author holds the batch",
      holders_change_answers(before, after, user),
    )
    proved require kept_answers

    kept_independence = tx.keeps_rule(
      "a check is made once, by a senior, of someone else's work",
      are_checks_independent(before, after, user),
    )
    proved require kept_independence

    kept_complete =
      tx.keeps_rule("saved answers cover the whole checklist", are_answers_complete(before, after))
    proved require kept_complete

    kept_errors = tx.keeps_rule(
      "a check is an error just when its saved answers differ",
      are_checks_saved(before, after, user),
    )
    proved require kept_errors

    // ---- Screening ----

    kept_last_resort = tx.keeps_rule(
      "a partner starts screening only if no reviewer could take the batch",
      is_screening_last_resort(before, after, user, tx.members),
    )
    proved require kept_last_resort

    // This one is proved at the end.
    is_screened_in_full = is_screening_complete(before, after)
    tx.guard_rule(
      "screening ends only when others have checked every contract",
      is_screened_in_full,
    )

    // ---- A contract's acceptance, and the work behind its findings ----

    kept_acceptance = tx.keeps_rule(
      "a contract is accepted only with its batch, and when read in full",
      is_acceptance_earned(before, after),
    )
    proved require kept_acceptance

    // This one is proved at the end.
    is_backed = are_contracts_backed(before, after)
    tx.guard_rule("a contract's review and check are ones that its batch records", is_backed)

    kept_new_work = tx.keeps_rule(
      "a contract notes each new check and accepted review",
      notes_new_work(before, after),
    )
    proved require kept_new_work

    kept_latest_work = tx.keeps_rule(
      "a contract keeps its check and review until later work replaces them",
      keeps_latest_work(before, after),
    )
    proved require kept_latest_work

    // ---- Rulings ----

    kept_rulings = tx.keeps_rule("a ruling never changes", keeps_rulings(before, after))
    proved require kept_rulings

    kept_current = tx.keeps_rule(
      "a partner rules in their own name, on an accepted contract as it is now",
      are_rulings_current(before, after, user),
    )
    proved require kept_current

    // ---- Withdrawals ----

    kept_withdrawn =
      tx.keeps_rule("a withdrawn contract never changes", keeps_withdrawn(before, after))
    proved require kept_withdrawn

    kept_withdrawals = tx.keeps_rule(
      "a partner withdraws a contract in their own name, while it's waiting",
      partners_withdraw_waiting(before, after, user),
    )
    proved require kept_withdrawals

    kept_confirmed = tx.keeps_rule(
      "a contract with a confirmed clause is never withdrawn",
      keeps_confirmed(before, after),
    )
    proved require kept_confirmed

    // ---- The team and its roles ----

    kept_teams = tx.keeps_rule(
      "only a matter's partners change its team",
      partners_change_teams(before, after, user),
    )
    proved require kept_teams

    kept_partner = tx.keeps_rule("a matter always has a partner", keeps_a_partner(before, after))
    proved require kept_partner

    kept_successor = tx.keeps_rule(
      "a partner who steps down leaves one who can sign in",
      leaves_enabled_partner(before, after, tx.members),
    )
    proved require kept_successor

    kept_roles = tx.keeps_rule(
      "only a matter's team changes it, each in their role",
      roles_allow_changes(before, after, user),
    )
    proved require kept_roles

    // ---- Valid data stays valid ----

    // These never run. Two of the rules above need facts about rows that the change didn't read, so
    // each is proved with the part of `is_valid` that has those facts.
    if not tx.skips_proof {
      proved require if before.matches_batches() { after.matches_batches() and is_backed }
      proved require if before.are_checkers_new() {
        after.are_checkers_new() and is_screened_in_full
      }

      proved require if before.is_valid() { after.is_in_order() }
      proved require if before.is_valid() { after.keeps_work_of(before) }
    }
  }
}
