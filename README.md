# Contract review by sampling

Before a company is bought, a law firm has to read thousands of its contracts for troublesome
clauses. This HTTP service shares that work out, and has senior lawyers check a random sample of it.
The partners in charge then see which clauses were found, and how much was independently checked.

## How a review works

A **matter** is one purchase. It has a **checklist**, whose questions each ask about one kind of
clause, and a team, on which each lawyer is a **partner**, a **senior** or a **reviewer**.

1. A partner files the contracts and their amendments, and has the contracts cut into **batches**.
   A contract and its amendments always travel together.
2. A reviewer claims a batch, answers the checklist for each contract, and submits it.
3. That begins a **round**, which is the check of one reviewer's work on one batch. The service
   fixes the round's **plan**, which says how many contracts to sample and how many errors to allow,
   and draws the sample. The plan depends on the reviewer's **level**, which their record has
   earned.
4. A senior answers the checklist for each sampled contract, without seeing the reviewer's answers.
   A contract on which they differ counts as one **error**, however many questions they differ on.
5. One error beyond the allowed count **returns** the batch, which goes to another reviewer for a
   new round. If there's no other, a partner can have seniors **screen** all of it. A batch whose
   whole sample is checked within the count is **accepted**.
6. Partners read the **findings**, which are the clauses that were found, and record a **ruling** on
   any that needs one. **Coverage** tells them how much has been accepted and checked.

There are two kinds of partner. A **partner of the firm** has `is_partner` on their account, and may
open matters and list the firm's lawyers. A **matter's partner** has that role on one team, and runs
that matter. Whoever opens a matter is its first partner, and can give any lawyer any role. Below,
"partner" by itself means a matter's. An **admin** manages the accounts, and is also a partner of
the firm.

## Running it

Build the server and start it. It keeps running, so leave this terminal open.

    stet build
    ADMIN_NAME=admin ADMIN_PASSWORD='a long password' tmp/main

It listens on 127.0.0.1:8080 and saves to data/, unless you set HOST, PORT or DATA. Once it prints
`ready 8080`, run this in a second terminal, to take one contract from filing to a finding. It needs
curl 7.82 or later, and a server that has no data yet.

```sh
call() { curl -s "127.0.0.1:8080$3" -X "$2" -H "Authorization: Bearer $1" ${4:+--json} ${4:+"$4"}; echo; }
field() { grep -o "\"$1\":\"[^\"]*" | head -n 1 | cut -d '"' -f 4; }
log_in() { curl -s 127.0.0.1:8080/login -d "name=$1&password=a+long+password" | field token; }
hire() { call "$admin" POST /lawyers "{\"name\":\"$1\",\"password\":\"a long password\",\"is_partner\":$2}" | field id; }

# The admin adds three lawyers, of whom Pat is a partner of the firm.
admin=$(log_in admin)
pat_id=$(hire pat true); rae_id=$(hire rae false); sam_id=$(hire sam false)
pat=$(log_in pat); rae=$(log_in rae); sam=$(log_in sam)

# Pat opens a matter, picks its team, and files and batches a lease with its amendment.
acme='{"name":"Acme","checklist":[{"id":"control","text":"Change of control?"}]}'
matter=/matters/$(call "$pat" POST /matters "$acme" | field id)
call "$pat" PUT "$matter/team/$rae_id" '{"role":"reviewer"}'
call "$pat" PUT "$matter/team/$sam_id" '{"role":"senior"}'
call "$pat" POST "$matter/documents" '{"reference":"lease","title":"Lease","text":"..."}'
call "$pat" POST "$matter/documents" '{"reference":"rider","title":"Rider","text":"...","amends":"lease"}'
batch=$matter/batches/$(call "$pat" POST "$matter/batches" '{"size":50}' | field id)

# Rae reviews the batch, and finds the clause.
answers='{"amendments_read":1,"answers":[{"question":"control","found":true,"note":"Clause 14"}]}'
call "$rae" POST "$batch/claim"
call "$rae" PUT "$batch/answers/lease" "$answers"
call "$rae" POST "$batch/submit"

# Sam looks up the sample, and gives the same answers. Pat then reads the results.
call "$sam" GET "$batch/rounds"
call "$sam" POST "$batch/checks/lease" "$answers"
call "$pat" GET "$matter/findings"
call "$pat" GET "$matter/coverage"
```

Each call prints its reply. The last three say that the batch is accepted, what was found, and that
the matter's one contract was independently checked:

```json
{"is_error":false,"verdict":"accepted"}
{"items":[{"reference":"lease","title":"Lease","findings":[{"question":"control","note":"Clause 14","by":"senior","is_outdated":false,"is_disputed":false,"other_notes":[]}]}],"next":null}
{"contracts":{"total":1,"waiting":0,"in_batches":0,"accepted":1,"independently_checked":1,"percent_checked":100,"withdrawn":0},"batches":{"open":0,"in_review":0,"in_check":0,"accepted":1,"in_screening":0,"screened":0,"returns":0,"checks":1,"errors":0},"rulings_needed":0}
```

## Sampling

A round's plan comes from the size of the batch, and from its reviewer's level at the moment that
they submit it. The level is reduced, normal or tightened.

| Contracts in the batch | Reduced sample | Normal | Tightened | Errors allowed |
|-|-|-|-|-|
| 1 to 15 | 2 | 3 | 5 | 0 |
| 16 to 25 | 3 | 5 | 8 | 0 |
| 26 to 90 | 8 | 13 | 20 | 1 |
| 91 to 150 | 13 | 20 | 32 | 2 |
| 151 to 280 | 20 | 32 | 50 | 3 |
| 281 to 500 | 32 | 50 | 80 | 5 |

A batch that's smaller than its sample is checked in full. A reviewer starts at normal. Two returns
within five batches tighten their sampling, until five in a row are accepted. Ten in a row reduce
it, until the next return. While a reviewer is at tightened, an accepted batch whose plan wasn't
tightened adds to their `accepted`, but leaves `streak` and `level` as they are.

## Screening

A returned batch stays open until another reviewer claims it. If none can, a partner can add one to
the team, or have the batch screened, which can't be undone. That request gets 409 `not_open` unless
the batch is open, then `not_returned` if it never was returned, and then `can_be_claimed` if a
reviewer on the team who isn't disabled could claim it.

Seniors then check the last round's answers for each contract that wasn't checked in that round, as
they would a sample. That round's `screening` lists all the contracts, with the amendments to read
and any check. These checks count in the findings, but not in the round's `errors`, coverage's
`checks` and `errors`, or anyone's record, and the verdict stays `returned`.

Once every contract is checked, the batch is `screened`. It isn't counted as an accepted batch, but
its contracts count as accepted and independently checked. One with an amendment that those answers
didn't cover waits for another batch instead.

## Findings

The answers that count for a contract are each senior's check of it, the reviewer's answers that
were so checked, even in a returned round, and its accepted answers. Of those, only the ones that
cover the most amendments count, since an amendment can remove a clause. For each question, the
findings list:
- the answer of the latest senior who found the clause;
- the accepted reviewer's, if they found it and no senior checked those answers;
- if there's neither, that of the latest reviewer who found it;
- if none of them found it, but any ruling on it was ever `confirmed`, one entry by `partner`.

So a confirmed clause stays listed for good, even if it's dismissed later. **A clause that nobody
confirmed can still go.** If the answers that cover a new amendment miss it, it leaves the findings
without notice, even when no senior checked them. And what a reviewer found in a returned round is
never listed unless a senior checked those answers.

Seniors' entries come first, then reviewers', and then partners'. A finding has `question`, `note`,
`by` (`senior`, `reviewer` or `partner`) and two flags. `is_disputed` says that a senior's check
that counts didn't find the clause, and `is_outdated` that the contract has been amended since.

A partner's entry has the latest confirmation's reason as its `note`. It's always disputed, and is
outdated if the contract has been amended since that confirmation. It's like any other finding for
rulings, filters, `rulings_needed` and `has_findings`. Confirmations that an earlier version saved
count too, but a contract that's already withdrawn stays out.

A finding also has `other_notes`, which may be empty. It has each different note with which the
answers that count found that clause, except any that's already the `note` of an entry for that
contract and question. They're in the order of the checks, with a reviewer's before that of the
senior who checked it. Notes are the same only if they're identical, and different ones make no
error or dispute.

## Rulings

A partner rules that a clause is `confirmed` or `dismissed`, and gives a reason. The reply adds
`partner` and `amendments`, which is how many the contract has. An unknown contract or question gets
404. Then comes 409 `not_accepted` unless the contract counts as accepted, and then `no_finding`
unless that question is in its findings, disputed or not. Last comes `wrong_amendments`, unless the
ruling's `amendments_read` is the number that the contract has. As in answers, it's 0 if it's left
out, and a negative one gets 400.

A ruling stands until another replaces it or the contract is amended. Meanwhile it's the `ruling` of
that question's findings, which are otherwise unchanged. `?ruling=` is `confirmed`, `dismissed` or
`needed`, which means disputed with no ruling standing. Coverage's `rulings_needed` counts those
pairs of contract and question. It reads every checked contract's answers to do so, which takes
about a second for 3,000 of them with the largest checklist and notes.

## Withdrawing a contract

A partner can withdraw a contract that was filed by mistake, while it's waiting for a batch. That
can't be undone. The reply has `reference`, `reason`, `partner` and `amendments`, which lists the
references that went with the contract, in filing order.

An amendment's reference gets 404, like an unknown one. Then comes 409 `withdrawn` if it already is,
and `not_waiting` if it's in a batch or accepted. A contract that waits again after an amendment
gets 409 `has_findings` if it has any, even dismissed ones, since a found clause has to stay on
show. Last comes 409 `wrong_amendments`, since a withdrawal takes `amendments_read` just as a ruling
does.

A withdrawn contract is never batched, and isn't in the list of contracts or the findings. Coverage
counts it in `contracts.withdrawn`, and not in `total`. Its documents can still be read, and each
has `withdrawal`, with the `reason` and `partner`. Their references stay in use, and an amendment to
any of them gets 409 `withdrawn`.

There's no list of withdrawn contracts, and some mistakes can't be put right. No batch can be
undone, even one that nobody has claimed, and an amendment that's filed against the wrong contract
stays with it for good.

## Routes

M stands for `/matters/:matter`, and B for `M/batches/:id`. Roles belong to a matter, and anyone
outside its team gets 404. A list has `items` and `next`, and takes `?from=NEXT&limit=50`. An error
has `error` and `message`. Send an `idempotency-key` header to make a write safe to retry.

A misspelled query name is ignored, so `?rulings=confirmed` lists dismissed findings too. A
misspelled value or JSON field gets 400.

| Route | Who | What |
|-|-|-|
| `POST /login` | anyone | Takes `name` and `password`, and gives a bearer `token` |
| `POST /logout`, `POST /password` | any lawyer | The second takes `old_password` and `new_password` |
| `POST /lawyers` | admin | Takes `name`, `password` and perhaps `is_partner` |
| `PATCH /lawyers/:id` | admin | Takes any of `password`, `is_partner` and `is_disabled` |
| `GET /lawyers` | partners of the firm | Lists the firm |
| `POST /matters` | partners of the firm | Opens a matter, with the caller as its partner |
| `GET /matters`, `GET M`, `GET M/team` | team | The caller's matters, a checklist and a team |
| `PUT`, `DELETE M/team/:lawyer` | partner | Sets `role` to `reviewer`, `senior` or `partner`, or removes them |
| `GET M/team/:lawyer/record` | that lawyer, senior, partner | Their sampling level and record |
| `POST M/documents` | partner | Files a contract, or with `amends`, an amendment |
| `GET M/documents/:reference`, `GET M/contracts` | team | A text, and the contracts with their amendments |
| `POST M/contracts/:reference/withdraw` | partner | Takes `reason` and `amendments_read`, and takes a waiting contract out of the review |
| `POST M/batches` | partner | Cuts the waiting contracts into batches of `size`. Repeat while `still_waiting` isn't 0 |
| `GET M/batches`, `GET B` | team | `?status=` is `open`, `in_review`, `in_check`, `accepted`, `in_screening` or `screened` |
| `POST B/claim` | reviewer | Takes an open batch |
| `POST B/release` | its reviewer, partner | Gives it up before it's submitted |
| `PUT`, `GET B/answers/:reference` | its reviewer | Their own answers for one contract |
| `POST B/submit` | its reviewer | Fixes the answers and the plan, and draws the sample |
| `POST B/screen` | partner | Has seniors check all of a returned batch that no reviewer can take |
| `GET B/rounds` | senior, partner, that round's reviewer | Each plan, sample and verdict, and any `screening` |
| `POST B/checks/:reference` | senior | Their answers for a contract that's sampled or in screening |
| `GET B/checks/:reference` | senior, partner, that round's reviewer | Both sets of answers, once checked |
| `GET M/findings` | partner | The clauses found, which `?question=` and `?ruling=` narrow |
| `POST M/rulings/:reference/:question` | partner | Takes `decision`, `reason` and `amendments_read` |
| `GET M/rulings/:reference/:question` | partner | Every ruling that was made there, oldest first |
| `GET M/coverage` | partner | How much is accepted and independently checked, and `rulings_needed` |
| `GET /healthz` | anyone | Whether it's up |

## Looking after the server

An admin sets lawyers' passwords, and so can read any matter by signing in as its partner. They have
to be someone whom the firm trusts with every matter. Taking away `is_partner` leaves a lawyer's
roles in their matters. To end those, another partner takes them off each team, or an admin disables
their account.

A restart with the same ADMIN_NAME logs a warning that no working admin has that name. The admin
still works, and you needn't give a new one.

Everything, including the documents' text, is held in memory as well as on disk. When memory is
full, new work gets 507. When it's nearly full, a large text can get 503, or 500 `unsure` if several
are sent at once. A role can still be changed or taken away, using a small reserve that sign-ins and
the admins' writes share. With as little as `STET_MEMORY=200M`, resetting a password can get 503
too.

The server won't start if its data file `state.1` is missing or has a changed byte. But if it was
cut short, it starts with what's left, and only its log says that it removed an incomplete line.
Once a batch has gone to screening or a contract has been withdrawn, a version from before that
feature can't open the data.

### Replacing an admin

1. Restart with an ADMIN_NAME that no account has, and its ADMIN_PASSWORD. A name that's been used
   changes nothing, not even its password.
2. Sign in as the new admin, and find the old one's id in `GET /lawyers`.
3. Send `PATCH /lawyers/:id` with `{"is_disabled":true}`, which also ends their sessions. If they're
   staying at the firm, set `is_partner` instead, either way, to make theirs an ordinary account.
4. The old admin may know any password that they set. So set new ones for those lawyers, and disable
   any account that you don't recognize.

An admin can change the account of any admin who was added earlier. Changing a later admin's, or
their own by that route, gets 403.

### Recovering a matter whose last partner is disabled

An admin may disable a matter's last partner, and nobody can then run it until these steps are
taken.

1. As an admin, send `PATCH /lawyers/:id` for that partner with `"is_disabled":false` and a new
   `password`. Send both at once, so that the old password never works. If it's a former admin's
   account, set `is_partner` too, or it comes back as an admin's.
2. Sign in to that account, and send `PUT /matters/:matter/team/:lawyer` with `{"role":"partner"}`
   for the lawyer who's taking over. `GET /matters` lists any other matters that may need this.
3. As the admin, disable the account again. The new partner can then take it off the team.

## What's proved, and what's only tested

`stet prove --thorough` checks the proofs, and `stet test --thorough --scripts` runs the tests. Each
subject below has up to three lists, and the names in brackets say where to find a claim in src/.
- **Proved of every change** means that no route can save data that breaks the rule, including any
  route that's added later. The server also checks it on each change. These are in src/rules.stet.
- **Proved** means that it holds of the function that decides it, for every input.
- **Only tested** means that it's tried on examples or on random input.

### Documents and batches
Proved of every change:
- Checklists and filed documents never change (`keeps_checklists`, `keeps_documents`).
- An amendment stays with the contract that it was saved under (`keeps_amendments`).
- A batch is made of waiting contracts, and keeps them (`keeps_batches`).
- A batch is claimed only by a reviewer who never submitted or checked it (`are_claimants_new`).
- Only the reviewer who holds a batch can answer for it, so submitted answers never change
  (`holders_change_answers`).
- A batch is submitted only when every contract is answered with all its amendments
  (`are_rounds_planned`).

Proved:
- An open batch turns a reviewer away only if they submitted or checked it (`Batch.claim_for`).

Only tested:
- An amendment is saved under the contract that `amends` pointed to.

### Samples and checks
Proved of every change:
- A round's plan is the one for its reviewer's level as they submit (`are_rounds_planned`).
- Plans, samples and checks never change (`keeps_samples`).
- A check is made once, by a senior who isn't that round's reviewer (`are_checks_independent`).
- A check is an error just when the two saved sets of answers differ, and both cover the whole
  checklist (`are_checks_saved`, `are_answers_complete`).
- A contract is accepted only when its batch is accepted or screened, and all its amendments were
  read (`is_acceptance_earned`).

Proved:
- Every plan samples at least 6% of the batch, and fails a sample that's a sixth wrong. A stricter
  level never samples less or allows more (`plan_for`, `stricter_is_never_easier`).
- A sample has the planned number of different contracts, all from its batch, and starts with no
  checks. Each submission draws a new one from fresh random bytes (`Round.draw`, src/main.stet).
- A batch is returned exactly at one error beyond the allowed count. It's accepted exactly when its
  whole sample is checked without that, and then stays accepted (`Round.verdict`, `Batch`).
- A clause that the senior found and the reviewer missed is always an error
  (`a_missed_clause_is_an_error`).
- Nobody who ever submitted a batch can check it (`Batch.add_sample_check`,
  `Batch.add_screening_check`).

Only tested:
- The plans have the numbers in the table above.
- The draw is even, and owes nothing to a returned sample.

### Reviewers' records
Proved of every change:
- A record takes one step for each verdict on its reviewer's work, and changes in no other way
  (`records_follow_verdicts`).
- At tightened, only an accepted tightened sample adds to the streak or eases the level
  (`is_easing_earned`).

Proved:
- A return never eases a level, and an acceptance never tightens one (`Record.after_return`,
  `Record.after_acceptance`).

Only tested:
- The levels switch just when this page says that they do.

### Screening
Proved of every change:
- Only a partner starts screening, on a returned batch that's open, and that no reviewer on the team
  who isn't disabled could claim (`is_screening_last_resort`).
- It can't be undone, and ends only when seniors who never submitted the batch have checked every
  contract (`is_screening_complete`).
- It changes no plan, sample, verdict or record (`keeps_samples`, `records_follow_verdicts`).

Proved:
- A batch in screening is screened exactly when each contract has a check of the last round's
  answers (`screening_stage`).

Only tested:
- The refusals come in the order above, and `screening` has the right entries.

### Findings
Proved of every change:
- A contract keeps track of its latest check and its latest accepted answers, from which its
  findings are worked out. Only a later check or acceptance replaces those (`notes_new_work`,
  `keeps_latest_work`).

Proved:
- A contract's findings come from its confirmations and all the saved answers that count, and from
  no others, so a reviewer's show only once they're checked or accepted. The entries and both flags
  are as described above (`counted_for`, `item_for`).
- Once answers put a clause in a contract's findings, its question stays there until checked or
  accepted answers cover more amendments, whatever is ruled (`a_found_clause_stays`).
- A clause that a partner confirmed is in its contract's full findings, whatever was answered or
  ruled since, unless an earlier version let that contract be withdrawn
  (`a_confirmed_clause_stays`).
- Under any filter, a finding comes with every note with which the answers that count found its
  clause. `other_notes` has just those that no entry for its question has as its `note`
  (`every_note_is_shown`, `item_for`).
- If an accepted contract has no findings, it was answered with all its amendments and nothing was
  found, by the senior if it was sampled or screened, and otherwise by the reviewer
  (`clean_means_nothing_found`).

Only tested:
- Entries and other notes are in the order above, and none is repeated.
- The note that's taken as the latest senior's or reviewer's really is the latest.

### Rulings
Proved of every change:
- A ruling is never changed or removed (`keeps_rulings`).
- It's made by one of the matter's partners in their own name, on an accepted contract, and records
  how many amendments that has (`are_rulings_current`).

Proved:
- A ruling is made only if its `amendments_read` is the number that the contract has. It then
  becomes the last one, with its partner's decision and reason (`add_ruling`).
- A finding's `ruling` is the last one on its contract and question, and is left out once the
  contract has been amended (`State.standing_ruling`, `item_for`).

Only tested:
- A ruling needs a finding, and its refusals come in the order above.
- Each value of `?ruling=` lists what it should, and a history is oldest first.

### Withdrawals
Proved of every change:
- A contract is withdrawn only by one of the matter's partners in their own name, while it's waiting
  (`partners_withdraw_waiting`).
- It never changes again, and no new batch has it (`keeps_withdrawn`, `keeps_batches`).
- A contract with a confirmed clause isn't withdrawn (`keeps_confirmed`).

Proved:
- A partner's withdrawal is allowed exactly when the contract is waiting, no clause was found in the
  answers that count for it or ever confirmed, and `amendments_read` is the number that it has
  (`withdraw_contract`).

Only tested:
- A withdrawal gets the right refusal, and its reply names its amendments.
- A withdrawn contract stays out of the list of contracts and gains no findings later, and its
  documents show `withdrawal`.

### Coverage
Proved:
- The count of independently checked contracts is exactly those that are accepted, and were in the
  sample that accepted their batch or in a screened batch (`count_in_matter`).
- `total` counts exactly the contracts that aren't withdrawn, and `withdrawn` the rest. The
  percentage is of `total`, rounded down (`count_contracts`).

Only tested:
- `rulings_needed` is right, and so are the counts of batches, checks and errors.

### Who can change and read what
Proved of every change:
- Only a matter's team changes it. Only its partners change the team, file documents and make
  batches (`roles_allow_changes`, `partners_change_teams`).
- A matter always has a partner, and one who steps down leaves another who isn't disabled
  (`keeps_a_partner`, `leaves_enabled_partner`).

Proved:
- A senior can't read the answers that they're about to check, in screening either. That doesn't
  cover any that were checked already, such as an earlier round's for the same contract
  (`a_review_is_hidden`).
- A reviewer can't read another reviewer's answers, or a senior's check of someone else's work
  (`a_review_is_hidden`, `a_check_is_hidden`).
- The rounds that a reviewer is shown all bear their own name (`other_rounds_are_hidden`).
- A new admin's rank is above that of every account that it's compared with (`rank_for_new_admin`).

Only tested:
- A reviewer's rounds show nothing of another round's plan, sample or errors, and a refused check
  gives nothing away.
- Nobody reads anything else that they shouldn't. Every GET route has to give the same reply on two
  servers that differ only in a secret, and an access test keeps matters apart. That test can't
  recognize a record, or vary the answers in a PUT, so other tests cover those.
- Only the right lawyers open a matter, manage accounts or release a batch. An admin can manage all
  earlier admins, and no later one. A plain model follows random restarts and changes to accounts.

### The server as a whole
Only tested:
- Fair requests are accepted, and save what was sent. A plain model follows random deals, and
  compares the findings, the counts and the records after each step (src/model.tests).
- Replies are put together, cut into pages and written as JSON correctly, and each is built for the
  lawyer who asked.
- Races, crashes and a failing disk lose nothing that was acknowledged.
- Rights can be taken away when memory is full (test/full.py).
- Data from earlier versions still works. Each test/upgrade_*.py opens the .tar.gz of the same name.
- The largest document, checklist and batch work, in a matter of 5,200 contracts (test/largest.py).

### Where the proofs stop
- They take the store, sign-in and the system's random bytes on trust, and say nothing of a request
  that panics. A server that refused every request would keep the rules about changes too.
- An amendment counts as read when the lawyer's `amendments_read` says so.
- The proofs about coverage, findings, the end of screening and when a withdrawal is allowed assume
  that the saved data is consistent, as src/valid.stet and src/order.stet define. A new server's is,
  and every change keeps it so, but data from an earlier version isn't checked for that.
- The proofs of who can read answers cover the matter's six GET routes that use them, and go by a
  lawyer's present role. They don't cover timing, what someone saw in an earlier role, or what a
  verdict gives away: the whole team sees that a batch was returned.
