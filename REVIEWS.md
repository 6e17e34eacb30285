# Reviews

The owner has decided every case in the two reviews below. Cases 1 and 2 of the first, and 1 to 3 of
the second, have been fixed. The owner accepts the behavior in all the others.

## 2027-01-08, at 90d2279
**No bug was found.**

### What was tried, on the built server
- A separate model of README.md's rules, over about 80,000 random steps in 360 matters, with 155
  kills. It mixed late amendments, changes of role, returns, screening, rulings and withdrawals.
  The findings, contract counts, plans and refusals all agreed.
- Odd references, names, reasons, texts, cursors and JSON. Strangers and wrong roles. Repeats with
  an idempotency key, also after a restart and after a role had ended.
- Two withdrawals, a batching and an amendment at once, 60 times. Each ended in a fair order.
- 5,000 batches from one request (0.2 s), and pages of the largest findings and rulings. With 10,000
  contracts screened on 100 questions, coverage took 1.1 s and a restart 2 s.
- Full memory, a second server on the same data, data behind a link, and damaged or missing files.
  README.md's steps for shutting out an admin and for recovering a matter.

### For the owner to decide
Each of these follows the written rules, and was seen. The ones that could hurt most come first.

1. **A clause that a partner confirmed can vanish after any amendment.** Rae and Sam find `control`
   in `lease`, and Pat confirms it. An amendment is filed, and `lease` joins a batch of 15. Rob
   misses the clause, `lease` isn't sampled, and the batch is accepted. There are now no findings,
   and `rulings_needed` is 0, on one reviewer's unchecked word. Should a senior have to check a
   contract whose clause has gone, or the partner be told?
2. **Withdrawing a copy can take the only filed amendment with it.** Pat files `lease` and `copy`,
   and `rider` as an amendment to `copy`. Withdrawing `copy` gives 200, and doesn't mention `rider`.
   `lease` is then accepted as clean and 100% checked, and nobody has read `rider`. No list shows
   withdrawn contracts or their amendments. Should the reply name them, or a list show them?
3. **Clauses found in a returned round are dropped unless they were checked.** Rae finds `control`
   in all 15 contracts, and Sam's first check returns the batch. Rob finds nothing, and is accepted.
   One contract is listed, and no partner can read Rae's other 14 finds. An earlier ticket asked for
   this.
4. **Some contracts that were filed by mistake count for good.** One that waits again with a finding
   gets 409 `has_findings`, even when its only clause was dismissed, though the ticket would allow
   the withdrawal. This is the open question in NOTES.md. One in an open batch that nobody has
   claimed gets 409 `not_waiting`, as the ticket asks, and no batch can be undone.
5. **A second check isn't blind to the first.** After a return, Sue can read Rae's and Sam's answers
   for `lease` before she checks Rob's. A senior who only read them can also be made a reviewer and
   claim that batch, which the owner has accepted.
6. **Tiny batches earn reduced sampling everywhere.** Ten accepted batches of one contract cut Rae's
   next sample, of 500 contracts in another matter, from 50 to 32. The owner has accepted this.
7. **An admin can read any matter,** by setting its partner's password and signing in as them.
   README.md says so.

### Also noticed
These are in the server library's starting, logging and limits, so they aren't counted as bugs.
- A plain restart with the same ADMIN_NAME logs "WARNING: no working admin has the admin's name",
  and advises giving a new name. That admin works.
- With `state.1` cut to half its data, the server started with 3 of its 7 matters, and said only in
  its log that it had removed an incomplete line. A changed byte or a missing `state.1` stops it.
- With `STET_MEMORY=200M` and memory full, an admin's password reset got 503 on each try. With 1G
  and memory full, it worked.

## 2027-01-08, at ef658db
**No bug was found.** This review looked where the one above didn't, and its questions still stand.

### What was tried, on the built server
- Upgrades. The programs at f39b85b and 78e6bd3 were killed partway through 180 random matters, and
  today's carried on from their data, with screening, rulings and withdrawals. The findings and
  contract counts agreed with a separate model. Going back to 78e6bd3 was refused, with no loss.
- Accounts. Odd names and passwords, a sign-in or a new password racing a reset or a disabling, and
  rights taken away during an upload. Two partners removing each other, and replacing an admin in a
  firm of 1,260. No ended session worked again, and the log had no password, token or matter's name.
- 6,000 samples, across a kill. They were even, and overlapped a returned one only by chance.
- Screening a batch of 500 after 20 returns, and with 200 amendments to each contract. Coverage of
  10,000 screened contracts while reviewers wrote, and 40 such requests at once.
- 25 kills and stops while filing 2.8 GB of documents, a journal that couldn't grow and then could,
  and a restart with too little memory. Nothing that was acknowledged was lost.

### For the owner to decide
Each of these follows the written rules, and was seen. The ones that could hurt most come first.

1. **A senior's note hides the reviewer's, even when it's about another clause.** For `control` in
   `lease`, Rae notes "Clause 9: consent" and Sam notes "Clause 30: notice". The findings have only
   Clause 30, undisputed, so a partner could dismiss it without hearing of Clause 9. Had `lease` not
   been sampled, Clause 9 would be listed. It's still in `GET B/checks/lease`, but a finding doesn't
   name its batch. Should the findings show both notes?
2. **Submitting ahead of the seniors avoids tightened sampling.** Rae submits 12 batches of 50 before
   any is checked. The first two are returned, which tightens her level, but the other ten keep their
   samples of 13, where tightened is 20. They're accepted, and she ends at reduced without ever
   having had a tightened sample. Should only tightened samples count toward easing it?
3. **A ruling can land on an amendment that its partner never saw.** Pat reads the finding "Clause
   14". A rider is then filed, reviewed and accepted, and the finding becomes "Rider 2: terminates
   outright". Pat's dismissal ("Only notice") gets 201, and stands on the new finding. Only the
   reply's `amendments` shows the change. Should a ruling say how many were read, as answers do?
4. **An amendment that's filed against the wrong contract stays there for good.** `supply` is accepted
   with a finding, and Pat files `rider` against it by mistake. `supply` waits for a review, which
   has to count `rider` as read. Withdrawing `rider` gets 404, and `supply` gets 409 `has_findings`.
   Should a partner be able to withdraw one amendment?
5. **Taking away `is_partner` leaves a lawyer in charge of their matters.** Pia can still read her
   matter's findings, and make others its partners. The admin can stop that only by shutting her out
   of her account. README.md says that roles belong to a matter, but doesn't warn of this.

### Also noticed
These come from the server library, or from sizes that no real matter has, so they aren't counted
as bugs.
- NOTES.md says that new work gets 507 when memory is full. With `STET_MEMORY=1G`, texts of 3.9 MB
  got 503 from the 179th on. Sent several at once, some got 507, and some 500 `unsure`. None of the
  refused ones was saved.
- With 5,000 waiting contracts that each have the longest title and 200 of the longest references as
  amendments, making batches of 1, 50 or 500 gets 413. Batches of 418 work.
- A misspelled query name is ignored, so `?rulings=confirmed` lists dismissed findings too. A
  misspelled value or JSON field gets 400.
