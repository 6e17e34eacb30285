# Reviews

## 2027-01-08, at 90d2279
**No bug was found.**

### What was tried, on the built server
- A separate model of README.md's rules, over about 80,000 random steps in 360 matters, with 155
  kills. It mixed late amendments, changes of role, returns, screening, rulings and withdrawals.
  The findings, contract counts, plans and refusals all agreed.
- Odd references, names, reasons, texts, cursors and JSON. Strangers and wrong roles. Repeats with
  an idempotency key, also after a restart and after a role had ended.
- Two withdrawals, a batching and an amendment at once, 60 times. Each ended in a fair order.
- 5,000 batches from one request (0.2 s), and pages of the largest findings and rulings. With 10,000
  contracts screened on 100 questions, coverage took 1.1 s and a restart 2 s.
- Full memory, a second server on the same data, data behind a link, and damaged or missing files.
  README.md's steps for shutting out an admin and for recovering a matter.

### For the owner to decide
Each of these follows the written rules, and was seen. The ones that could hurt most come first.

1. **A clause that a partner confirmed can vanish after any amendment.** Rae and Sam find `control`
   in `lease`, and Pat confirms it. An amendment is filed, and `lease` joins a batch of 15. Rob
   misses the clause, `lease` isn't sampled, and the batch is accepted. There are now no findings,
   and `rulings_needed` is 0, on one reviewer's unchecked word. Should a senior have to check a
   contract whose clause has gone, or the partner be told?
2. **Withdrawing a copy can take the only filed amendment with it.** Pat files `lease` and `copy`,
   and `rider` as an amendment to `copy`. Withdrawing `copy` gives 200, and doesn't mention `rider`.
   `lease` is then accepted as clean and 100% checked, and nobody has read `rider`. No list shows
   withdrawn contracts or their amendments. Should the reply name them, or a list show them?
3. **Clauses found in a returned round are dropped unless they were checked.** Rae finds `control`
   in all 15 contracts, and Sam's first check returns the batch. Rob finds nothing, and is accepted.
   One contract is listed, and no partner can read Rae's other 14 finds. An earlier ticket asked for
   this.
4. **Some contracts that were filed by mistake count for good.** One that waits again with a finding
   gets 409 `has_findings`, even when its only clause was dismissed, though the ticket would allow
   the withdrawal. This is the open question in NOTES.md. One in an open batch that nobody has
   claimed gets 409 `not_waiting`, as the ticket asks, and no batch can be undone.
5. **A second check isn't blind to the first.** After a return, Sue can read Rae's and Sam's answers
   for `lease` before she checks Rob's. A senior who only read them can also be made a reviewer and
   claim that batch, which the owner has accepted.
6. **Tiny batches earn reduced sampling everywhere.** Ten accepted batches of one contract cut Rae's
   next sample, of 500 contracts in another matter, from 50 to 32. The owner has accepted this.
7. **An admin can read any matter,** by setting its partner's password and signing in as them.
   README.md says so.

### Also noticed
These are in the server library's starting, logging and limits, so they aren't counted as bugs.
- A plain restart with the same ADMIN_NAME logs "WARNING: no working admin has the admin's name",
  and advises giving a new name. That admin works.
- With `state.1` cut to half its data, the server started with 3 of its 7 matters, and said only in
  its log that it had removed an incomplete line. A changed byte or a missing `state.1` stops it.
- With `STET_MEMORY=200M` and memory full, an admin's password reset got 503 on each try. With 1G
  and memory full, it worked.
