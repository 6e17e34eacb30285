# Notes

## Rules that must always hold
1. A contract and its amendments always travel together. No contract counts as accepted while it
   has an amendment that wasn't read, and no ruling or withdrawal covers one that its partner didn't
   say they'd read.
2. The sample, its size and the allowed error count are fixed before checking starts, and so are the
   answers that are being checked.
3. One error beyond the allowed count returns the batch. A batch is accepted only when its whole
   sample has been checked within that count.
4. A returned batch goes to another reviewer, and gets a fresh sample. Screening is the only
   exception.
5. Screening starts only if no reviewer could take the batch, and ends only when seniors who never
   submitted it have checked every contract. It changes no plan, sample, verdict or record.
6. Checks are blind, in screening too, and a reviewer's answers show in the findings only once
   they're checked or accepted.
7. Nobody checks their own work, and partners are never told that more was checked than really was.
8. A returned batch never eases a reviewer's sampling, and an accepted one never tightens it. Only
   tightened samples count toward ending tightened sampling.
9. Once a clause is in the findings, only checked or accepted answers that cover more amendments
   take its question off that contract's full list, and so no ruling does. Not even those take off a
   clause that a partner has confirmed. The only exception is in a contract that an earlier version
   let be withdrawn.
10. Every note that counts for a found clause is shown.
11. A ruling is never lost, and never stands past an amendment.
12. Only a partner withdraws a contract, and only while it's waiting and has no findings, not even
    dismissed ones.
13. A withdrawn contract is never batched, and never counts in coverage's `total` or percentage. Its
    filed texts are never removed or altered.
14. Only a matter's team can see or change it. Its verdicts also count in its reviewers' records.
15. No admin can change the account of an admin who was added later.

## Other rules
These are the ones that neither SPEC.md nor README.md gives.

### Documents
- A reference is used once in a matter, and upper and lower case differ.
- An amendment is filed after the document that it amends. One that amends another amendment joins
  the same contract.
- An amendment that's filed without `amends` is a contract of its own for good. It can be filed
  again under a new reference, and the stray copy counts until it's withdrawn.
- If an amendment is filed during a review, that contract has to be answered again before the batch
  is submitted.
- If one is filed during the check, the senior checks against the documents that the reviewer read.
  When the batch is accepted, that contract waits for another batch, as does one that's amended
  afterward.
- If a contract is withdrawn while it waits again, its earlier batches still list it, their checks
  still count in coverage's `batches` and in reviewers' records, and its past rulings can still be
  read.

### Reviews and checks
- A reviewer may hold several batches. A claim doesn't expire, even if its reviewer leaves the team,
  so a partner releases it. Their drafts are still there if they claim it again.
- A clause that's found needs a note. A note on one that isn't found is never in the findings.
- Several seniors may share a sample.
- A fresh sample is drawn from the whole batch, and so may overlap the last one.
- The next reviewer of a returned batch starts from nothing. A senior or a partner who only read its
  checks can claim it, once they're made a reviewer.
- A batch that's in screening or screened has no `reviewer` in its summary. A check in screening
  shows in its round's `screening`, and not in `sample`.
- A reviewer's record follows them across the firm. Any of the firm's partners can read it by adding
  them to a matter, and batches of any size, in any matter, count toward their level in all of them.

### Findings
- A disputed clause counts as needing a ruling even while its contract isn't accepted, though it
  can't be given one until then.
- A contract's entries by `partner` are in the order of their questions' ids.
- An empty `?ruling=`, `?question=` or `?status=` narrows nothing.

### Accounts
- Admins who were added before admins could be replaced are equals. None can change another's
  account, and any new admin can change them all.
- Once a former admin's `is_partner` has been set, any admin may manage their account, even an
  earlier one.

### Limits
- The limits are 500 contracts in a batch, 5,000 batched by one request, 200 amendments to a
  contract, 100 questions and 200 items on a page. They're 4 MB in a text, 2,000 bytes in a note or
  a reason, 500 in a title or a question, and 64 in a reference.
- Batching can get 413 if thousands of waiting contracts each have the longest title and 200
  amendments with the longest references. Another `size` may then work.
