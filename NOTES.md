# Notes

## Open questions
None.

## Rules that must always hold
1. A contract and its amendments always travel together. No contract counts as accepted while it
   has an amendment that wasn't read.
2. The sample, its size and the allowed error count are fixed before checking starts, and so are the
   answers that are being checked.
3. One error beyond the allowed count returns the batch. A batch is accepted only when its whole
   sample has been checked within that count.
4. A returned batch goes to another reviewer, and gets a fresh sample. Screening is the only
   exception.
5. Nobody checks their own work, and partners are never told that more was checked than really was.
6. A returned batch never eases a reviewer's sampling, and an accepted one never tightens it.
7. Only a matter's team can see or change it. Its verdicts also count in its reviewers' records.
8. Once a clause is in the findings, nothing takes its question off that contract's findings but
   checked or accepted answers that cover more amendments.
9. Checks are blind, and a reviewer's answers show in the findings only once they're checked or
   accepted.
10. No admin can change the account of an admin who was added later.
11. Screening starts only if no reviewer could take the batch, and ends only when seniors who never
    submitted it have checked every contract.
12. Screening is blind, and changes no plan, sample, verdict or record.
13. A ruling is never lost, never stands past an amendment, and never takes a finding off the full
    list.
14. Only a partner withdraws a contract, and only while it's waiting.
15. A withdrawn contract is never batched, and never counts in coverage's `total` or percentage.
16. A withdrawal never removes or alters a filed text.
17. No ruling or withdrawal covers an amendment that its partner didn't say they'd read.
18. A contract that has findings can't be withdrawn, even if every clause was dismissed.
19. Only tightened samples count toward ending tightened sampling.
20. Every note that counts for a found clause is shown.
21. A clause that a partner has confirmed never leaves the full list of findings. The only exception
    is in a contract that an earlier version let be withdrawn.

## Other rules
- A document can't be changed or removed once it's filed, and nor can a checklist. A reference is
  used once in a matter, even if its contract is withdrawn, and upper and lower case differ.
- An amendment is filed after the document that it amends. One that amends another amendment joins
  the same contract.
- An amendment that's filed without `amends` is a contract of its own for good. It can be filed
  again under a new reference, and the stray copy counts until it's withdrawn.
- A withdrawal can't be undone, and takes the contract's amendments with it. An amendment can't be
  withdrawn by itself.
- A contract that's waiting again after an amendment can be withdrawn if it has no findings. Its
  earlier batches still list it, their checks still count in coverage's `batches` and in reviewers'
  records, and its past rulings can still be read.
- Answers say how many of the contract's amendments were read. If one is filed during a review, that
  contract has to be answered again before the batch is submitted.
- If one is filed during the check, the senior checks against the documents that the reviewer read.
  When the batch is accepted or screened, that contract waits for another batch, as does one that's
  amended afterward. Its findings stay on show meanwhile, marked `is_outdated`.
- An error is a sampled contract on which the senior differs from the reviewer on at least one
  question. It counts once.
- A clause that's found needs a note. A note on one that isn't found is never in the findings.
- The plans, and when they tighten or ease, are those in README.md. The plan comes from the
  reviewer's level at the moment that they submit.
- A record that an earlier version saved keeps its `streak`, even if easier samples earned it.
- A reviewer's record follows them across the firm. Any of the firm's partners can read it by adding
  them to a matter, and batches of any size, in any matter, count toward their level in all of them.
- A fresh sample is drawn from the whole batch, and so may overlap the last one.
- Several seniors may share a sample. Each sampled contract is checked once, and a check is final.
- The next reviewer of a returned batch starts from nothing, and as a reviewer is shown no earlier
  answers or checks. Nobody who checked the batch can claim it. A senior or a partner who only read
  its checks can, once they're made a reviewer.
- A batch that every reviewer on the matter has had returned stays open until a partner adds another
  reviewer or has it screened.
- A batch that's in screening or screened has no `reviewer` in its summary. Its last round's
  `sample` stays as it was at the return, so a check in screening shows only in `screening`.
- A reviewer may hold several batches. A claim doesn't expire, even if its reviewer leaves the team,
  so a partner releases it. Their drafts are still there if they claim it again.
- A contract counts as independently checked only if it was in the sample that accepted its batch,
  or its batch was screened.
- A disputed clause counts as needing a ruling even while its contract isn't accepted, though it
  can't be given one until then.
- A contract's entries by `partner` are in the order of their questions' ids.
- An empty `?ruling=` narrows nothing, like an empty `?question=` or `?status=`.
- A matter always has a partner, and one can't step down or leave unless another can sign in. Its
  partners may give any lawyer any role in it.
- An admin may disable a matter's last partner. Nobody takes it over until that account is used to
  add another, as README.md describes.
- Admins who were added before admins could be replaced are equals. None can change another's
  account, and any new admin can change them all.
- Once a former admin's `is_partner` has been set, theirs is an ordinary account, which any admin
  may manage, even an earlier one.
- When memory is full, new work gets 507, but a role can still be changed or taken away. That uses
  a small reserve, which sign-ins and the admin's writes share.
- The limits are 500 contracts in a batch, 5,000 batched by one request, 200 amendments to a
  contract, 100 questions, 4 MB in a text, 2,000 bytes in a note or a reason, and 500 in a title or
  a question.
