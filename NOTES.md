# Notes

## Open questions
SPEC.md is a short brief. These are the answers that the program takes for now.

- **May an earlier admin change the account of a later one who's no longer an admin?** Yes. Once its
  `is_partner` has been set, it's an ordinary account, which any admin manages.
- **Who takes over a matter whose last partner is disabled?** Nobody, until the admin enables that
  account and sets its password, so that someone can use it to add a partner. The alternative is a
  route for the admin to appoint one.
- **May a senior or a partner who has only read a returned batch's checks go on to review it?** Yes,
  if a partner makes them a reviewer, since the service doesn't record who read what. Whoever made
  one of those checks is refused. The alternative is to record roles, and refuse anyone who could
  have read them.
- **What if an amendment is filed without `amends`?** It's a contract of its own for good, and is
  reviewed without the one that it amends. It can be filed again under a new reference, but the
  stray copy still counts. The alternative is to let a partner withdraw one that isn't batched yet.
- **Which sampling numbers does the firm want?** SPEC.md gives none. The plans, and when they
  tighten or ease, are our own choice, modelled on acceptance sampling in industry.
- **What's an error?** A sampled contract on which the senior, who answers the checklist without
  seeing the reviewer's answers, differs on at least one question. It counts once.
- **What if every reviewer on a matter has had the same batch returned?** It stays open until a
  partner adds another reviewer. It never goes back to any of them.
- **May a fresh sample overlap the last one?** Yes. It's drawn anew from the whole batch, since
  leaving out the last sample would tell the next reviewer which contracts are safe to skim.
- **Is a reviewer's record kept for each matter?** No, it follows them across the firm. So any of
  the firm's partners can read it by adding them to a matter, and ten accepted batches of one
  contract each, in any matter, ease their sampling in all of them.

## Rules that must always hold
1. A contract and its amendments always travel together. No contract counts as accepted while it
   has an amendment that wasn't read.
2. The sample, its size and the allowed error count are fixed before checking starts, and so are the
   answers that are being checked.
3. One error beyond the allowed count returns the batch. A batch is accepted only when its whole
   sample has been checked within that count.
4. A returned batch goes to another reviewer, and gets a fresh sample.
5. Nobody checks their own work, and partners are never told that more was checked than really was.
6. A returned batch never eases a reviewer's sampling, and an accepted one never tightens it.
7. Only a matter's team can see or change it. Its verdicts also count in its reviewers' records.
8. Once a clause is in the findings, nothing takes its question off that contract's findings but
   checked or accepted answers that cover more amendments.
9. Checks are blind, and a reviewer's answers show in the findings only once they're checked or
   accepted.
10. No admin can change the account of an admin who was added later.

## Other rules
- A document can't be changed or withdrawn once it's filed, and nor can a checklist. A reference is
  used once in a matter, and upper and lower case differ.
- An amendment is filed after the document that it amends. One that amends another amendment joins
  the same contract.
- Answers say how many of the contract's amendments were read. If one is filed during a review, that
  contract has to be answered again before the batch is submitted.
- If one is filed during the check, the senior checks against the documents that the reviewer read.
  When the batch is accepted, that contract waits for another batch, as does one that's amended
  after acceptance. Its findings stay on show meanwhile, marked `is_outdated`.
- A clause that's found needs a note. Notes aren't compared.
- The plan comes from the reviewer's level at the moment that they submit.
- Several seniors may share a sample. Each sampled contract is checked once, and a check is final.
- The next reviewer of a returned batch starts from nothing, and as a reviewer is shown no earlier
  answers or checks. Nobody who checked the batch can claim it.
- A reviewer may hold several batches. A claim doesn't expire, even if its reviewer leaves the team,
  so a partner releases it. Their drafts are still there if they claim it again.
- A contract counts as independently checked only if it was in the sample that accepted its batch.
- A matter always has a partner, and one can't step down or leave unless another can sign in. Its
  partners may give any lawyer any role in it.
- Admins who were added before admins could be replaced are equals. None can change another's
  account, and any new admin can change them all.
- When memory is full, new work gets 507, but a role can still be changed or taken away. That uses
  a small reserve, which sign-ins and the admin's writes share.
- The limits are 500 contracts in a batch, 5,000 batched by one request, 200 amendments to a
  contract, 100 questions, 4 MB in a text, 2,000 bytes in a note and 500 in a title or a question.
