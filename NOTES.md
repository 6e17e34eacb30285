# Notes

## Open questions
SPEC.md is a short brief. These are the answers that the program takes for now.

- **Which sampling numbers does the firm want?** SPEC.md gives none. The plans, and when they
  tighten or ease, are our own choice, modelled on acceptance sampling in industry.
- **What's an error?** A sampled contract on which the senior, who answers the checklist without
  seeing the reviewer's answers, differs on at least one question. It counts once.
- **What if every reviewer on a matter has had the same batch returned?** It stays open until a
  partner adds another reviewer. It never goes back to any of them.
- **May a fresh sample overlap the last one?** Yes. It's drawn anew from the whole batch, since
  leaving out the last sample would tell the next reviewer which contracts are safe to skim.
- **Is a reviewer's record kept for each matter?** No, it follows them across the firm.

## Rules that must always hold
1. A contract and its amendments always travel together. No contract counts as accepted while it
   has an amendment that wasn't read.
2. The sample, its size and the allowed error count are fixed before checking starts, and so are the
   answers that are being checked.
3. One error beyond the allowed count returns the batch. A batch is accepted only when its whole
   sample has been checked within that count.
4. A returned batch goes to another reviewer, and gets a fresh sample.
5. Nobody checks their own work, and partners are never told that more was checked than really was.
6. A returned batch never eases a reviewer's sampling, and an accepted one never tightens it.
7. Only a matter's team can see or change it.
