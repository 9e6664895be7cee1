# Notes

## Open questions about the spec
1. **Does an application that breaks into pieces keep one of them?** No. The spec frees a failed
   remainder and gives no way to choose a piece, so all of it is freed. This means that losing one
   block can cost an applicant the rest.
2. **Is a remainder that is over a size or holding limit trimmed to fit?** No, for the same reason.
   It is refused whole.
3. **What does a holding limit count?** Blocks for each company: those that it already holds, plus
   all of its grants in this release.
4. **Do blocks that meet at a corner connect?** No. They have to share a side.
5. **What if simultaneous rivals have no ballot?** Nothing is awarded, and the error names two of
   them. The program never draws a ballot or breaks such a tie by itself.

## Rules that must always hold
1. No block is granted twice.
2. Nobody is granted excluded land, or a block that they didn't apply for.
3. Every grant is one connected piece within the size limits.
4. No grant takes a company over its holding limit.
5. Whoever filed first goes first, and only a recorded ballot settles a tie between rivals.
6. A later applicant gets a contested block only when each earlier one has a recorded reason for
   being unable to keep it, and that reason is true.
7. Each company is told who took every block that it missed.

## Other rules
- Only the remainder is judged. An application that was too large or in pieces as filed is granted
  if what's left of it passes, and one with no blocks is refused as having nothing left.
- If several reasons apply, the first of these is recorded: nothing left, split, too small, too
  large, over the holding limit.
- A refusal is final, and uses up none of the company's holding limit.
- A company's own applications compete with each other like anyone else's.
- Filings are simultaneous only if their times agree to the nanosecond, in whatever time zone.
- Ids and company names are matched exactly, including their case.
- These stop the whole release: a repeated id, an unlisted company, a missing ballot, and a ballot
  that names an unknown id, repeats one from any ballot, or mixes filing times. In the command, so do
  an unknown field and a block that's repeated in one list. Only the first fault is reported.
- Results are in priority order. Simultaneous filings follow the ballots as they're listed, and those
  in no ballot come last, by id. Blocks keep the order that their application gave them.
- A company that filed nothing gets no notice.
- Ground that's already held has to be listed as excluded, since `already_held` is only a count.
