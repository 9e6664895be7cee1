# Notes

## Open questions about the spec
1. **Should a ballot be demanded where no draw could change the awards?** Today it can be. A company
   that may hold 7 blocks is refused 6, and later files for two separate blocks at once. That stops
   the release until those two have a ballot, though both get their block either way. Counting what
   it was granted, in place of what it asked for, would spare many such ballots, but the team could
   then no longer tell from the filings alone which ballots to hold.
2. **Should names have a limit on their length?** There's none. Each missed block holds a copy of its
   taker's id and company, so an id of 20,000 letters that takes 40,000 blocks from a rival needs
   800 MB, or 2.3 GB as JSON, from a file of 0.7 MB. That matters if applicants choose their own ids.
   The cure is a limit, or JSON that names each taker once.
3. **Can a filing time be in a leap second, or finer than a nanosecond?** The first is refused. The
   second is cut to the nanosecond, so two such filings can tie, and a ballot can then put the later
   one first. The alternative is to keep both kinds exactly, with a type of our own for the time.

## Rules that must always hold
1. No block is granted twice.
2. Nobody is granted excluded land, or a block that they didn't apply for.
3. Every grant is one connected piece within the size limits.
4. No grant takes a company over its holding limit.
5. Whoever filed first goes first, and only a recorded ballot settles a tie between rivals.
6. A later applicant gets a contested block only when each earlier one has a recorded reason for
   being unable to keep it, and that reason is true.
7. Each company is told who took every block that it missed.
8. Every list of an application's blocks, whether granted, missed or in a piece, is in the order that
   the application gave them.
9. A refusal's pieces hold each block of the remainder exactly once. Each is connected, and no two
   share a side.
10. A release is decided just when its records are sound, and a fault that's reported is real.
11. In a release that's decided, each id means one application, and only its own company gets its
    notice, once.

## Other rules
- A split remainder is refused whole, and keeps none of its pieces.
- A remainder that's over a size or holding limit is refused whole, and isn't trimmed to fit.
- A holding limit counts a company's blocks: those that it already holds, plus all of its grants in
  this release.
- Blocks connect only if they share a side. Corners don't connect.
- If simultaneous rivals have no ballot, nothing is awarded, and the error names two of them. The
  program never draws a ballot or breaks such a tie by itself.
- To tell whether a company's simultaneous filings need a ballot, what it has asked for leaves out
  excluded land, and counts a block again for each application that asks for it, granted or not.
- Only the remainder is judged. An application that was too large or in pieces as filed is granted
  if what's left of it passes, and one with no blocks is refused as having nothing left.
- If several reasons apply, the first of these is recorded: nothing left, split, too small, too
  large, over the holding limit.
- A refusal is final, and uses up none of the company's holding limit.
- A company's own applications compete with each other like anyone else's.
- Filings are simultaneous only if their times agree to the nanosecond, in whatever time zone. Finer
  digits are dropped. A file with a time in a leap second (23:59:60) is refused.
- Ids and company names are matched exactly, including their case.
- In the report and in messages, a name is put in quotes if it's empty, or has a colon, a quote or a
  character that can't be seen, which is written as in `\u{a}`. So is an id with any space, and a
  company with a space at either end or two together.
- These stop the whole release: a repeated id, an unlisted company, a missing ballot, and a ballot
  that names an unknown id, repeats one from any ballot, or mixes filing times. In the command, so do
  an unknown field and a block that's repeated in one list. Only the first fault is reported,
  looking at the applications as listed, then at the ballots for an unknown id or mixed times, then
  for an id that's drawn twice, and last for a missing ballot.
- Results are in priority order. Simultaneous filings follow the ballots as they're listed, and those
  in no ballot come last, by id. Companies' notices are in the order of their first applications.
- A refusal's pieces are in the order in which the application first mentions a block of each.
- The report has a line of missed blocks for each fate, and each line keeps the application's order.
- A company that filed nothing gets no notice.
- Ground that's already held has to be listed as excluded, since `already_held` is only a count.
