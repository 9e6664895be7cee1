# Notes

## Open questions about the spec
None.

## Rules that must always hold
1. No block is granted twice, taken from excluded land, or granted to an application that didn't ask
   for it.
2. Every grant, whole or partial, is one connected piece within the size limits, and none takes a
   company over its holding limit.
3. Whoever filed first goes first, and only a recorded ballot settles a tie between rivals.
4. An application gives up an open block only for a true, recorded reason. So a later applicant gets
   a contested block only when each earlier one has such a reason.
5. Each application has one notice, which goes to its own company alone, and says who took every
   block that it missed.
6. Every list of an application's blocks, whether granted, missed or in a piece, is in the order that
   the application gave them.
7. The pieces in a refusal or a cut hold each block of the remainder exactly once. Each is
   connected, and no two share a side.
8. A release is decided just when its records are sound, so that each id means one application. A
   fault that's reported is real.
9. An application that accepts part is refused only if no lawful grant can be made from its
   remainder. Otherwise it gets exactly as many blocks of its chosen piece as the limits allow.
10. A trim keeps its piece's most wanted target, and the second most wanted too whenever one lawful
    grant could hold both. With at most one target, it keeps just the blocks nearest to its start.
11. Every name in the report or a message reads back as it was filed, look-alikes aside.

## Other rules

### Grants and limits
- Only the remainder is judged. An application that was too large or in pieces as filed is granted
  if what's left of it passes, and one with no blocks is refused as having nothing left.
- A holding limit counts the blocks that a company already holds, plus those that it's granted in
  this release. What's refused or cut uses up none of it.
- A refusal is final.
- A company's own applications compete with each other like anyone else's, so its own grant can split
  its next application. The maximum applies to each grant separately, even where they adjoin.

### Partial grants
- A piece's allowance is the smaller of the maximum grant and the room that its company has left under
  the holding limit. If that's below the minimum, the application is refused as over the holding
  limit, with the chosen piece's size as the blocks left.
- A partial grant's notice has cuts and no refusal. First is `split`, with all of the remainder's
  pieces, if it had several. Then, if the piece was trimmed, is `over_holding_limit` where the room
  was less than the maximum, or else `too_large`, with the piece's size as the blocks left.
- A target that's excluded, already granted or outside the chosen piece is passed over, and uses none
  of the allowance.
- Nearness to a trim's start is counted in steps within the piece. Equally near blocks rank as the
  application lists them.
- A trim that needs routes takes the piece's targets in turn, most wanted first, skipping any already
  kept. A route begins at the target, and ends at its first block that shares a side with what's
  kept. Each step goes to a neighbor in the piece that's one step nearer to the start, and of
  several, to the best ranked. The first route that doesn't fit in what's left of the allowance is
  dropped whole, and no later one is tried.

### Ballots and times
- The filings alone decide which ballots are needed, so one can be demanded though no draw could
  change the awards. The error names two of the rivals. The program never draws a ballot itself.
- To tell whether a company's simultaneous filings need a ballot, what it has asked for leaves out
  excluded land, and counts a block again for each application that asks for it, granted or not.
- Filings are simultaneous only if their times agree to the nanosecond, in whatever time zone. Finer
  digits are dropped.

### Faulty records
- Only the first fault is reported. The applications are looked at as listed, each for its id, its
  company, targets without `accept_part`, and then its first target that it didn't apply for. Then
  the ballots are, for an unknown id or mixed times, then for an id that's drawn twice, and last for
  a missing ballot.
- The command refuses a block that's repeated in one list, even of targets. An empty list of targets
  is the same as none.

### Names and the report
- Ids and company names are matched exactly, including their case, and have no length limit.
- In the report and in messages, a name is put in quotes if it's empty, or has a colon, a quote or a
  character that can't be seen, which is written as in `\u{a}`. So is an id with any space, and a
  company with a space at either end or two together, or with an apostrophe, straight or curly
  (U+2019), followed by `s` and a space. The blanks U+2800, U+303F, U+FFFC, U+16FE4 and U+1D159 are
  among the characters that can't be seen.
- A notice in the report has one line of missed blocks for each fate. What a partial grant gives up
  has the same fates as after a refusal.
