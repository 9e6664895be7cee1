# Notes

## Open questions about the spec
None.

## Rules that must always hold
1. No block is granted twice.
2. Nobody is granted excluded land, or a block that they didn't apply for.
3. Every grant, whole or partial, is one connected piece within the size limits.
4. No grant takes a company over its holding limit.
5. Whoever filed first goes first, and only a recorded ballot settles a tie between rivals.
6. A later applicant gets a contested block only when each earlier one has a recorded reason for
   being unable to keep it, and that reason is true.
7. Each company is told who took every block that it missed.
8. Every list of an application's blocks, whether granted, missed or in a piece, is in the order that
   the application gave them.
9. The pieces in a refusal or a cut hold each block of the remainder exactly once. Each is
   connected, and no two share a side.
10. A release is decided just when its records are sound, and a fault that's reported is real.
11. In a release that's decided, each id means one application, and only its own company gets its
    notice, once.
12. An application that accepts part is refused only if no lawful grant can be made from its
    remainder. Otherwise it gets as many blocks of its chosen piece as the limits allow.
13. Every block that a partial grant gives up has a true recorded reason.
14. A trimmed grant has exactly its allowance of blocks. It has its piece's most wanted target, and
    the second most wanted too whenever one lawful grant could hold both.
15. With at most one target, a trim keeps just the blocks that are nearest to its start.
16. Every name in the report or a message reads back as it was filed, look-alikes aside.

## Other rules
- Unless its application accepts part, a remainder that's split, or over a size or holding limit, is
  refused whole.
- A remainder that passes is granted whole, whatever its targets. If one fails and its application
  accepts part, then at its own turn:
  1. Only pieces of at least the minimum size count. If there's none, it's refused like any other.
  2. The piece with the most wanted target is chosen. If none has a target, it's the largest, and
     among equals the one that the application mentions first.
  3. Its allowance is the smaller of the maximum grant and its company's room under the holding
     limit. If that's below the minimum, it's refused as over the holding limit, with the chosen
     piece's size as the blocks left.
  4. A piece within the allowance is granted. A larger one is trimmed to exactly the allowance. Its
     start is its most wanted target, or else its block that's listed first. Its targets rank first,
     most wanted first. Its other blocks follow, by fewest steps from the start within the piece,
     and among equally near ones as they're listed. The trim keeps the blocks that rank best.
  5. If those wouldn't be one connected piece, it keeps the start instead. Then it takes the piece's
     other targets in turn, most wanted first, skipping any already kept, and keeps each with its
     route. A route begins at the target, and ends at its first block that shares a side with what's
     kept. Each step goes to a neighbor in the piece that's one step nearer to the start, and of
     several, to the best ranked.
  6. The first route that doesn't fit in what's left of the allowance is dropped whole, and no later
     route is tried. What's kept then grows to the allowance, each time by the best ranked block
     that shares a side with it. No better grant is searched for.
- A target that's excluded, already granted or outside the chosen piece is passed over, and uses none
  of the allowance.
- A partial grant's notice has cuts and no refusal. First is `split`, with all of the remainder's
  pieces, if it had several. Then, if the piece was trimmed, is `over_holding_limit` where the room
  was less than the maximum, or else `too_large`, with the piece's size as the blocks left. No other
  notice has cuts.
- Only the blocks granted count toward a holding limit. What a partial grant gives up is freed, and
  has the same fates as after a refusal.
- A holding limit counts a company's blocks: those that it already holds, plus all of its grants in
  this release.
- Blocks connect only if they share a side. Corners don't connect.
- If simultaneous rivals have no ballot, nothing is awarded, and the error names two of them. The
  program never draws a ballot or breaks such a tie by itself.
- The filings alone decide which ballots are needed, so one can be demanded though no draw could
  change the awards.
- To tell whether a company's simultaneous filings need a ballot, what it has asked for leaves out
  excluded land, and counts a block again for each application that asks for it, granted or not.
- Only the remainder is judged. An application that was too large or in pieces as filed is granted
  if what's left of it passes, and one with no blocks is refused as having nothing left.
- If several reasons apply, the first of these is recorded: nothing left, split, too small, too
  large, over the holding limit.
- A refusal is final, and uses up none of the company's holding limit.
- A company's own applications compete with each other like anyone else's, so its own grant can split
  its next application.
- The maximum applies to each grant separately, even where a company's grants adjoin.
- Filings are simultaneous only if their times agree to the nanosecond, in whatever time zone. Finer
  digits are dropped. A file with a time in a leap second (23:59:60) is refused.
- Ids and company names are matched exactly, including their case, and have no length limit.
- In the report and in messages, a name is put in quotes if it's empty, or has a colon, a quote or a
  character that can't be seen, which is written as in `\u{a}`. So is an id with any space, and a
  company with a space at either end or two together, or with an apostrophe, straight or curly
  (U+2019), followed by `s` and a space. The blanks U+2800, U+303F, U+FFFC, U+16FE4 and U+1D159 are
  among the characters that can't be seen.
- These stop the whole release: a repeated id, an unlisted company, targets without `accept_part`, a
  target that isn't among its application's blocks, a missing ballot, and a ballot that names an
  unknown id, repeats one from any ballot, or mixes filing times. In the command, so do an unknown
  field and a block that's repeated in one list, even of targets. An empty list of targets is the
  same as none.
- Only the first fault is reported. The applications are looked at as listed, each for its id, its
  company, targets without `accept_part`, and then its first target that it didn't apply for. Then
  the ballots are, for an unknown id or mixed times, then for an id that's drawn twice, and last for
  a missing ballot.
- Results are in priority order. Simultaneous filings follow the ballots as they're listed, and those
  in no ballot come last, by id. Companies' notices are in the order of their first applications.
- A remainder's pieces are in the order in which the application first mentions a block of each.
- The report has a line of missed blocks for each fate, and each line keeps the application's order.
- A company that filed nothing gets no notice.
- Ground that's already held has to be listed as excluded, since `already_held` is only a count.
