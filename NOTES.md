# Notes

## Open questions about the spec
1. **Does an application that breaks into pieces keep one of them?** No. The spec frees a failed
   remainder and gives no way to choose a piece, so all of it is freed. This means that losing one
   block can cost an applicant the rest.
2. **Is a remainder that is over a size or holding limit trimmed to fit?** No, for the same reason.
   It is refused whole.
3. **What does a holding limit count?** Blocks for each company: those that it already holds, plus
   all of its grants in this release.
4. **Do blocks that meet at a corner connect?** No. They have to share a side.
5. **What if simultaneous rivals have no ballot?** Nothing is awarded, and the error names two of
   them. The program never draws a ballot or breaks such a tie by itself.

## Rules that must always hold
1. No block is granted twice.
2. Nobody is granted excluded land, or a block that they didn't apply for.
3. Every grant is one connected piece within the size limits.
4. No grant takes a company over its holding limit.
5. Whoever filed first goes first, and only a recorded ballot settles a tie between rivals.
6. A later applicant gets a contested block only when each earlier one has a recorded reason for
   being unable to keep it, and that reason is true.
7. Each company is told who took every block that it missed.
