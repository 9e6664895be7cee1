# Reviews

## 2027-01-09, at ec64a7a
I found no wrong award, lost data, panic or slow input. There's one minor bug, in the report.

### Bug: a name with a blank character can pass for another name (minor)
The input has U+2800, the Braille blank, which shows as an empty space:

    {"terms": {"min_blocks": 1, "max_blocks": 5,
               "companies": {"Acme": {"holding_limit": 50}, "Acme\u2800": {"holding_limit": 50}}},
     "applications": [
       {"id": "E1", "company": "Acme\u2800", "filed_at": "2027-01-04T09:00:00Z", "blocks": [[0, 0]]},
       {"id": "E2", "company": "Acme", "filed_at": "2027-01-05T09:00:00Z", "blocks": [[0, 0]]}]}

- **The right answer:** `E1 to "Acme\u{2800}": (0,0)` and `Notice to "Acme\u{2800}"`. NOTES.md says
  that a name with a character that can't be seen is quoted and escaped, and README.md that no name
  can pass for other text. U+200B, U+3164 and a trailing space are all quoted.
- **What it did:** it printed the name bare. So the report has two headings that read
  `Notice to Acme`, and seems to grant Acme the block that it lost. U+1D159, another blank, does the
  same. The id `E1\u2800to\u2800Acme`, filed by Boreal, reads as `E1 to Acme to Boreal: (0,0)`.
  The awards themselves are right.

### For the owner to decide
The first three are named in NOTES.md or the code, and could hurt a user. I ran each of the four.
1. **A trim can give a target to a rival, though a lawful grant has room for it** (open question 1 in
   NOTES.md). The minimum is 2 and the maximum 4. Acme files (0,0) to (5,0), and Boreal later files
   (4,0) (5,0).
   - With the targets (2,0) (5,0), Acme gets (0,0) to (3,0), and Boreal gets (5,0). (2,0) to (5,0)
     would have been lawful. This is the harm that the last ticket set out to end.
   - Listing one more target can cost a better one. With (2,0) (4,0), Acme keeps both. With
     (2,0) (4,0) (0,0), it keeps its third choice, and Boreal gets its second. The notice says only
     that 6 blocks were over the maximum.
2. **Ground that's already held is granted again unless it's listed as excluded.** A release in which
   Boreal has `already_held: 1` and nothing is excluded is decided with no warning. Should it be?
3. **A library caller doesn't get the command's checks on input.** With `Timestamp.parse`, as in
   README.md's sample, a filing at 2016-12-31T23:59:60.5Z loses its block to one at
   2017-01-01T00:00:00.2Z, "which was filed earlier". With `json.decode<Release>`, a misspelled
   `"exclude"` is skipped, and its land is granted. The command refuses a leap second and an unknown
   field.
4. **Names that look alike aren't marked.** `Acme` with a Cyrillic first letter (U+0410) is a separate
   company, and is printed bare beside the real one. NOTES.md allows that, but README.md's "no name
   can pass for other text" promises more. The team would have to list both names in the terms.

### What I tried
- 10,000 drawn releases against my own model of NOTES.md and the ticket, with ties across time zones,
  missing ballots, holding limits and blocks at the ends of the integers. They had 6,846 trims, of
  which 2,518 had to be grown. The JSON and the report's lists of blocks all agreed.
- About 30 forms of time, 50 faulty or odd JSON files (repeated keys, nulls, fractions, huge numbers,
  deep nesting, other encodings, cut short, twice over), and 25 odd names.
- A link, a folder, a slow pipe, closed input and output, and the program piped into itself.
- The library from another project, with an empty release, a problem, and a round trip through JSON.
- A million blocks in 12 shapes, among them coordinates that are multiples of 2^32, shuffled targets,
  and a million applications in one ballot. None took 3 seconds. The most memory was 1.4 GB, where
  each application also had a company of its own, against README.md's 1.1 GB.

## 2027-01-09, a second look, at 9f847e3
I found no new bug. The code hasn't changed, so the bug and the four questions above still stand.

### For the owner to decide
I ran each of these.
1. **In the library, withdrawing a target can reorder the others.** `targets` is a ranking, but its
   type is a `Set`, and README.md doesn't warn of that. The minimum is 1 and the maximum 2, and Acme
   files (0,0) to (5,0) with the targets (2,0) (0,0) (5,0). If the caller drops (2,0) by `retain`,
   Acme gets (0,0) (1,0). If by `swap_remove`, the last target becomes the first, and Acme gets
   (4,0) (5,0). The two releases are equal by `==`, so a caller who compares them sees no change.
2. **A company's own grant can split its next application.** The minimum is 2 and the maximum 6.
   Acme is granted (2,0) (3,0), and then files (0,0) to (5,0) without accepting part. That's refused
   as in 2 pieces, and Boreal, filing later, gets (0,0) (1,0). Yet Acme would have held one row of 6.
   NOTES.md allows it, as a company's applications compete like anyone else's.
3. **Adjoining filings get round the maximum.** With a maximum of 4, Acme files (0,0) to (3,0) and
   (4,0) to (7,0) at once, and gets all 8 ahead of Boreal. Only the holding limit stops that.
4. **More names that can mislead,** to go with the bug and question 4 above:
   - `Soci\u00e9t\u00e9` and `Socie\u0301te\u0301` are one name in two Unicode forms, which can arise
     by accident. If the terms list both, each has its own holding limit, and both print as `Société`.
   - A company named `Acme's E7, which won the ballot, and then by Boreal` isn't quoted. A rival is
     told `taken by Acme's E7, which won the ballot, and then by Boreal's E1, which was filed earlier`.
   - U+303F, U+FFFC and U+16FE4 aren't quoted either, and a font may draw them blank.
5. **README.md's sample doesn't show how to read a `Problem`.** Left uncaught, as it is there, a
   repeated id prints `error: Problem` and a trace, but neither the fault nor the id.
   `problem.message()` gives both, and README.md never mentions it.

### What I tried
- The tickets' promises of unchanged output, against builds of the old commits: 5,000 drawn releases
  with at most one target (3b00e89), and 3,000 with no partial grants (245da0f). The report and the
  JSON matched byte for byte. The last ticket's six cases are right too.
- On 5,000 more, the whole report against one that I wrote from the JSON, and the same release listed
  in another order. With their ballots thinned, 2,655 rightly stopped, and the other 2,345 kept their
  awards. In 4,934 that I then spoiled in up to four ways, the fault reported was NOTES.md's first.
- The order of 200,000 times from the years 1 to 9999, with any offset and fractions of up to 25
  digits. Every Unicode character in an id and a company, all of which came back intact in the JSON.
- 15 more shapes of up to a million blocks, as a report and as JSON, among them a million excluded,
  a thousand rivals for the same ground, and 250,000 ballots. None took 2 seconds or 1 GB.
- Odd arguments and file names, non-blocking pipes, an output file that hits its size limit, and
  misshapen blocks and fields. From another project, matching on cuts and fates, and reading `Awards`
  back from JSON.
