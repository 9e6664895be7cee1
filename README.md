# Overlapping Exploration Claims

When ground is released for mineral exploration, several companies often apply for the same parts of
it. This program is for the geology team that has to decide who gets what. The team supplies the
applications and the terms of the release. The program awards the ground by filing priority, and
tells each company who took whatever it missed. It's a Stet library, with a small command that
drives it.

## How a release is decided
The map is a grid of *blocks*, each named by its column and row. Blocks are connected if they share a
side, and a corner isn't enough. A *piece* is a set of blocks that are all connected in that way.

An *application* asks for some blocks. Applications take their turns in order of filing time. If
rivals filed at the same time, the team draws a *ballot*, and records the order that it gave.

At its turn, an application's *remainder* is what it asked for, less excluded land and blocks that
are already granted. The remainder is granted whole if it's one piece, is within the smallest and the
largest size for a grant, and keeps the company within its *holding limit*, which is the most blocks
that it may hold in all. Otherwise it's refused with a reason, and freed for later applicants.

An applicant may say that it accepts part instead, and may list *targets*, which are the blocks that
it wants most. If its remainder can't be granted whole, it then gets one piece, chosen by its
targets, and only the rest is freed. If that piece is over a limit, it's *trimmed* to fit. The
reasons why such a grant couldn't be whole are called its *cuts*.

A trim keeps the piece's most wanted target, and the second most wanted too whenever one lawful grant
could hold both. Where targets lie apart, it joins each to what's kept by a *route* of blocks toward
the first, most wanted first, until a route doesn't fit. It doesn't search for a better grant, so a
third or later target can still be given up though some grant had room for it. [NOTES.md](NOTES.md)
has the finer rules.

## The command
This release is in [examples/river-bend.json](examples/river-bend.json). Acme applies for a row of six
blocks, one of which is excluded, and accepts part. The next day, Boreal applies for two.

```json
{
  "terms": {
    "min_blocks": 2,
    "max_blocks": 3,
    "excluded": [[1, 0]],
    "companies": {"Acme": {"holding_limit": 50}, "Boreal": {"holding_limit": 50}}
  },
  "applications": [
    {"id": "E1", "company": "Acme", "filed_at": "2027-01-04T09:00:00+08:00",
     "blocks": [[0, 0], [1, 0], [2, 0], [3, 0], [4, 0], [5, 0]],
     "accept_part": true, "targets": [[5, 0], [2, 0]]},
    {"id": "E2", "company": "Boreal", "filed_at": "2027-01-05T09:00:00+08:00",
     "blocks": [[2, 0], [2, 1]]}
  ]
}
```

To build the command and decide the release, run these in the project's folder:

```sh
stet build
tmp/main examples/river-bend.json
```

The second command prints a report, which lists the grants, and then has a *notice* for each application,
under its company's name:

```text
Grants
  E1 to Acme: (3,0) (4,0) (5,0)
  E2 to Boreal: (2,0) (2,1)

Notice to Acme
  E1: granted 3 blocks
    cut, because what was left is in 2 pieces
    piece: (0,0)
    piece: (2,0) (3,0) (4,0) (5,0)
    cut, because it had 4 blocks left, and the maximum is 3
    freed, and still vacant: (0,0)
    excluded land: (1,0)
    freed, and then taken by Boreal's E2: (2,0)

Notice to Boreal
  E2: granted 2 blocks
```

The excluded block splits Acme's row in two, so it gets the piece that has its most wanted target,
(5,0). That piece has four blocks and the maximum is three, so the trim frees (2,0), which Boreal
then takes. [examples/copper-ridge.json](examples/copper-ridge.json) is a larger example, with a
ballot and two refusals.

With no file, the command reads standard input. With `--json`, it prints the same awards for other
programs to read. There a partial grant's notice has a list, `cuts`, each in the same form as a
`refusal`. Other notices don't have that field.

### The input
A block is written `[column, row]`, in whole numbers that may be negative.

| Field | What it holds |
|-|-|
| `terms.min_blocks`, `terms.max_blocks` | The smallest and the largest grant |
| `terms.excluded` | Blocks that nobody may have. Optional |
| `terms.companies` | For each applicant's name, its `holding_limit` in blocks, and optionally how many it has `already_held` |
| `applications` | Each has an `id`, a `company`, its `blocks`, and `filed_at`, an RFC 3339 time with an offset, which can't be in a leap second |
| an application's `accept_part` | Whether it would take part of a remainder that can't be granted whole. False by default |
| an application's `targets` | Some of its blocks, most wanted first. Optional, and only with `accept_part` |
| `ballots` | Each lists the ids of simultaneous applications, with the winner first. Optional |

Two simultaneous applications have to be in the same ballot if they share a block that isn't
excluded. So do two from one company, if its applications up to that time together ask for more
than it may hold. One ballot of everything that was filed at that time always suffices.

**List ground that's already held as excluded,** or it can be granted again. `already_held` is only a
count.

### Names
A name is put in quotes if it has a character that can't be seen, as in `"Acme\u{2800}"`, or if it
would be unclear where it ends, as in `"Miner's Rest"'s E1`. Look-alikes are different names, and
aren't marked. So `Acme` with a Cyrillic first letter, or `Société` in another Unicode form, is
another company with a holding limit of its own, though it prints alike. The JSON has every name as
it was filed.

### Exit codes, time and memory
The command exits with 0 once the release is decided, 1 if the records are faulty, 2 for a wrong
option or input that can't be read, and 3 if output was lost. If the reader of a pipe goes away, it
ends quietly with 141.

A million blocks take one to three seconds and up to 500 MB. A million applications of one block each
take 1.1 GB, or 1.4 GB if each has a company of its own. Very long names take more.

## The library
`claims.award` takes a `Release` and returns its grants and notices, or fails with a `Problem`, whose
`message()` says what's wrong with the records. It reads and writes nothing.
[claims.stet](claims.stet) lists the types. In your own project, run
`stet add THIS_FOLDER geology/claims`, and then:

```stet
import time { Timestamp }
import geology/claims { Application, Block, Company, Release, Terms }

fn main() -> u8 {
  var terms = Terms { min_blocks: 1, max_blocks: 70, companies: Map() }
  terms.companies["Acme"] = Company { holding_limit: 200 }
  application = Application {
    id: "E1",
    company: "Acme",
    filed_at: Timestamp.parse("2027-01-04T09:00:00Z"),
    blocks: Set.of([Block { column: 0, row: 0 }, Block { column: 1, row: 0 }]),
  }

  awarded = claims.award(Release { terms, applications: [application] }) catch problem {
    Console.print(problem.message())
    return 1
  }

  for grant in awarded.grants { Console.print("{grant.company} gets {grant.blocks.size} blocks") }
  0
}
```

**The order of an application's `targets` and of its `blocks` counts, though `==` ignores it.** Both
are Sets. The order of the targets says which are most wanted, and that of the blocks settles ties.
So two releases can compare as equal and get different grants. To see a change of order, compare
their `keys()`, or the releases' JSON.

Don't remove a target or a block with `swap_remove`, which moves the last one into the gap, so that
the least wanted target can become the most wanted. `retain` keeps the rest in order:

```stet
fn withdraw_target(edit application: Application, target: Block) {
  application.targets.retain(block => block != target)
}
```

## What's proved
What's proved holds for every input, and `stet prove` checks it. The proofs cover `claims.award`,
from the `Release` that it's given to the `Awards` or `Problem` that comes back. They assume that
memory doesn't run out, and they stop short of the command.

They're about one release, and take its records as given. So ground from an earlier release can be
granted again unless it's listed as excluded. And if you call the library, reading the records is up
to you: `Timestamp.parse` moves a leap second into the next second, and `json.decode` skips a
misspelled field. The command refuses both.

For every release:
- It's decided if its records are sound. Otherwise nothing is awarded. Sound means that:
  - ids are distinct, and every applicant is among the companies
  - an application has targets only if it accepts part, and only among its own blocks
  - each ballot names applications of one filing time, and no application is drawn twice
  - no ballot is missing, by the rule under "The input".
- A reported problem is true of the records that it names. If it's a target outside the application's
  blocks, it's the first such target.
- The call always ends, and never panics.

For every release that's decided:
- No block is granted twice, taken from excluded land, or granted to an application that didn't ask
  for it.
- Every grant, whole or partial, is one connected piece within the size limits, and none takes a
  company over its holding limit.
- Every application is decided once, in order of filing time. Simultaneous ones follow the ballots as
  they're listed, and those in no ballot come last, by id. The grants are listed in that order.
- When simultaneous applications want the same open block, a ballot decides which is offered it
  first. A ballot also decides which of a company's simultaneous applications goes first, whenever
  the one that goes second is refused or cut for the holding limit.
- A remainder that meets every condition is granted whole, with no cuts.
- Any other remainder is refused if its application doesn't accept part, or if it has no piece of the
  minimum size. The reason given is the first of these that's true: nothing left, split, too small,
  too large, over the holding limit.
- An application that accepts part is refused only if no selection of its remainder's blocks would be
  a lawful grant. Otherwise it gets as many blocks of its chosen piece as the limits allow.
- The chosen piece is the one with the most wanted target, among those of at least the minimum size.
  If none of those has a target, it's the first of the largest.
- Every partial grant has at least one cut. Its cuts, or its refusal if the company has too little
  room under its holding limit, are the ones that NOTES.md's rules give, with true numbers.
- A trim keeps the piece's most wanted target, or its first block if it has no target. That block is
  the *start*.
- A trim ranks the piece's targets first, most wanted first, and then its other blocks, nearest to
  the start first. It keeps the best ranked blocks if they make one connected piece, as they always
  do with one target or none.
- If they don't, it keeps the start, and then each other target with the route that NOTES.md's rules
  give, up to the first route that doesn't fit. The grant then grows, each time by the best ranked
  block that touches it.
- A trim keeps the piece's second most wanted target whenever any connected part of the piece, no
  larger than the limits allow, has both it and the start. No such promise is made of a later target.
- A later applicant gets a contested block only when every earlier applicant for it was refused or
  cut in those ways.
- A company has one notice for each of its own applications, in priority order, and no others.
  Companies are listed in the order of their first applications.
- A notice lists exactly the blocks that its application missed. For each, it truly says who got it,
  or that it's excluded or still vacant. A block that was "lost in a ballot" went to an application
  which a recorded ballot drew ahead of this one.
- When a remainder is refused or cut as split, its pieces hold each of its blocks exactly once. Each
  piece is connected, and no two share a side.
- Granted blocks, missed blocks and each piece's blocks are in the order that the application gave
  them. The pieces are in the order in which it first mentions a block of each.

## What's only tested
These are tried on examples and on generated input, by `stet test --scripts`:
- That simultaneous applications which aren't rivals get the same awards in any order, so that no
  ballot among them could matter. That's compared with a slow model on generated releases, as the
  whole result is.
- Which problem is reported, when the records have several.
- Reading the JSON, including that its times keep their order, and its refusal of unknown fields and
  repeated blocks.
- Writing the JSON, the report and the error messages, including that they leave no block out and
  keep the blocks in order, and that every name reads back as it was filed, look-alikes aside.
- That the command's example runs as shown, and that another project can add the library and run the
  samples above.
- The exit codes, that the command doesn't crash, and that it copes with a million blocks.

## What's checked at run time
As the terms are made, it's checked that `1 <= min_blocks <= max_blocks`, and that no limit or holding
is negative. The command refuses a file that breaks these, and a caller's own code that does so
panics.
