// What the geology team supplies about a release of ground. checks.stet checks that it's sound.
part release_json

import json { Json }
import time { Timestamp }
import ./grid { Block }

pub data Release is Json {
  terms: Terms,
  applications: List<Application>,
  // Each ballot lists the ids of applications that were filed at the same time, as they were drawn.
  ballots: List<List<Text>> = [],
}

// The size limits apply to each grant, and include both ends.
pub data Terms {
  min_blocks: Size,
  max_blocks: Size,
  excluded: Set<Block> = Set(),
  companies: Map<Text, Company>,
} where 1 <= min_blocks <= max_blocks, "needs 1 <= min_blocks <= max_blocks"

// Both are numbers of blocks. What a company holds from earlier releases counts toward its limit.
pub data Company { holding_limit: Size, already_held: Size = 0 }

// How many blocks the company may be granted in the whole release, so its room before any grant.
// It's negative if the company is already over its limit.
pub fn Company.room(self) -> Int { @holding_limit - @already_held }

// The order of `blocks` and of `targets` counts, though `==` ignores it. So remove one by `retain`,
// and not by `swap_remove`.
pub data Application {
  id: Text,
  company: Text,
  filed_at: Timestamp,
  blocks: Set<Block>,
  // Whether it would take part of a remainder that can't be granted whole.
  accept_part: Bool = false,
  // Some of its blocks, most wanted first, around which that part is chosen.
  targets: Set<Block> = Set(),
}
