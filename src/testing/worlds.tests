// Generates releases of a 4 by 3 map, for any test that takes a `World`.
import random
import time { Timestamp }
import ../grid { Block }
import ../release { Application, Company, Release, Terms }
import ./samples { one_day }

pub type Applicant = acme | boreal | cobalt
pub type Column = Int where 0 <= it <= 3
pub type Row = Int where 0 <= it <= 2
pub type Few = Int where 0 <= it <= 2
pub type Several = Int where 0 <= it <= 12
pub type Spot = (Column, Row)

// An application for the rectangle between two corners, with the `flipped` blocks added or removed.
pub data Filing {
  by: Applicant,
  day: Few,
  lot: u8,
  corners: (Spot, Spot),
  flipped: [Spot?; 2],
  shuffle_seed: u8?,
  accept_part: Bool,
  targets: [Spot?; 3],
}

pub data World {
  min_blocks_above_one: Few,
  size_range: Several,
  excluded: [Spot?; 2],
  limits_and_holdings: [(Several, Few); 3],
  filings: [Filing?; 7],
}

fn block_at(spot: Spot) -> Block { Block { column: spot.0, row: spot.1 } }

fn Filing.blocks(self) -> Set<Block> {
  (a, b) = @corners
  var blocks = Set<Block>()
  for row in min(a.1, b.1)..=max(a.1, b.1) {
    for column in min(a.0, b.0)..=max(a.0, b.0) { blocks.add(Block { column, row }) }
  }

  for block in @flipped.filter_map(spot => block_at(try spot)) {
    if not blocks.swap_remove(block) { blocks.add(block) }
  }

  var rng = random.new(@shuffle_seed else return blocks), shuffled = blocks.keys()
  rng.shuffle(edit shuffled)
  Set.of(shuffled)
}

fn Filing.sound_targets(self) -> Set<Block> {
  wanted = @targets.filter_map(spot => block_at(try spot))
  Set.of(wanted.filter(block => @accept_part and @blocks().has(block)))
}

pub fn World.terms(self) -> Terms {
  var companies = Map<Text, Company>()
  for at, (holding_limit, already_held) in @limits_and_holdings {
    companies[Applicant.all[at].name] = Company { holding_limit, already_held }
  }

  min_blocks = 1 + @min_blocks_above_one
  excluded = Set.of(@excluded.filter_map(spot => block_at(try spot)))
  Terms { min_blocks, max_blocks: min_blocks + @size_range, excluded, companies }
}

// The applications by day, and then as their lots were drawn.
pub fn World.queue(self) -> List<Application> {
  var queue = List<(Int, u8, Application)>()
  for at, slot in @filings {
    filing = slot else continue
    filed_at = Timestamp.from_nanos(filing.day * one_day)
    application = Application {
      id: "E{at}",
      company: filing.by.name,
      filed_at,
      blocks: filing.blocks(),
      accept_part: filing.accept_part,
      targets: filing.sound_targets(),
    }

    queue.push((filing.day, filing.lot, application))
  }

  queue.sorted_by(entry => (entry.0, entry.1)).map(entry => entry.2)
}

// Each day has one ballot, of the applications that `is_drawn` picks.
pub fn World.release(self, is_drawn: fn(Application) -> Bool) -> Release {
  queue = @queue()
  var ballots = List<List<Text>>()
  for tied in queue.chunks_by(each => each.filed_at) {
    ballots.push(tied.filter(is_drawn).map(each => each.id))
  }

  Release { terms: @terms(), applications: queue.sorted_by(each => each.id), ballots }
}
