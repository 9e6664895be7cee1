// What the geology team supplies about a release of ground, and the ways in which it can be wrong.
import json { Json }
import time { Timestamp }
import ./soundness
import ./grid { Block, shown_block }
import ./names { shown_company, shown_id }

pub data Release is Json {
  terms: Terms,
  applications: List<Application>,
  // Each ballot lists the ids of applications that were filed at the same time, as they were drawn.
  ballots: List<List<Text>> = [],
}

// The size limits apply to each grant, and include both ends.
pub data Terms {
  min_blocks: Size,
  max_blocks: Size,
  excluded: Set<Block> = Set(),
  companies: Map<Text, Company>,
} where 1 <= min_blocks <= max_blocks, "needs 1 <= min_blocks <= max_blocks"

// Both are numbers of blocks. What a company holds from earlier releases counts toward its limit.
pub data Company { holding_limit: Size, already_held: Size = 0 }

// How many blocks the company may be granted in the whole release, so its room before any grant.
// It's negative if the company is already over its limit.
pub fn Company.room(self) -> Int { @holding_limit - @already_held }

// The order of `blocks` and of `targets` counts, though `==` ignores it. So remove one by `retain`,
// and not by `swap_remove`.
pub data Application {
  id: Text,
  company: Text,
  filed_at: Timestamp,
  blocks: Set<Block>,
  // Whether it would take part of a remainder that can't be granted whole.
  accept_part: Bool = false,
  // Some of its blocks, most wanted first, around which that part is chosen.
  targets: Set<Block> = Set(),
}

// An application is read from JSON by way of this, so that its time is checked as it was written.
data WrittenApplication {
  id: Text,
  company: Text,
  filed_at: WrittenTime,
  blocks: Set<Block>,
  accept_part: Bool = false,
  targets: Set<Block> = Set(),
}

pub WrittenApplication is Json { omits_defaults = true }

pub Application is Json

pub Application is StandIn {
  fn stand_in(self) -> WrittenApplication {
    Application { id, company, filed_at: time, blocks, accept_part, targets } = self
    WrittenApplication { id, company, filed_at: WrittenTime { time }, blocks, accept_part, targets }
  }

  fn from_stand_in(take written: WrittenApplication) -> Application? {
    WrittenApplication { id, company, filed_at, blocks, accept_part, targets } = take written
    Application { id, company, filed_at: filed_at.time, blocks, accept_part, targets }
  }
}

data WrittenTime { time: Timestamp }

WrittenTime is Shown, FromText {
  misfit = "must be a date and time, such as 2026-01-02T03:04:05Z, and not in a leap second"

  fn text(self) -> Text { @time.text() }

  // `Timestamp.parse` moves a leap second into the next one, which could put it behind a later
  // filing.
  fn read(text: Str) -> WrittenTime? {
    seconds = try text.split(':').get(2)
    if seconds.starts_with("60") { return none }
    WrittenTime { time: Timestamp.parse(text) catch _ { return none } }
  }
}

// A fault in the records, which stops the whole release from being decided.
pub type Problem =
  | repeated_id(id: Text)
  | unknown_company(id: Text, company: Text)
  | targets_without_part(id: Text)
  | unknown_target(id: Text, target: Block)
  | unknown_in_ballot(id: Text)
  | not_simultaneous(first: Text, second: Text)
  | drawn_twice(id: Text)
  | overlap_needs_ballot(first: Text, second: Text)
  | limit_needs_ballot(first: Text, second: Text)

pub fn Problem.message(self) -> Text {
  match self {
    :repeated_id(id) => "two applications have the id {shown_id(id)}"
    :unknown_company(id, company) =>
      "{shown_id(id)} was filed by {shown_company(company)}, which isn't among the companies"
    :targets_without_part(id) => "{shown_id(id)} has targets but doesn't accept part"
    :unknown_target(id, target) =>
      "{shown_id(id)} has the target {shown_block(target)}, which isn't among its blocks"
    :unknown_in_ballot(id) => "a ballot names {shown_id(id)}, which isn't an application"
    :not_simultaneous(a, b) => "{both(a, b)} are in one ballot, but weren't filed at the same time"
    :drawn_twice(id) => "{shown_id(id)} appears twice in the ballots"
    :overlap_needs_ballot(a, b) =>
      "{both(a, b)} were filed at the same time and overlap, so one ballot has to order them"
    :limit_needs_ballot(a, b) =>
      "{both(a, b)} were filed at the same time by a company that asks for more than it may hold, "
        + "so one ballot has to order them"
  }
}

fn both(a: Str, b: Str) -> Text { "{shown_id(a)} and {shown_id(b)}" }

// Checks that the records refer to each other properly.
internal fn Release.check(self) {
  claim succeeds == soundness.is_consistent(self)
  claim if fails problem { soundness.is_true(problem, self) }

  var filing_times = Map<Text, Timestamp>()
  for application in @applications {
    id = application.id
    if filing_times.has(id) { fail Problem.repeated_id(id) }
    filing_times[id] = application.filed_at

    // If this were allowed, a company could escape its holding limit by a misspelled name.
    if not @terms.companies.has(application.company) {
      fail Problem.unknown_company(id, application.company)
    }

    application.check_targets()
  }

  for ballot in @ballots { @check_ballot(ballot, filing_times) }
}

fn Application.check_targets(self) {
  claim succeeds == soundness.has_sound_targets(self)

  if not @accept_part and not @targets.is_empty() { fail Problem.targets_without_part(@id) }
  if @targets.keys().first_where(target => not @blocks.has(target)) is some(target) {
    fail Problem.unknown_target(@id, target)
  }
}

spec fn are_times_of(filing_times: Map<Text, Timestamp>, applications: [Application]) -> Bool {
  (every filed in applications { filing_times.get(filed.id) == filed.filed_at })
    and every id, _ in filing_times {
      any filed in applications { filed.id == id }
    }
}

// A ballot among different filing times means that either it or a time was recorded wrongly.
fn Release.check_ballot(self, ballot: [Text], filing_times: Map<Text, Timestamp>) {
  proved require @ballots.has(ballot), are_times_of(filing_times, @applications)
  claim succeeds == soundness.is_of_one_time(ballot, @applications)
  claim if fails problem { soundness.is_true(problem, self) }

  for id in ballot {
    filed_at = filing_times.get(id) else fail Problem.unknown_in_ballot(id)
    if filing_times.get(ballot[0]) != filed_at { fail Problem.not_simultaneous(ballot[0], id) }
  }
}
