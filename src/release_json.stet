// How an application and its filing time are read from JSON, and written to it.
part of release

// An application is read from JSON by way of this, so that its time is checked as it was written.
data WrittenApplication {
  id: Text,
  company: Text,
  filed_at: WrittenTime,
  blocks: Set<Block>,
  accept_part: Bool = false,
  targets: Set<Block> = Set(),
}

pub WrittenApplication is Json { omits_defaults = true }

pub Application is Json

pub Application is StandIn {
  fn stand_in(self) -> WrittenApplication {
    Application { id, company, filed_at: time, blocks, accept_part, targets } = self
    WrittenApplication { id, company, filed_at: WrittenTime { time }, blocks, accept_part, targets }
  }

  fn from_stand_in(take written: WrittenApplication) -> Application? {
    WrittenApplication { id, company, filed_at, blocks, accept_part, targets } = take written
    Application { id, company, filed_at: filed_at.time, blocks, accept_part, targets }
  }
}

data WrittenTime { time: Timestamp }

WrittenTime is Shown, FromText {
  misfit = "must be a date and time, such as 2026-01-02T03:04:05Z, and not in a leap second"

  fn text(self) -> Text { @time.text() }

  // `Timestamp.parse` moves a leap second into the next one, which could put it behind a later
  // filing.
  fn read(text: Str) -> WrittenTime? {
    seconds = try text.split(':').get(2)
    if seconds.starts_with("60") { return none }
    WrittenTime { time: Timestamp.parse(text) catch _ { return none } }
  }
}
