// The library as other projects see it. Each type is described in the module that declares it.
pub module

import ./src/awards
import ./src/grid
import ./src/notices
import ./src/problems
import ./src/release
import ./src/soundness
import ./src/verdict

// What goes in.
pub type Release = release.Release
pub type Terms = release.Terms
pub type Company = release.Company
pub type Application = release.Application
pub type Block = grid.Block

// What comes out.
pub type Awards = awards.Awards
pub type Grant = awards.Grant
pub type Notice = notices.Notice
pub type Miss = notices.Miss
pub type Fate = notices.Fate
pub type Holder = notices.Holder
pub type Refusal = verdict.Refusal
pub type Split = verdict.Split
pub type TooSmall = verdict.TooSmall
pub type TooLarge = verdict.TooLarge
pub type OverHoldingLimit = verdict.OverHoldingLimit
pub type Problem = problems.Problem

// Returns the release's grants and notices. It fails, and awards nothing, if the records are
// faulty.
pub fn award(records: Release) -> Awards fails Problem {
  claim never panics
  claim terminates
  claim succeeds == soundness.is_sound(records)
  claim if fails problem { soundness.is_true(problem, records) }

  // So all that's claimed of `awards.award` holds here too.
  claim if succeeds { identical(result, awards.award(records)) }

  awards.award(records)
}
