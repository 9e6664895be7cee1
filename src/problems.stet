// The ways in which a release's records can be wrong, and how each is worded.
import ./grid { Block, shown_block }
import ./names { shown_company, shown_id }

// A fault in the records, which stops the whole release from being decided.
pub type Problem =
  | repeated_id(id: Text)
  | unknown_company(id: Text, company: Text)
  | targets_without_part(id: Text)
  | unknown_target(id: Text, target: Block)
  | unknown_in_ballot(id: Text)
  | not_simultaneous(first: Text, second: Text)
  | drawn_twice(id: Text)
  | overlap_needs_ballot(first: Text, second: Text)
  | limit_needs_ballot(first: Text, second: Text)

pub fn Problem.message(self) -> Text {
  match self {
    :repeated_id(id) => "two applications have the id {shown_id(id)}"
    :unknown_company(id, company) =>
      "{shown_id(id)} was filed by {shown_company(company)}, which isn't among the companies"
    :targets_without_part(id) => "{shown_id(id)} has targets but doesn't accept part"
    :unknown_target(id, target) =>
      "{shown_id(id)} has the target {shown_block(target)}, which isn't among its blocks"
    :unknown_in_ballot(id) => "a ballot names {shown_id(id)}, which isn't an application"
    :not_simultaneous(a, b) => "{both(a, b)} are in one ballot, but weren't filed at the same time"
    :drawn_twice(id) => "{shown_id(id)} appears twice in the ballots"
    :overlap_needs_ballot(a, b) =>
      "{both(a, b)} were filed at the same time and overlap, so one ballot has to order them"
    :limit_needs_ballot(a, b) =>
      "{both(a, b)} were filed at the same time by a company that asks for more than it may hold, "
        + "so one ballot has to order them"
  }
}

fn both(a: Str, b: Str) -> Text { "{shown_id(a)} and {shown_id(b)}" }
