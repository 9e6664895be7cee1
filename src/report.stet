// The awards as text for people: the grants, and then each company's notices.
import ./awards { Awards }
import ./grid { Block, shown_block }
import ./names { shown_company, shown_id }
import ./notices { Fate, Holder, Notice }
import ./verdict { Refusal }

pub fn text_of(awards: Awards) -> Text {
  var report = "Grants\n"
  if awards.grants.is_empty() { report.add("  none\n") }
  for grant in awards.grants {
    title = "{shown_id(grant.application)} to {shown_company(grant.company)}"
    report.add("  {title}: {listed(grant.blocks)}\n")
  }

  for company, told in awards.notices {
    report.add("\nNotice to {shown_company(company)}\n")
    for notice in told { add_notice(edit report, notice) }
  }

  report
}

fn add_notice(edit report: Text, notice: Notice) {
  result = match notice.refusal {
    none => "granted {counted(notice.granted.size)}"
    some(refusal) => "refused, because {explained(refusal)}"
  }

  report.add("  {shown_id(notice.application)}: {result}\n")
  if notice.refusal is some(refusal) { add_pieces(edit report, refusal) }
  for cut in notice.cuts {
    report.add("    cut, because {explained(cut)}\n")
    add_pieces(edit report, cut)
  }

  var blocks_by_fate = Map<Fate, Set<Block>>()
  for miss in notice.missed {
    blocks_by_fate.get_or_insert(miss.fate, Set()).add(miss.block)
  }

  for fate, blocks in blocks_by_fate { report.add("    {described(fate)}: {listed(blocks)}\n") }
}

fn add_pieces(edit report: Text, reason: Refusal) {
  :split(split) = reason else return
  for piece in split.pieces { report.add("    piece: {listed(piece)}\n") }
}

fn explained(reason: Refusal) -> Text {
  match reason {
    :nothing_left => "none of its blocks were open"
    :split(why) => "what was left is in {why.pieces.size} pieces"
    :too_small(why) => "it had {counted(why.blocks_left)} left, and the minimum is {why.min_blocks}"
    :too_large(why) => "it had {counted(why.blocks_left)} left, and the maximum is {why.max_blocks}"
    :over_holding_limit(why) => "{counted(why.blocks_left)} on top of {why.held} held would pass the limit of {why.holding_limit}"
  }
}

fn described(fate: Fate) -> Text {
  match fate {
    :excluded => "excluded land"
    :lost_to_earlier_filing(holder) => "taken by {named(holder)}, which was filed earlier"
    :lost_in_ballot(holder) => "taken by {named(holder)}, which won the ballot"
    :freed_and_taken(holder) => "freed, and then taken by {named(holder)}"
    :freed_and_vacant => "freed, and still vacant"
  }
}

fn named(holder: Holder) -> Text {
  "{shown_company(holder.company)}'s {shown_id(holder.application)}"
}

fn counted(blocks: Size) -> Text {
  if blocks == 1 { "1 block" } else { "{blocks} blocks" }
}

fn listed(blocks: Set<Block>) -> Text { blocks.map(shown_block).join(" ") }
