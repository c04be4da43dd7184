// What a plugin suggests. Its positions are those of the text that the plugin was shown.
import ./document { Ticket }
import ./span { Span }
import ./work { item_weight }

// It's kept in this shape from its plugin's line until the reply is made.
pub data Answer {
  id: Ticket,
  edits: List<Proposal> = [],
  hints: List<Proposal> = [],
  groups: List<Group> = [],
}

pub spec fn Answer.is_empty(self) -> Bool {
  @edits.is_empty() and @hints.is_empty() and @groups.is_empty()
}

// An edit or a hint as its plugin sent it.
pub data Proposal { start: Size, end: Size, text: Text } where start <= end

pub fn Proposal.span(self) -> Span {
  claim result.start == @start and result.end == @end

  Span { start: @start, end: @end }
}

pub spec fn is_beyond(proposal: Proposal, selection: Span?) -> Bool {
  selection is some(range) and (proposal.start < range.start or proposal.end > range.end)
}

// Whether all of it is within `selection`, if there is one. An insertion may be on either border.
pub fn Proposal.is_within(self, selection: Span?) -> Bool {
  claim result == not is_beyond(self, selection)

  range = selection else return true
  range.start <= @start and @end <= range.end
}

pub type Label = Text where 1 <= it.size <= 200

// A group as its plugin sent it. `watch` has the ranges that it relies on but needn't change.
pub data Group { label: Label, edits: List<Proposal>, watch: List<Span> = [] }
  where not edits.is_empty()

// ## Weight

// Roughly how many bytes it has.
pub fn Answer.weight(self) -> Int {
  weight_of(@edits) + weight_of(@hints) + @groups.sum(each => each.weight())
}

fn weight_of(proposals: [Proposal]) -> Int { proposals.sum(each => item_weight + each.text.size) }

fn Group.weight(self) -> Int {
  item_weight + @label.size + weight_of(@edits) + item_weight * @watch.size
}
