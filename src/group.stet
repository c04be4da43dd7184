// Edits that land together or not at all.
import ./document { Document, Ticket }
import ./merge { Batch, Merged, Suggestion }
import ./reply { Outcome, Proposal, weight_of }
import ./span { Span }
import ./work { item_weight }

pub type Label = Text where 1 <= it.size <= 200

// A group as its plugin sent it. `watch` has the ranges that it relies on but needn't change.
pub data Group { label: Label, edits: List<Proposal>, watch: List<Span> = [] }
  where not edits.is_empty()

pub fn Group.weight(self) -> Int {
  item_weight + @label.size + weight_of(@edits) + item_weight * @watch.size
}

pub type Verdict = outside | invalid | stale | set_aside | included

// Accounts for a group that was sent. Only one that's set aside has the last two fields.
pub data GroupReport {
  source: Text,
  label: Text,
  status: Verdict,
  edits: List<Suggestion>? = none,  // as they'd have been if it were included
  collides_with: Text? = none,
}

pub fn GroupReport.weight(self) -> Int {
  item_weight
    + @label.size
    + if @edits is some(edits) { edits.sum(each => item_weight + each.text.size) } else { 0 }
}

// Decides one plugin's groups, as listed. It reports on each, and adds the edits of those that are
// included.
pub fn decide_all(
  outcome: Frozen<Outcome>,
  document: Document,
  ticket: Ticket,
  edit merged: Merged,
  edit reports: List<GroupReport>,
) {
  var batch = Batch()
  for group in outcome.groups {
    reports.push(decide(group, reports.size, outcome, document, ticket, merged, edit batch))
  }

  merged.add_batch(batch)
}

// Adds a group's edits to `batch` if it's included.
fn decide(
  group: Group,
  position: Size,
  outcome: Frozen<Outcome>,
  document: Document,
  ticket: Ticket,
  merged: Merged,
  edit batch: Batch,
) -> GroupReport {
  report = GroupReport { source: outcome.name, label: group.label, status: :included }
  edits = place(group, position, outcome, document, ticket) catch status {
    return GroupReport { ..report, status }
  }

  if merged.blocker_of(edits, batch) is some(source) {
    return GroupReport { ..report, status: :set_aside, edits, collides_with: source }
  }

  batch.add(edits)
  report
}

// Moves a group's edits to where their text is now, and puts them in the document's order.
// `position` is the group's own in the reply.
fn place(
  group: Group,
  position: Size,
  outcome: Frozen<Outcome>,
  document: Document,
  ticket: Ticket,
) -> List<Suggestion> fails Verdict {
  if group.edits.any(each => not outcome.coverage.holds(each.span()))
      or group.watch.any(range => range.end > document.size_when_asked(ticket)) {
    fail Verdict.outside
  }

  var edits = group.edits.map(each => Suggestion {
    source: outcome.name,
    start: each.start,
    end: each.end,
    text: each.text,
    group: position,
  })

  edits.sort_by_int(each => each.start + each.end)
  for at in 1..edits.size {
    if not edits[at - 1].span().precedes(edits[at].span()) { fail Verdict.invalid }
  }

  if group.watch.any(range => document.follow(ticket, range) is none) { fail Verdict.stale }
  for edit each in edits {
    now = document.follow(ticket, each.span()) else fail Verdict.stale
    each = Suggestion { ..each, start: now.start, end: now.end }
  }

  edits
}
