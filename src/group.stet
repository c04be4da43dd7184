// Edits that land together or not at all.
import ./document { Document, Ticket }
import ./merge { Suggestion }
import ./reply { Outcome, Proposal }
import ./span { Span }

pub type Label = Text where 1 <= it.size <= 200

// A group as its plugin sent it. `watch` has the ranges that it relies on but needn't change.
pub data Group { label: Label, edits: List<Proposal>, watch: List<Span> = [] }
  where not edits.is_empty()

// What rules a group out, whatever else is in the reply.
type Flaw = outside | invalid | stale

// Moves a group's edits to where their text is now, and puts them in the document's order.
// `position` is the group's own in the reply.
fn place(
  group: Group,
  position: Size,
  outcome: Frozen<Outcome>,
  document: Document,
  ticket: Ticket,
) -> List<Suggestion> fails Flaw {
  if group.edits.any(each => not outcome.coverage.holds(each.span()))
      or group.watch.any(range => range.end > document.size_when_asked(ticket)) {
    fail Flaw.outside
  }

  var edits = group.edits.map(each => Suggestion {
    source: outcome.name,
    start: each.start,
    end: each.end,
    text: each.text,
    group: position,
  })

  edits.sort_by_int(each => each.start + each.end)
  for at in 1..edits.size {
    if not edits[at - 1].span().precedes(edits[at].span()) { fail Flaw.invalid }
  }

  if group.watch.any(range => document.follow(ticket, range) is none) { fail Flaw.stale }
  for edit each in edits {
    now = document.follow(ticket, each.span()) else fail Flaw.stale
    each = Suggestion { ..each, start: now.start, end: now.end }
  }

  edits
}
