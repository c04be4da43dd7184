// Proves that a reply to a request with `only_range` changes nothing outside its range.
part of reply

// In the editor's own terms: whatever the plugins send and the user types, a reply changes nothing
// outside the selection, and no edit loses its place to one that would.
pub proof fn changes_only_the_selection(
  document: Document,
  ticket: Ticket,
  outcomes: [Frozen<Outcome>],
  selection: Span,
) {
  require document.is_tracking(ticket)
  require every outcome in outcomes { outcome.selection == selection }

  claim if combine(document, ticket, outcomes) returns combined {
    (every placed in combined.edits { changes_only(placed, selection, document, ticket) })
      and every loser in combined.set_aside {
        any winner in combined.edits {
          collide(winner, loser.suggestion) and changes_only(winner, selection, document, ticket)
        }
      }
  }

  prove every placed: Suggestion, proposal: Proposal, outcome: Frozen<Outcome> {
    if lands(placed, proposal, selection, outcome, document, ticket) {
      changes_only(placed, selection, document, ticket)
    }
  } by {
    lands_in_selection(placed, proposal.span(), selection, document, ticket)
  }
}

// Whether applying `placed` leaves alone all that's outside `selection`, wherever it has moved.
spec fn changes_only(
  placed: Suggestion,
  selection: Span,
  document: Document,
  ticket: Ticket,
) -> Bool {
  opaque

  // Text that was before the selection is before the edit, and text that was after it is after.
  (every other: Span, shift: Int {
    if other.start < other.end and document.keeps(ticket, other, shift) {
      (other.end > selection.start or other.end + shift <= placed.start)
        and (other.start < selection.end or placed.end <= other.start + shift)
    }
  })
    // The edit is on text that was selected, and not on any that has been typed since.
    and any chosen: Span {
      selection.start <= chosen.start
        and chosen.end <= selection.end
        and chosen.end - chosen.start == placed.end - placed.start
        and document.keeps(ticket, chosen, placed.start - chosen.start)
    }
}

proof fn lands_in_selection(
  placed: Suggestion,
  chosen: Span,
  selection: Span,
  document: Document,
  ticket: Ticket,
) {
  require selection.start <= chosen.start and chosen.end <= selection.end
  require chosen.end - chosen.start == placed.end - placed.start
  require document.keeps(ticket, chosen, placed.start - chosen.start)
  claim changes_only(placed, selection, document, ticket)

  // Texts that are both unchanged keep their order.
  prove every other: Span, shift: Int {
    if other.start < other.end and document.keeps(ticket, other, shift) {
      (other.end > selection.start or other.end + shift <= placed.start)
        and (other.start < selection.end or placed.end <= other.start + shift)
    }
  }
}
