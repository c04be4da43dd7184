// Lone edits and hints, each of which lands or is dropped by itself.
import ./answer { Proposal }
import ./document { Document, Ticket }
import ./merge { Suggestion }
import ./outcome { Outcome, Status, is_allowed, lands }
import ./span { Span }

// Accounts for a plugin that was asked. `stale` counts the lone edits and hints that were dropped
// because their text had changed, and `outside` those that weren't within the parts that it covers,
// along with the lone edits that weren't within the selection.
pub data Report { name: Text, status: Status, stale: Int, outside: Int }

// Moves proposals to where their text is now, and counts those that have to be dropped. `selection`
// is in the text that the plugin was shown.
pub fn move_each(
  proposals: [Proposal],
  selection: Span?,
  outcome: Frozen<Outcome>,
  document: Document,
  ticket: Ticket,
  edit report: Report,
) -> List<Suggestion> {
  claim every placed: Suggestion {
    result.has(placed) == any proposal in proposals {
      lands_alone(placed, proposal, selection, outcome, document, ticket)
    }
  }

  claim every placed: Suggestion {
    result.count_of(placed) == times_landed(placed, proposals, selection, outcome, document, ticket)
  }

  claim has_counted(old report, report, proposals, selection, outcome, document, ticket)

  var suggestions = List<Suggestion>()
  for at, proposal in proposals {
    invariant every placed: Suggestion {
      suggestions.count_of(placed)
        == times_landed(placed, proposals[..at], selection, outcome, document, ticket)
    }

    if not proposal.is_within(selection) or not outcome.coverage.holds(proposal.span()) {
      report.outside += 1
    } else if document.follow(ticket, proposal.span()) is some(now) {
      suggestions.push(Suggestion {
        source: outcome.name,
        start: now.start,
        end: now.end,
        text: proposal.text,
      })
    } else {
      report.stale += 1
    }
  }

  suggestions
}

// ## What a reply has to say about them

// Whether `proposal` lands as `placed`, and in no group.
pub spec fn lands_alone(
  placed: Suggestion,
  proposal: Proposal,
  selection: Span?,
  outcome: Frozen<Outcome>,
  document: Document,
  ticket: Ticket,
) -> Bool {
  placed.group is none and lands(placed, proposal, selection, outcome, document, ticket)
}

// How many of `proposals` belong in the reply as `placed`.
pub spec fn times_landed(
  placed: Suggestion,
  proposals: [Proposal],
  selection: Span?,
  outcome: Frozen<Outcome>,
  document: Document,
  ticket: Ticket,
) -> Int {
  proposals.count(proposal => lands_alone(placed, proposal, selection, outcome, document, ticket))
}

spec fn count_outside(proposals: [Proposal], selection: Span?, outcome: Frozen<Outcome>) -> Int {
  proposals.count(proposal => not is_allowed(proposal, selection, outcome))
}

spec fn is_stale(
  proposal: Proposal,
  selection: Span?,
  outcome: Frozen<Outcome>,
  document: Document,
  ticket: Ticket,
) -> Bool {
  is_allowed(proposal, selection, outcome)
    and every shift: Int { not document.keeps(ticket, proposal.span(), shift) }
}

spec fn count_stale(
  proposals: [Proposal],
  selection: Span?,
  outcome: Frozen<Outcome>,
  document: Document,
  ticket: Ticket,
) -> Int {
  proposals.count(proposal => is_stale(proposal, selection, outcome, document, ticket))
}

pub spec fn has_counted(
  before: Report,
  after: Report,
  proposals: [Proposal],
  selection: Span?,
  outcome: Frozen<Outcome>,
  document: Document,
  ticket: Ticket,
) -> Bool {
  after.name == before.name
    and after.status == before.status
    and after.outside == before.outside + count_outside(proposals, selection, outcome)
    and after.stale == before.stale + count_stale(proposals, selection, outcome, document, ticket)
}

pub spec fn accounts_for(
  report: Report,
  outcome: Frozen<Outcome>,
  document: Document,
  ticket: Ticket,
) -> Bool {
  report.name == outcome.name
    and report.status == outcome.status
    and report.outside
      == count_outside(outcome.answer.edits, outcome.selection, outcome)
        + count_outside(outcome.answer.hints, none, outcome)
    and report.stale
      == count_stale(outcome.answer.edits, outcome.selection, outcome, document, ticket)
        + count_stale(outcome.answer.hints, none, outcome, document, ticket)
}
