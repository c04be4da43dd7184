// Combines the plugins' answers into one reply that fits the text as it now stands.
import ./coverage { Coverage }
import ./document { Document, Ticket }
import ./merge { Merged, SetAside, Suggestion, fit_together, lost_to_one_of }
import ./span { Span }

// An edit or a hint as its plugin sent it, in the positions of the text that the plugin was shown.
pub data Proposal { start: Size, end: Size, text: Text } where start <= end

pub fn Proposal.span(self) -> Span {
  claim result.start == @start and result.end == @end

  Span { start: @start, end: @end }
}

pub type Status = answered | timed_out | disconnected

// What came of asking one plugin.
pub data Outcome {
  name: Text,
  priority: Int,
  coverage: Coverage,
  status: Status,
  edits: List<Proposal> = [],
  hints: List<Proposal> = [],
}

// Accounts for a plugin that was asked. `stale` counts the suggestions that were dropped because
// their text had changed, and `outside` those that weren't within the parts that it covers.
pub data Report { name: Text, status: Status, stale: Int, outside: Int }

pub data Combined {
  edits: List<Suggestion>,
  hints: List<Suggestion>,
  set_aside: List<SetAside>,
  plugins: List<Report>,
}

// Whether `placed` is what the plugin proposed, under its name, and on the very characters that it
// saw.
spec fn is_placed(
  placed: Suggestion,
  proposal: Proposal,
  outcome: Outcome,
  document: Document,
  ticket: Ticket,
) -> Bool {
  placed.source == outcome.name
    and placed.text == proposal.text
    and placed.end - placed.start == proposal.end - proposal.start
    and outcome.coverage.holds(proposal.span())
    and document.keeps(ticket, proposal.span(), placed.start - proposal.start)
}

spec fn is_edit_of(
  placed: Suggestion,
  outcomes: [Outcome],
  document: Document,
  ticket: Ticket,
) -> Bool {
  any outcome in outcomes {
    any proposal in outcome.edits { is_placed(placed, proposal, outcome, document, ticket) }
  }
}

spec fn is_hint_of(
  placed: Suggestion,
  outcomes: [Outcome],
  document: Document,
  ticket: Ticket,
) -> Bool {
  any outcome in outcomes {
    any proposal in outcome.hints { is_placed(placed, proposal, outcome, document, ticket) }
  }
}

pub fn combine(document: Document, ticket: Ticket, outcomes: [Outcome]) -> Combined {
  claim fit_together(result.edits)
  claim every loser in result.set_aside { lost_to_one_of(loser, result.edits) }

  // The reply has every suggestion whose text is unchanged, and no other.
  claim every placed: Suggestion {
    is_edit_of(placed, outcomes, document, ticket)
      == (result.edits.has(placed) or any loser in result.set_aside { loser.suggestion == placed })
  }

  claim every placed: Suggestion {
    is_hint_of(placed, outcomes, document, ticket) == result.hints.has(placed)
  }

  // `~` reverses the order of Ints, and unlike `-` it can't overflow.
  ranked = outcomes.sorted_by(outcome => (~outcome.priority, outcome.name[..]))
  var merged = Merged(), hints = List<Suggestion>(), plugins = List<Report>()
  for at, outcome in ranked {
    invariant every placed: Suggestion {
      is_edit_of(placed, ranked[..at], document, ticket) == merged.has(placed)
    }

    invariant every placed: Suggestion {
      is_hint_of(placed, ranked[..at], document, ticket) == hints.has(placed)
    }

    var report = Report { name: outcome.name, status: outcome.status, stale: 0, outside: 0 }
    merged.add(place(outcome.edits, outcome, document, ticket, edit report))
    hints.append(place(outcome.hints, outcome, document, ticket, edit report))
    plugins.push(report)
  }

  Combined { edits: merged.edits, hints, set_aside: merged.set_aside, plugins }
}

// Moves proposals to where their text is now, and counts those that have to be dropped.
fn place(
  proposals: [Proposal],
  outcome: Outcome,
  document: Document,
  ticket: Ticket,
  edit report: Report,
) -> List<Suggestion> {
  claim every placed: Suggestion {
    result.has(placed)
      == any proposal in proposals { is_placed(placed, proposal, outcome, document, ticket) }
  }

  var suggestions = List<Suggestion>()
  for at, proposal in proposals {
    invariant every placed: Suggestion {
      suggestions.has(placed)
        == any done in proposals[..at] { is_placed(placed, done, outcome, document, ticket) }
    }

    if not outcome.coverage.holds(proposal.span()) {
      report.outside += 1
    } else if document.follow(ticket, proposal.span()) is some(now) {
      suggestions.push(Suggestion {
        source: outcome.name,
        start: now.start,
        end: now.end,
        text: proposal.text,
      })
    } else {
      report.stale += 1
    }
  }

  suggestions
}
