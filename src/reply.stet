// Combines the plugins' answers into one reply that fits the text as it now stands.
import ./coverage { Coverage }
import ./document { Document, Ticket }
import ./group { Group, GroupReport }
import ./merge { Merged, SetAside, Suggestion, beats_own, copies, fit_together, lost_to_one_of }
import ./span { Span }
import ./work { item_weight }

// An edit or a hint as its plugin sent it, in the positions of the text that the plugin was shown.
pub data Proposal { start: Size, end: Size, text: Text } where start <= end

pub fn Proposal.span(self) -> Span {
  claim result.start == @start and result.end == @end

  Span { start: @start, end: @end }
}

pub fn weight_of(proposals: [Proposal]) -> Int {
  proposals.sum(each => item_weight + each.text.size)
}

pub type Status = answered | timed_out | disconnected

// What came of asking one plugin.
pub data Outcome {
  name: Text,
  priority: Int,
  coverage: Coverage,
  status: Status,
  edits: List<Proposal> = [],
  hints: List<Proposal> = [],
  groups: List<Group> = [],
}

pub fn Outcome.weight(self) -> Int {
  weight_of(@edits) + weight_of(@hints) + @groups.sum(each => each.weight())
}

// Accounts for a plugin that was asked. `stale` counts the lone edits and hints that were dropped
// because their text had changed, and `outside` those that weren't within the parts that it covers.
pub data Report { name: Text, status: Status, stale: Int, outside: Int }

pub data Combined {
  edits: List<Suggestion>,
  hints: List<Suggestion>,
  set_aside: List<SetAside>,
  plugins: List<Report>,
  groups: List<GroupReport>? = none,  // It's left out if no group was sent.
}

pub fn Combined.weight(self) -> Int {
  @edits.sum(each => item_weight + each.text.size)
    + @hints.sum(each => item_weight + each.text.size)
    + @set_aside.sum(each => item_weight + each.suggestion.text.size)
    + if @groups is some(reports) { reports.sum(each => each.weight()) } else { 0 }
}

// Whether `placed` is what the plugin proposed, under its name, and on the very characters that it
// saw.
spec fn is_placed(
  placed: Suggestion,
  proposal: Proposal,
  outcome: Frozen<Outcome>,
  document: Document,
  ticket: Ticket,
) -> Bool {
  placed.source == outcome.name
    and placed.text == proposal.text
    and placed.end - placed.start == proposal.end - proposal.start
    and outcome.coverage.holds(proposal.span())
    and document.keeps(ticket, proposal.span(), placed.start - proposal.start)
}

spec fn is_edit_of(
  placed: Suggestion,
  outcomes: [Frozen<Outcome>],
  document: Document,
  ticket: Ticket,
) -> Bool {
  any outcome in outcomes {
    any proposal in outcome.edits { is_placed(placed, proposal, outcome, document, ticket) }
  }
}

spec fn is_hint_of(
  placed: Suggestion,
  outcomes: [Frozen<Outcome>],
  document: Document,
  ticket: Ticket,
) -> Bool {
  any outcome in outcomes {
    any proposal in outcome.hints { is_placed(placed, proposal, outcome, document, ticket) }
  }
}

// How many of `proposals` belong in the reply as `placed`.
spec fn times_placed(
  placed: Suggestion,
  proposals: [Proposal],
  outcome: Frozen<Outcome>,
  document: Document,
  ticket: Ticket,
) -> Int {
  proposals.count(proposal => is_placed(placed, proposal, outcome, document, ticket))
}

// The higher priority comes first, and then the name that sorts first.
spec fn outranks(first: Frozen<Outcome>, second: Frozen<Outcome>) -> Bool {
  first.priority > second.priority
    or (first.priority == second.priority and first.name < second.name)
}

spec fn has_outranked(winner: Text, loser: Text, outcomes: [Frozen<Outcome>]) -> Bool {
  any first in outcomes {
    any second in outcomes {
      first.name == winner and second.name == loser and outranks(first, second)
    }
  }
}

// Whether it lost to an edit in `edits` from a plugin of higher rank, or to an earlier one of its
// own.
spec fn lost_fairly(loser: SetAside, edits: [Suggestion], outcomes: [Frozen<Outcome>]) -> Bool {
  opaque

  if loser.collides_with == loser.suggestion.source {
    any winner in edits { beats_own(winner, loser) }
  } else {
    has_outranked(loser.collides_with, loser.suggestion.source, outcomes)
  }
}

pub spec fn have_own_names(outcomes: [Frozen<Outcome>]) -> Bool {
  every i in 0..outcomes.size {
    every j in i + 1..outcomes.size { outcomes[i].name != outcomes[j].name }
  }
}

spec fn count_outside(proposals: [Proposal], outcome: Frozen<Outcome>) -> Int {
  proposals.count(proposal => not outcome.coverage.holds(proposal.span()))
}

spec fn is_stale(
  proposal: Proposal,
  outcome: Frozen<Outcome>,
  document: Document,
  ticket: Ticket,
) -> Bool {
  outcome.coverage.holds(proposal.span())
    and every shift: Int { not document.keeps(ticket, proposal.span(), shift) }
}

spec fn count_stale(
  proposals: [Proposal],
  outcome: Frozen<Outcome>,
  document: Document,
  ticket: Ticket,
) -> Int {
  proposals.count(proposal => is_stale(proposal, outcome, document, ticket))
}

spec fn accounts_for(
  report: Report,
  outcome: Frozen<Outcome>,
  document: Document,
  ticket: Ticket,
) -> Bool {
  report.name == outcome.name
    and report.status == outcome.status
    and report.outside
      == count_outside(outcome.edits, outcome) + count_outside(outcome.hints, outcome)
    and report.stale
      == count_stale(outcome.edits, outcome, document, ticket)
        + count_stale(outcome.hints, outcome, document, ticket)
}

// Puts outcomes in the order in which they win collisions.
fn rank(outcomes: [Frozen<Outcome>]) -> List<Frozen<Outcome>> {
  claim is_permutation(result, outcomes)
  claim every i in 0..result.size {
    every j in i + 1..result.size { not outranks(result[j], result[i]) }
  }

  // `~` reverses the order of Ints, and unlike `-` it can't overflow.
  outcomes.sorted_by(outcome => (~outcome.priority, outcome.name[..]))
}

pub fn combine(document: Document, ticket: Ticket, outcomes: [Frozen<Outcome>]) -> Combined {
  claim fit_together(result.edits)
  claim every loser in result.set_aside { lost_to_one_of(loser, result.edits) }

  // The reply has every suggestion whose text is unchanged, and no other.
  claim every placed: Suggestion {
    is_edit_of(placed, outcomes, document, ticket)
      == (result.edits.has(placed) or any loser in result.set_aside { loser.suggestion == placed })
  }

  claim every placed: Suggestion {
    is_hint_of(placed, outcomes, document, ticket) == result.hints.has(placed)
  }

  // Each comes just as many times as it was proposed.
  claim every placed: Suggestion {
    copies(placed, result.edits, result.set_aside)
      == outcomes.sum(outcome => times_placed(placed, outcome.edits, outcome, document, ticket))
  }

  claim every placed: Suggestion {
    result.hints.count_of(placed)
      == outcomes.sum(outcome => times_placed(placed, outcome.hints, outcome, document, ticket))
  }

  // The switchboard gives no two outcomes one name.
  claim if have_own_names(outcomes) {
    every loser in result.set_aside { lost_fairly(loser, result.edits, outcomes) }
  }

  // There's one report for each plugin, in order of rank.
  claim result.plugins.size == outcomes.size
  claim every i, outcome in rank(outcomes) {
    accounts_for(result.plugins[i], outcome, document, ticket)
  }

  ranked = rank(outcomes)
  prove if have_own_names(outcomes) { have_own_names(ranked) }
  var merged = Merged(), hints = List<Suggestion>(), plugins = List<Report>()
  var groups = List<GroupReport>()
  for at, outcome in ranked {
    invariant every placed: Suggestion {
      is_edit_of(placed, ranked[..at], document, ticket) == merged.has(placed)
    }

    invariant every placed: Suggestion {
      is_hint_of(placed, ranked[..at], document, ticket) == hints.has(placed)
    }

    invariant every placed: Suggestion {
      copies(placed, merged.edits, merged.set_aside)
        == ranked[..at].sum(each => times_placed(placed, each.edits, each, document, ticket))
    }

    invariant every placed: Suggestion {
      hints.count_of(placed)
        == ranked[..at].sum(each => times_placed(placed, each.hints, each, document, ticket))
    }

    // Every edit that's already in comes from a plugin that outranks this one.
    invariant if have_own_names(ranked) {
      every loser in merged.set_aside { lost_fairly(loser, merged.edits, ranked) }
    }

    group.decide_all(outcome, document, ticket, edit merged, edit groups)
    var report = Report { name: outcome.name, status: outcome.status, stale: 0, outside: 0 }
    offered = place(outcome.edits, outcome, document, ticket, edit report)
    spec before = merged
    prove every each in offered { each.source == outcome.name }
    prove every each in before.edits {
      any earlier in ranked[..at] { earlier.name == each.source }
    }

    prove if have_own_names(ranked) {
      every each in before.edits {
        each.source != outcome.name and has_outranked(each.source, outcome.name, ranked)
      }
    }

    merged.add(offered)
    prove if have_own_names(ranked) {
      every loser in before.set_aside { lost_fairly(loser, merged.edits, ranked) }
    }

    hints.append(place(outcome.hints, outcome, document, ticket, edit report))
    plugins.push(report)
  }

  Combined {
    edits: merged.edits,
    hints,
    set_aside: merged.set_aside,
    plugins,
    groups: if groups.is_empty() { none } else { groups },
  }
}

// Moves proposals to where their text is now, and counts those that have to be dropped.
fn place(
  proposals: [Proposal],
  outcome: Frozen<Outcome>,
  document: Document,
  ticket: Ticket,
  edit report: Report,
) -> List<Suggestion> {
  claim every placed: Suggestion {
    result.has(placed)
      == any proposal in proposals { is_placed(placed, proposal, outcome, document, ticket) }
  }

  claim every placed: Suggestion {
    result.count_of(placed) == times_placed(placed, proposals, outcome, document, ticket)
  }

  claim report.name == old report.name and report.status == old report.status
  claim report.outside == old report.outside + count_outside(proposals, outcome)
  claim report.stale == old report.stale + count_stale(proposals, outcome, document, ticket)

  var suggestions = List<Suggestion>()
  for at, proposal in proposals {
    invariant every placed: Suggestion {
      suggestions.count_of(placed)
        == times_placed(placed, proposals[..at], outcome, document, ticket)
    }

    if not outcome.coverage.holds(proposal.span()) {
      report.outside += 1
    } else if document.follow(ticket, proposal.span()) is some(now) {
      suggestions.push(Suggestion {
        source: outcome.name,
        start: now.start,
        end: now.end,
        text: proposal.text,
      })
    } else {
      report.stale += 1
    }
  }

  suggestions
}
