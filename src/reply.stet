// Combines the plugins' answers into one reply that fits the text as it now stands.
part reply/terms, reply/turn, reply/selection

import ./answer { Proposal }
import ./document { Document, Ticket }
import ./group { GroupReport, Sent, are_decided, sent_by }
import ./lone { Report, accounts_for, has_counted, lands_alone, times_landed }
import ./merge {
  Merged, SetAside, Suggestion, beats_own, collide, copies, fit_together, lost_to_one_of,
}
import ./outcome {
  Outcome, are_ranked, follows_in_rank, has_outranked, have_own_names, is_from, lands, rank,
}
import ./span { Span }

pub data Combined {
  edits: List<Suggestion>,
  hints: List<Suggestion>,
  set_aside: List<SetAside>,
  plugins: List<Report>,
  groups: List<GroupReport>? = none,  // It's left out if no group was sent.
}

// Plugins take turns by rank, so an edit that is already in the reply wins any collision.
pub fn combine(document: Document, ticket: Ticket, outcomes: [Frozen<Outcome>]) -> Combined {
  claim fit_together(result.edits)
  claim every loser in result.set_aside { lost_to_one_of(loser, result.edits) }

  // Grouped or not, an edit is in its plugin's regions and any selection, and on the text that it
  // meant to replace.
  claim every placed in result.edits {
    is_edit_of(placed, outcomes, document, ticket)
      or is_grouped_edit_of(placed, outcomes, document, ticket)
  }

  // The reply has every lone edit and hint whose text is unchanged, and no other.
  claim every placed: Suggestion {
    is_edit_of(placed, outcomes, document, ticket)
      == ((placed.group is none and result.edits.has(placed))
        or any loser in result.set_aside { loser.suggestion == placed })
  }

  claim every placed: Suggestion {
    is_hint_of(placed, outcomes, document, ticket) == result.hints.has(placed)
  }

  // Each comes just as many times as it was proposed.
  claim every placed: Suggestion {
    if placed.group is none {
      copies(placed, result.edits, result.set_aside) == outcomes.sum(
        outcome => times_landed(
          placed, outcome.answer.edits, outcome.selection, outcome, document, ticket,
        )
      )
    }
  }

  claim every placed: Suggestion {
    result.hints.count_of(placed) == outcomes.sum(
      outcome => times_landed(placed, outcome.answer.hints, none, outcome, document, ticket)
    )
  }

  // The switchboard gives no two outcomes one name.
  claim if have_own_names(outcomes) {
    every loser in result.set_aside { lost_fairly(loser, result.edits, outcomes) }
  }

  // There's one report for each plugin, in order of rank.
  claim result.plugins.size == outcomes.size
  claim every i, outcome in rank(outcomes) {
    accounts_for(result.plugins[i], outcome, document, ticket)
  }

  // There's one for each group too, and a group's edits are all in the reply or none is.
  claim if result.groups is some(reports) { not reports.is_empty() }
  claim are_decided(
    groups_of(rank(outcomes)),
    result.groups else [],
    result.edits,
    document,
    ticket,
  )
  claim if have_own_names(outcomes) {
    groups_lost_fairly(result.groups else [], result.edits, rank(outcomes))
  }

  ranked = rank(outcomes)
  prove if have_own_names(outcomes) { have_own_names(ranked) }
  var merged = Merged(), hints = List<Suggestion>(), plugins = List<Report>()
  var groups = List<GroupReport>()
  for at, outcome in ranked {
    // The reply is right for the plugins that have had their turn.
    invariant has_lone_edits_of(ranked[..at], merged, document, ticket)

    // Their groups are decided.
    invariant has_groups_of(ranked[..at], groups, merged.edits, document, ticket)

    // Whatever was set aside lost to an edit that came before it.
    invariant is_fair(ranked, merged, groups)
    invariant every placed: Suggestion {
      is_hint_of(placed, ranked[..at], document, ticket) == hints.has(placed)
    }

    invariant every placed: Suggestion {
      hints.count_of(placed) == ranked[..at].sum(
        each => times_landed(placed, each.answer.hints, none, each, document, ticket)
      )
    }

    var report = Report { name: outcome.name, status: outcome.status, stale: 0, outside: 0 }
    add_groups(ranked, at, document, ticket, edit merged, edit groups)
    add_lone_edits(ranked, at, document, ticket, edit merged, edit report, proof_only(groups))
    hints.append(lone.move_each(outcome.answer.hints, none, outcome, document, ticket, edit report))
    plugins.push(report)
  }

  proof order_changes_nothing(ranked, outcomes, document, ticket)
  prove has_lone_edits_of(ranked, merged, document, ticket)
  prove every placed: Suggestion {
    is_edit_of(placed, ranked, document, ticket)
      == ((placed.group is none and merged.edits.has(placed))
        or any loser in merged.set_aside { loser.suggestion == placed })
  }

  prove are_decided(groups_of(ranked), groups, merged.edits, document, ticket)
  prove every placed in merged.edits {
    is_edit_of(placed, outcomes, document, ticket)
      or is_grouped_edit_of(placed, outcomes, document, ticket)
  } by {
    if placed.group is some(at) {
      was_sent(placed, groups_of(ranked)[at], ranked, document, ticket)
    }
  }

  Combined {
    edits: merged.edits,
    hints,
    set_aside: merged.set_aside,
    plugins,
    groups: if groups.is_empty() { none } else { groups },
  }
}
