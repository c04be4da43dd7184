// Combines the plugins' answers into one reply that fits the text as it now stands.
import ./answer { Proposal }
import ./document { Document, Ticket }
import ./group { GroupReport, Sent, are_decided, sent_by }
import ./lone { Report, accounts_for, has_counted, lands_alone, times_landed }
import ./merge {
  Merged, SetAside, Suggestion, beats_own, collide, copies, fit_together, lost_to_one_of,
}
import ./outcome {
  Outcome, are_ranked, follows_in_rank, has_outranked, have_own_names, is_from, lands, rank,
}
import ./span { Span }

pub data Combined {
  edits: List<Suggestion>,
  hints: List<Suggestion>,
  set_aside: List<SetAside>,
  plugins: List<Report>,
  groups: List<GroupReport>? = none,  // It's left out if no group was sent.
}

spec fn is_edit_of(
  placed: Suggestion,
  outcomes: [Frozen<Outcome>],
  document: Document,
  ticket: Ticket,
) -> Bool {
  any outcome in outcomes {
    any proposal in outcome.edits {
      lands_alone(placed, proposal, outcome.selection, outcome, document, ticket)
    }
  }
}

spec fn is_grouped_edit_of(
  placed: Suggestion,
  outcomes: [Frozen<Outcome>],
  document: Document,
  ticket: Ticket,
) -> Bool {
  any outcome in outcomes {
    any sent in outcome.groups {
      any proposal in sent.edits {
        lands(placed, proposal, outcome.selection, outcome, document, ticket)
      }
    }
  }
}

spec fn is_hint_of(
  placed: Suggestion,
  outcomes: [Frozen<Outcome>],
  document: Document,
  ticket: Ticket,
) -> Bool {
  any outcome in outcomes {
    any proposal in outcome.hints {
      lands_alone(placed, proposal, none, outcome, document, ticket)
    }
  }
}

// Whether it lost to an edit in `edits` from a plugin of higher rank, or to an earlier or a grouped
// one of its own.
spec fn lost_fairly(loser: SetAside, edits: [Suggestion], outcomes: [Frozen<Outcome>]) -> Bool {
  opaque

  if loser.collides_with == loser.suggestion.source {
    any winner in edits {
      beats_own(winner, loser)
        or (winner.group is not none
          and winner.source == loser.collides_with
          and collide(winner, loser.suggestion))
    }
  } else {
    has_outranked(loser.collides_with, loser.suggestion.source, outcomes)
  }
}

// Every group that was sent, in order of turns if the outcomes are in order of rank.
spec fn groups_of(outcomes: [Frozen<Outcome>]) -> [Sent] {
  outcomes.flat_map(outcome => sent_by(outcome))
}

// Leaves out the lone edits that have their turn after the groups of `source`.
spec fn without_later(
  edits: [Suggestion],
  source: Text,
  outcomes: [Frozen<Outcome>],
) -> [Suggestion] {
  edits.filter(each => each.group is not none or has_outranked(each.source, source, outcomes))
}

// Whether each group that's set aside collides with an edit that was in the reply before its turn,
// and names the source of the first.
spec fn groups_lost_fairly(
  reports: [GroupReport],
  edits: [Suggestion],
  outcomes: [Frozen<Outcome>],
) -> Bool {
  every at, report in reports {
    if report.status is :set_aside {
      report.is_blocked_in(without_later(edits, report.source, outcomes), at)
    }
  }
}

pub fn combine(document: Document, ticket: Ticket, outcomes: [Frozen<Outcome>]) -> Combined {
  claim fit_together(result.edits)
  claim every loser in result.set_aside { lost_to_one_of(loser, result.edits) }

  // Grouped or not, an edit is in its plugin's regions and any selection, and on the text that it
  // meant to replace.
  claim every placed in result.edits {
    is_edit_of(placed, outcomes, document, ticket)
      or is_grouped_edit_of(placed, outcomes, document, ticket)
  }

  // The reply has every lone edit and hint whose text is unchanged, and no other.
  claim every placed: Suggestion {
    is_edit_of(placed, outcomes, document, ticket)
      == ((placed.group is none and result.edits.has(placed))
        or any loser in result.set_aside { loser.suggestion == placed })
  }

  claim every placed: Suggestion {
    is_hint_of(placed, outcomes, document, ticket) == result.hints.has(placed)
  }

  // Each comes just as many times as it was proposed.
  claim every placed: Suggestion {
    if placed.group is none {
      copies(placed, result.edits, result.set_aside) == outcomes.sum(
        outcome => times_landed(placed, outcome.edits, outcome.selection, outcome, document, ticket)
      )
    }
  }

  claim every placed: Suggestion {
    result.hints.count_of(placed) == outcomes.sum(
      outcome => times_landed(placed, outcome.hints, none, outcome, document, ticket)
    )
  }

  // The switchboard gives no two outcomes one name.
  claim if have_own_names(outcomes) {
    every loser in result.set_aside { lost_fairly(loser, result.edits, outcomes) }
  }

  // There's one report for each plugin, in order of rank.
  claim result.plugins.size == outcomes.size
  claim every i, outcome in rank(outcomes) {
    accounts_for(result.plugins[i], outcome, document, ticket)
  }

  // There's one for each group too, and a group's edits are all in the reply or none is.
  claim if result.groups is some(reports) { not reports.is_empty() }
  claim are_decided(
    groups_of(rank(outcomes)),
    result.groups else [],
    result.edits,
    document,
    ticket,
  )
  claim if have_own_names(outcomes) {
    groups_lost_fairly(result.groups else [], result.edits, rank(outcomes))
  }

  ranked = rank(outcomes)
  prove if have_own_names(outcomes) { have_own_names(ranked) }
  var merged = Merged(), hints = List<Suggestion>(), plugins = List<Report>()
  var groups = List<GroupReport>()
  for at, outcome in ranked {
    // The reply is right for the plugins that have had their turn.
    invariant has_lone_edits_of(ranked[..at], merged, document, ticket)

    // Their groups are decided.
    invariant has_groups_of(ranked[..at], groups, merged.edits, document, ticket)

    // Whatever was set aside lost to an edit that came before it.
    invariant is_fair(ranked, merged, groups)
    invariant every placed: Suggestion {
      is_hint_of(placed, ranked[..at], document, ticket) == hints.has(placed)
    }

    invariant every placed: Suggestion {
      hints.count_of(placed)
        == ranked[..at].sum(each => times_landed(placed, each.hints, none, each, document, ticket))
    }

    var report = Report { name: outcome.name, status: outcome.status, stale: 0, outside: 0 }
    add_groups(ranked, at, document, ticket, edit merged, edit groups)
    add_lone_edits(ranked, at, document, ticket, edit merged, edit report, proof_only(groups))
    hints.append(lone.move_each(outcome.hints, none, outcome, document, ticket, edit report))
    plugins.push(report)
  }

  proof order_changes_nothing(ranked, outcomes, document, ticket)
  prove has_lone_edits_of(ranked, merged, document, ticket)
  prove every placed: Suggestion {
    is_edit_of(placed, ranked, document, ticket)
      == ((placed.group is none and merged.edits.has(placed))
        or any loser in merged.set_aside { loser.suggestion == placed })
  }

  prove are_decided(groups_of(ranked), groups, merged.edits, document, ticket)
  prove every placed in merged.edits {
    is_edit_of(placed, outcomes, document, ticket)
      or is_grouped_edit_of(placed, outcomes, document, ticket)
  } by {
    if placed.group is some(at) {
      was_sent(placed, groups_of(ranked)[at], ranked, document, ticket)
    }
  }

  Combined {
    edits: merged.edits,
    hints,
    set_aside: merged.set_aside,
    plugins,
    groups: if groups.is_empty() { none } else { groups },
  }
}

proof fn order_changes_nothing(
  ranked: [Frozen<Outcome>],
  outcomes: [Frozen<Outcome>],
  document: Document,
  ticket: Ticket,
) {
  require is_permutation(ranked, outcomes)
  claim every placed: Suggestion {
    is_edit_of(placed, ranked, document, ticket) == is_edit_of(placed, outcomes, document, ticket)
  }

  claim every placed: Suggestion {
    is_grouped_edit_of(placed, ranked, document, ticket)
      == is_grouped_edit_of(placed, outcomes, document, ticket)
  }

  claim every placed: Suggestion {
    is_hint_of(placed, ranked, document, ticket) == is_hint_of(placed, outcomes, document, ticket)
  }
}

proof fn was_sent(
  placed: Suggestion,
  sent: Sent,
  outcomes: [Frozen<Outcome>],
  document: Document,
  ticket: Ticket,
) {
  require groups_of(outcomes).has(sent), sent.has(placed, document, ticket)
  claim is_grouped_edit_of(placed, outcomes, document, ticket)
}

// Whether applying `placed` leaves alone all that's outside `selection`, wherever it has moved.
spec fn changes_only(
  placed: Suggestion,
  selection: Span,
  document: Document,
  ticket: Ticket,
) -> Bool {
  opaque

  // Text that was before the selection is before the edit, and text that was after it is after.
  (every other: Span, shift: Int {
    if other.start < other.end and document.keeps(ticket, other, shift) {
      (other.end > selection.start or other.end + shift <= placed.start)
        and (other.start < selection.end or placed.end <= other.start + shift)
    }
  })
    // The edit is on text that was selected, and not on any that has been typed since.
    and any chosen: Span {
      selection.start <= chosen.start
        and chosen.end <= selection.end
        and chosen.end - chosen.start == placed.end - placed.start
        and document.keeps(ticket, chosen, placed.start - chosen.start)
    }
}

// In the editor's own terms: whatever the plugins send and the user types, a reply changes nothing
// outside the selection, and no edit loses its place to one that would.
pub proof fn changes_only_the_selection(
  document: Document,
  ticket: Ticket,
  outcomes: [Frozen<Outcome>],
  selection: Span,
) {
  require document.is_watched(ticket)
  require every outcome in outcomes { outcome.selection == selection }

  claim if combine(document, ticket, outcomes) returns combined {
    (every placed in combined.edits { changes_only(placed, selection, document, ticket) })
      and every loser in combined.set_aside {
        any winner in combined.edits {
          collide(winner, loser.suggestion) and changes_only(winner, selection, document, ticket)
        }
      }
  }

  prove every placed: Suggestion, proposal: Proposal, outcome: Frozen<Outcome> {
    if lands(placed, proposal, selection, outcome, document, ticket) {
      changes_only(placed, selection, document, ticket)
    }
  } by {
    lands_in_selection(placed, proposal.span(), selection, document, ticket)
  }
}

proof fn lands_in_selection(
  placed: Suggestion,
  chosen: Span,
  selection: Span,
  document: Document,
  ticket: Ticket,
) {
  require selection.start <= chosen.start and chosen.end <= selection.end
  require chosen.end - chosen.start == placed.end - placed.start
  require document.keeps(ticket, chosen, placed.start - chosen.start)
  claim changes_only(placed, selection, document, ticket)

  // Texts that are both unchanged keep their order.
  prove every other: Span, shift: Int {
    if other.start < other.end and document.keeps(ticket, other, shift) {
      (other.end > selection.start or other.end + shift <= placed.start)
        and (other.start < selection.end or placed.end <= other.start + shift)
    }
  }
}

// ## One plugin's turn

// Whether `merged` has just the lone edits of the plugins that are `done`.
spec fn has_lone_edits_of(
  done: [Frozen<Outcome>],
  merged: Merged,
  document: Document,
  ticket: Ticket,
) -> Bool {
  opaque

  (every loser in merged.set_aside { loser.suggestion.group is none })
    and (every placed: Suggestion {
      is_edit_of(placed, done, document, ticket) == (placed.group is none and merged.has(placed))
    })
    and every placed: Suggestion {
      if placed.group is none {
        copies(placed, merged.edits, merged.set_aside) == done.sum(
          each => times_landed(placed, each.edits, each.selection, each, document, ticket)
        )
      }
    }
}

spec fn has_groups_of(
  done: [Frozen<Outcome>],
  groups: [GroupReport],
  edits: [Suggestion],
  document: Document,
  ticket: Ticket,
) -> Bool {
  opaque

  are_decided(groups_of(done), groups, edits, document, ticket)
    and (every each in groups { is_from(each.source, done) })
    and every each in edits {
      if each.group is not none { is_from(each.source, done) }
    }
}

spec fn is_fair(ranked: [Frozen<Outcome>], merged: Merged, groups: [GroupReport]) -> Bool {
  opaque

  not have_own_names(ranked)
    or (groups_lost_fairly(groups, merged.edits, ranked)
      and every loser in merged.set_aside { lost_fairly(loser, merged.edits, ranked) })
}

// A group's loss stays fair when edits are added that had their turn after it.
proof fn stays_fair(
  groups: [GroupReport],
  before: [Suggestion],
  after: [Suggestion],
  ranked: [Frozen<Outcome>],
) {
  require groups_lost_fairly(groups, before, ranked)
  require every each in before { after.has(each) }
  require every each in after {
    before.has(each)
      or each.is_in_group_from(groups.size)
      or (each.group is none
        and every report in groups { not has_outranked(each.source, report.source, ranked) })
  }

  claim groups_lost_fairly(groups, after, ranked)

  prove every at, report in groups {
    if report.status is :set_aside {
      report.is_blocked_in(without_later(after, report.source, ranked), at)
    }
  } by {
    report.stays_blocked(
      at,
      without_later(before, report.source, ranked),
      without_later(after, report.source, ranked),
    )
  }
}

fn add_groups(
  ranked: [Frozen<Outcome>],
  at: Size,
  document: Document,
  ticket: Ticket,
  edit merged: Merged,
  edit groups: List<GroupReport>,
) {
  proved require at < ranked.size and are_ranked(ranked) and is_fair(ranked, merged, groups)
  proved require has_lone_edits_of(ranked[..at], merged, document, ticket)
  proved require has_groups_of(ranked[..at], groups, merged.edits, document, ticket)
  claim has_lone_edits_of(ranked[..at], merged, document, ticket)
  claim has_groups_of(ranked[..at + 1], groups, merged.edits, document, ticket)
  claim is_fair(ranked, merged, groups)

  spec before = merged
  spec earlier = groups
  spec name = ranked[at].name

  group.decide_all(ranked[at], document, ticket, edit merged, edit groups)

  proof group.decided_in_turn(
    groups_of(ranked[..at]),
    ranked[at],
    groups,
    before.edits,
    merged.edits,
    document,
    ticket,
  )
  prove if have_own_names(ranked) { groups_lost_fairly(earlier, merged.edits, ranked) } by {
    stays_fair(earlier, before.edits, merged.edits, ranked)
  }

  prove if have_own_names(ranked) { without_later(merged.edits, name, ranked) == merged.edits }
  prove if have_own_names(ranked) {
    every loser in merged.set_aside { lost_fairly(loser, merged.edits, ranked) }
  }
}

fn add_lone_edits(
  ranked: [Frozen<Outcome>],
  at: Size,
  document: Document,
  ticket: Ticket,
  edit merged: Merged,
  edit report: Report,
  groups: ProofOnly<List<GroupReport>>,
) {
  proved require at < ranked.size and are_ranked(ranked) and is_fair(ranked, merged, groups)
  proved require has_lone_edits_of(ranked[..at], merged, document, ticket)
  proved require has_groups_of(ranked[..at + 1], groups, merged.edits, document, ticket)
  claim has_lone_edits_of(ranked[..at + 1], merged, document, ticket)
  claim has_groups_of(ranked[..at + 1], groups, merged.edits, document, ticket)
  claim is_fair(ranked, merged, groups)
  claim has_counted(
    old report,
    report,
    ranked[at].edits,
    ranked[at].selection,
    ranked[at],
    document,
    ticket,
  )

  outcome = ranked[at]
  offered = lone.move_each(outcome.edits, outcome.selection, outcome, document, ticket, edit report)
  spec before = merged
  proof follows_in_rank(ranked, at)
  prove every each in offered { each.source == outcome.name and each.group is none }
  prove every each in before.edits {
    is_from(each.source, ranked[..at]) or (each.group is not none and each.source == outcome.name)
  }

  merged.add(offered)

  prove if have_own_names(ranked) { groups_lost_fairly(groups, merged.edits, ranked) } by {
    stays_fair(groups, before.edits, merged.edits, ranked)
  }

  prove if have_own_names(ranked) {
    every loser in before.set_aside { lost_fairly(loser, merged.edits, ranked) }
  }
}
