// One plugin's turn: its groups, and then its lone edits.
part of reply

fn add_groups(
  ranked: [Frozen<Outcome>],
  at: Size,
  document: Document,
  ticket: Ticket,
  edit merged: Merged,
  edit groups: List<GroupReport>,
) {
  proved require at < ranked.size and are_ranked(ranked) and is_fair(ranked, merged, groups)
  proved require has_lone_edits_of(ranked[..at], merged, document, ticket)
  proved require has_groups_of(ranked[..at], groups, merged.edits, document, ticket)
  claim has_lone_edits_of(ranked[..at], merged, document, ticket)
  claim has_groups_of(ranked[..at + 1], groups, merged.edits, document, ticket)
  claim is_fair(ranked, merged, groups)

  spec before = merged
  spec earlier = groups
  spec name = ranked[at].name

  group.decide_all(ranked[at], document, ticket, edit merged, edit groups)

  proof group.decided_in_turn(
    groups_of(ranked[..at]),
    ranked[at],
    groups,
    before.edits,
    merged.edits,
    document,
    ticket,
  )
  prove if have_own_names(ranked) { groups_lost_fairly(earlier, merged.edits, ranked) } by {
    stays_fair(earlier, before.edits, merged.edits, ranked)
  }

  prove if have_own_names(ranked) { without_later(merged.edits, name, ranked) == merged.edits }
  prove if have_own_names(ranked) {
    every loser in merged.set_aside { lost_fairly(loser, merged.edits, ranked) }
  }
}

fn add_lone_edits(
  ranked: [Frozen<Outcome>],
  at: Size,
  document: Document,
  ticket: Ticket,
  edit merged: Merged,
  edit report: Report,
  groups: ProofOnly<List<GroupReport>>,
) {
  proved require at < ranked.size and are_ranked(ranked) and is_fair(ranked, merged, groups)
  proved require has_lone_edits_of(ranked[..at], merged, document, ticket)
  proved require has_groups_of(ranked[..at + 1], groups, merged.edits, document, ticket)
  claim has_lone_edits_of(ranked[..at + 1], merged, document, ticket)
  claim has_groups_of(ranked[..at + 1], groups, merged.edits, document, ticket)
  claim is_fair(ranked, merged, groups)
  claim has_counted(
    old report,
    report,
    ranked[at].answer.edits,
    ranked[at].selection,
    ranked[at],
    document,
    ticket,
  )

  outcome = ranked[at]
  offered =
    lone.move_each(outcome.answer.edits, outcome.selection, outcome, document, ticket, edit report)
  spec before = merged
  proof follows_in_rank(ranked, at)
  prove every each in offered { each.source == outcome.name and each.group is none }
  prove every each in before.edits {
    is_from(each.source, ranked[..at]) or (each.group is not none and each.source == outcome.name)
  }

  merged.add(offered)

  prove if have_own_names(ranked) { groups_lost_fairly(groups, merged.edits, ranked) } by {
    stays_fair(groups, before.edits, merged.edits, ranked)
  }

  prove if have_own_names(ranked) {
    every loser in before.set_aside { lost_fairly(loser, merged.edits, ranked) }
  }
}

// ## What holds between turns

// Whether `merged` has just the lone edits of the plugins that are `done`.
spec fn has_lone_edits_of(
  done: [Frozen<Outcome>],
  merged: Merged,
  document: Document,
  ticket: Ticket,
) -> Bool {
  opaque

  (every loser in merged.set_aside { loser.suggestion.group is none })
    and (every placed: Suggestion {
      is_edit_of(placed, done, document, ticket) == (placed.group is none and merged.has(placed))
    })
    and every placed: Suggestion {
      if placed.group is none {
        copies(placed, merged.edits, merged.set_aside) == done.sum(
          each => times_landed(placed, each.answer.edits, each.selection, each, document, ticket)
        )
      }
    }
}

spec fn has_groups_of(
  done: [Frozen<Outcome>],
  groups: [GroupReport],
  edits: [Suggestion],
  document: Document,
  ticket: Ticket,
) -> Bool {
  opaque

  are_decided(groups_of(done), groups, edits, document, ticket)
    and (every each in groups { is_from(each.source, done) })
    and every each in edits {
      if each.group is not none { is_from(each.source, done) }
    }
}

spec fn is_fair(ranked: [Frozen<Outcome>], merged: Merged, groups: [GroupReport]) -> Bool {
  opaque

  not have_own_names(ranked)
    or (groups_lost_fairly(groups, merged.edits, ranked)
      and every loser in merged.set_aside { lost_fairly(loser, merged.edits, ranked) })
}
