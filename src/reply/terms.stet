// The words in which `combine`'s claims are written. None of this runs.
part of reply

// ## Where a suggestion came from

spec fn is_edit_of(
  placed: Suggestion,
  outcomes: [Frozen<Outcome>],
  document: Document,
  ticket: Ticket,
) -> Bool {
  any outcome in outcomes {
    any proposal in outcome.answer.edits {
      lands_alone(placed, proposal, outcome.selection, outcome, document, ticket)
    }
  }
}

spec fn is_grouped_edit_of(
  placed: Suggestion,
  outcomes: [Frozen<Outcome>],
  document: Document,
  ticket: Ticket,
) -> Bool {
  any outcome in outcomes {
    any sent in outcome.answer.groups {
      any proposal in sent.edits {
        lands(placed, proposal, outcome.selection, outcome, document, ticket)
      }
    }
  }
}

spec fn is_hint_of(
  placed: Suggestion,
  outcomes: [Frozen<Outcome>],
  document: Document,
  ticket: Ticket,
) -> Bool {
  any outcome in outcomes {
    any proposal in outcome.answer.hints {
      lands_alone(placed, proposal, none, outcome, document, ticket)
    }
  }
}

// Every group that was sent, in order of turns if the outcomes are in order of rank.
spec fn groups_of(outcomes: [Frozen<Outcome>]) -> [Sent] {
  outcomes.flat_map(outcome => sent_by(outcome))
}

proof fn order_changes_nothing(
  ranked: [Frozen<Outcome>],
  outcomes: [Frozen<Outcome>],
  document: Document,
  ticket: Ticket,
) {
  require is_permutation(ranked, outcomes)
  claim every placed: Suggestion {
    is_edit_of(placed, ranked, document, ticket) == is_edit_of(placed, outcomes, document, ticket)
  }

  claim every placed: Suggestion {
    is_grouped_edit_of(placed, ranked, document, ticket)
      == is_grouped_edit_of(placed, outcomes, document, ticket)
  }

  claim every placed: Suggestion {
    is_hint_of(placed, ranked, document, ticket) == is_hint_of(placed, outcomes, document, ticket)
  }
}

proof fn was_sent(
  placed: Suggestion,
  sent: Sent,
  outcomes: [Frozen<Outcome>],
  document: Document,
  ticket: Ticket,
) {
  require groups_of(outcomes).has(sent), sent.has(placed, document, ticket)
  claim is_grouped_edit_of(placed, outcomes, document, ticket)
}

// ## Who may lose a collision

// Whether it lost to an edit in `edits` from a plugin of higher rank, or to an earlier or a grouped
// one of its own.
spec fn lost_fairly(loser: SetAside, edits: [Suggestion], outcomes: [Frozen<Outcome>]) -> Bool {
  opaque

  if loser.collides_with == loser.suggestion.source {
    any winner in edits {
      beats_own(winner, loser)
        or (winner.group is not none
          and winner.source == loser.collides_with
          and collide(winner, loser.suggestion))
    }
  } else {
    has_outranked(loser.collides_with, loser.suggestion.source, outcomes)
  }
}

// Leaves out the lone edits that have their turn after the groups of `source`.
spec fn without_later(
  edits: [Suggestion],
  source: Text,
  outcomes: [Frozen<Outcome>],
) -> [Suggestion] {
  edits.filter(each => each.group is not none or has_outranked(each.source, source, outcomes))
}

// Whether each group that's set aside collides with an edit that was in the reply before its turn,
// and names the source of the first.
spec fn groups_lost_fairly(
  reports: [GroupReport],
  edits: [Suggestion],
  outcomes: [Frozen<Outcome>],
) -> Bool {
  every at, report in reports {
    if report.status is :set_aside {
      report.is_blocked_in(without_later(edits, report.source, outcomes), at)
    }
  }
}

// A group's loss stays fair when edits are added that had their turn after it.
proof fn stays_fair(
  groups: [GroupReport],
  before: [Suggestion],
  after: [Suggestion],
  ranked: [Frozen<Outcome>],
) {
  require groups_lost_fairly(groups, before, ranked)
  require every each in before { after.has(each) }
  require every each in after {
    before.has(each)
      or each.is_in_group_from(groups.size)
      or (each.group is none
        and every report in groups { not has_outranked(each.source, report.source, ranked) })
  }

  claim groups_lost_fairly(groups, after, ranked)

  prove every at, report in groups {
    if report.status is :set_aside {
      report.is_blocked_in(without_later(after, report.source, ranked), at)
    }
  } by {
    report.stays_blocked(
      at,
      without_later(before, report.source, ranked),
      without_later(after, report.source, ranked),
    )
  }
}
