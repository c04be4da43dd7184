// What came of asking each plugin, what it may suggest, and the order in which plugins take turns.
import ./answer { Answer, Proposal, is_beyond }
import ./coverage { Coverage }
import ./document { Document, Ticket }
import ./merge { Suggestion }
import ./span { Span }

pub type Status = answered | refused | timed_out | disconnected

// What came of asking one plugin.
pub data Outcome {
  name: Text,
  priority: Int,
  coverage: Coverage,
  selection: Span? = none,  // the request's range, if edits have to be within it
  status: Status,
  answer: Answer,  // It stays empty unless the status is `answered`.
}

// Whether a plugin may suggest this. `selection` is none for a hint, which isn't held to one.
pub spec fn is_allowed(proposal: Proposal, selection: Span?, outcome: Frozen<Outcome>) -> Bool {
  outcome.coverage.holds(proposal.span()) and not is_beyond(proposal, selection)
}

// Whether `placed` is what the plugin proposed, under its name, and on the very characters that it
// saw.
pub spec fn lands(
  placed: Suggestion,
  proposal: Proposal,
  selection: Span?,
  outcome: Frozen<Outcome>,
  document: Document,
  ticket: Ticket,
) -> Bool {
  placed.source == outcome.name
    and placed.text == proposal.text
    and placed.end - placed.start == proposal.end - proposal.start
    and is_allowed(proposal, selection, outcome)
    and document.keeps(ticket, proposal.span(), placed.start - proposal.start)
}

// ## Rank

// The higher priority comes first, and then the name that sorts first.
spec fn outranks(first: Frozen<Outcome>, second: Frozen<Outcome>) -> Bool {
  first.priority > second.priority
    or (first.priority == second.priority and first.name < second.name)
}

pub spec fn has_outranked(winner: Text, loser: Text, outcomes: [Frozen<Outcome>]) -> Bool {
  any first in outcomes {
    any second in outcomes {
      first.name == winner and second.name == loser and outranks(first, second)
    }
  }
}

pub spec fn have_own_names(outcomes: [Frozen<Outcome>]) -> Bool {
  every i in 0..outcomes.size {
    every j in i + 1..outcomes.size { outcomes[i].name != outcomes[j].name }
  }
}

pub spec fn is_from(source: Text, outcomes: [Frozen<Outcome>]) -> Bool {
  any outcome in outcomes { outcome.name == source }
}

pub spec fn are_ranked(outcomes: [Frozen<Outcome>]) -> Bool {
  every i in 0..outcomes.size {
    every j in i + 1..outcomes.size { not outranks(outcomes[j], outcomes[i]) }
  }
}

// Puts outcomes in the order in which they win collisions.
pub fn rank(outcomes: [Frozen<Outcome>]) -> List<Frozen<Outcome>> {
  claim is_permutation(result, outcomes)
  claim are_ranked(result)

  // `~` reverses the order of Ints, and unlike `-` it can't overflow.
  outcomes.sorted_by(outcome => (~outcome.priority, outcome.name[..]))
}

// Every plugin that has had its turn outranks this one, and this one outranks none of them.
pub proof fn follows_in_rank(ranked: [Frozen<Outcome>], at: Int) {
  require are_ranked(ranked), 0 <= at < ranked.size

  spec name = ranked[at].name
  claim every source: Text {
    if have_own_names(ranked) and is_from(source, ranked[..at]) {
      source != name and has_outranked(source, name, ranked)
    }
  }

  claim every source: Text {
    if have_own_names(ranked) and is_from(source, ranked[..at + 1]) {
      not has_outranked(name, source, ranked)
    }
  }
}
