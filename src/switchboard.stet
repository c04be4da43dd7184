// The state that all connections share: the plugins, and the requests that they're being asked.
// Nothing here waits or writes to a socket, so one connection can't hold up another.
import clock
import shared_state { SharedState, Table, Tx, Visitor }
import tasks
import ./answer { Answer }
import ./coverage { Layout }
import ./document { Ticket }
import ./outcome { Outcome, Status, have_own_names }
import ./protocol { Profile, Refusal }
import ./span { Span }

pub const max_plugins = 32

// Plugins see tickets as ids, and JavaScript's numbers are exact only below this.
const ticket_limit = 1 << 53

pub const question_added = tasks.Notify.new()
pub const call_settled = tasks.Notify.new()

// A request, with the document as it was when the request was made.
pub data Question {
  kind: Text,
  document: Text,
  span: Span,
  only_range: Bool,
  text: Text,
  layout: Layout,
  deadline: MonotonicTime,
}

// A plugin's queue holds only tickets, so one that stops reading costs next to no memory.
data Plugin { profile: Frozen<Profile>, unsent: List<Ticket> = [] }

// There's an outcome for each plugin that was asked. It says `:timed_out` until something better
// is known, so that a call can be collected at any moment.
type Call { question: Frozen<Question>, outcomes: List<Frozen<Outcome>> }
  claim have_own_names(@outcomes)

pub shared port Board = SharedState<Switchboard>

pub type Switchboard {
  plugins: Table<Text, Plugin> = Table(),
  calls: Table<Ticket, Call> = Table(),
  last_ticket: Int = 0,
} where 0 <= last_ticket < ticket_limit

fn Switchboard.visit_tables(edit self, edit visitor: Visitor) {
  @plugins.visit(edit visitor)
  @calls.visit(edit visitor)
}

// A plugin may still answer an earlier run's request, so each run's tickets start at a place of
// their own. It's random, since nothing is saved and the clock can be set back.
pub fn new() -> SharedState<Switchboard> {
  board = Switchboard { last_ticket: clock.random_id(ticket_limit / 2) }
  shared_state.new(board, Switchboard.visit_tables)
}

spec fn Switchboard.waits_for(self, ticket: Ticket, name: Str) -> Bool {
  @calls.get(ticket) is some(call)
    and any outcome in call.outcomes { outcome.name == name and outcome.status is :timed_out }
}

spec fn Switchboard.has_yet_to_send(self, ticket: Ticket, name: Str) -> Bool {
  @plugins.get(name) is some(plugin) and plugin.unsent.has(ticket)
}

// ## For plugins

pub fn Switchboard.join(edit self, profile: Profile) {
  if @plugins.has(profile.name) { fail Refusal.name_taken }
  if @plugins.size() >= max_plugins { fail Refusal.too_many_plugins }
  @plugins.put(profile.name, Plugin { profile: Frozen.of(profile) })
}

pub fn Switchboard.leave(edit self, edit tx: Tx, name: Str) {
  // No call waits for a plugin that has left, and each still waits for the others.
  claim every ticket: Ticket, other: Text {
    @waits_for(ticket, other) == (other != name and (old self).waits_for(ticket, other))
  }

  @plugins.remove(name)
  tickets = @calls.keys()
  prove every ticket: Ticket {
    if @calls.has(ticket) { tickets.has(ticket) }
  }

  for at, ticket in tickets {
    invariant every each: Ticket, other: Text {
      @waits_for(each, other)
        == ((other != name or not tickets[..at].has(each)) and (old self).waits_for(each, other))
    }

    @settle(edit tx, name, :disconnected, Answer { id: ticket })
  }
}

fn Switchboard.has_question_for(self, name: Str) -> Bool { not @plugins.at(name).unsent.is_empty() }

pub fn Switchboard.next_question(edit self, name: Str) -> (Ticket, Frozen<Question>)? {
  claim if result is some((ticket, question)) {
    (old @plugins).at(name).unsent == [ticket] + @plugins.at(name).unsent
      and question == @calls.at(ticket).question
  } else {
    (old @plugins).at(name).unsent.is_empty()
  }

  if not @has_question_for(name) { return none }
  ticket = @plugins.at_to_edit(name).unsent.remove(0)
  (ticket, @calls.at(ticket).question)
}

// Records what came of asking a plugin. It's ignored if the call is over, if the plugin hasn't
// been sent it, or if it has already answered.
pub fn Switchboard.settle(edit self, edit tx: Tx, name: Str, status: Status, answer: Answer) {
  claim every other: Ticket {
    other == answer.id or identical(@calls.get(other), (old @calls).get(other))
  }

  // Only that plugin's own outcome changes, and only once.
  claim if (old @calls).get(answer.id) is some(was) {
    @calls.get(answer.id) is some(now)
      and now.outcomes.size == was.outcomes.size
      and every i, before in was.outcomes {
        now.outcomes[i] == before
          or (before.name == name
            and before.status is :timed_out
            and now.outcomes[i].value == Outcome { ..before.value, status, answer })
      }
  }

  // A plugin can't answer what it hasn't been sent.
  claim if (old self).has_yet_to_send(answer.id, name) {
    identical(@calls.get(answer.id), (old @calls).get(answer.id))
  }

  // An answer that's awaited is kept.
  claim if (old @calls).get(answer.id) is some(was)
      and not (old self).has_yet_to_send(answer.id, name)
      and (any before in was.outcomes { before.name == name and before.status is :timed_out }) {
    @calls.get(answer.id) is some(now) and any after in now.outcomes {
      after.name == name and after.status == status and after.answer == answer
    }
  }

  claim every each: Ticket, other: Text {
    if status is not :timed_out and not (old self).has_yet_to_send(answer.id, name) {
      @waits_for(each, other)
        == ((each != answer.id or other != name) and (old self).waits_for(each, other))
    }
  }

  if @plugins.get(name) is some(plugin) and plugin.unsent.has(answer.id) { return }
  edit call = @calls.get_to_edit(answer.id) else return
  at = call.outcomes.find_where(each => each.name == name and each.status is :timed_out) else return
  call.outcomes[at].edit_value(outcome => {
    outcome.status = status
    outcome.answer = answer
  })

  if call.is_settled() { tx.wake_all(call_settled) }
}

// ## For editors

pub fn Switchboard.issue_ticket(edit self) -> Ticket {
  claim Int(result) == @last_ticket and @last_ticket > old @last_ticket
  claim 0 < Int(result) < 1 << 53

  @last_ticket += 1
  Ticket(@last_ticket)
}

// Queues a question for each plugin that answers its kind and covers that part of the document.
pub fn Switchboard.ask(edit self, edit tx: Tx, ticket: Ticket, question: Frozen<Question>) {
  claim @calls.get(ticket) is some(call) and call.question == question
  claim every other: Ticket {
    other == ticket or identical(@calls.get(other), (old @calls).get(other))
  }

  // It's queued once for each plugin that it concerns, and for no other.
  claim every name: Text {
    if (old @plugins).get(name) is some(was) {
      @plugins.get(name) is some(now) and is_queued(was, now, ticket, question.value)
    }
  }

  // The call waits for just those plugins.
  claim @calls.get(ticket) is some(call) and every outcome: Outcome {
    call.outcomes.any(each => each.value == outcome) == any name: Text {
      (old @plugins).get(name) is some(plugin)
        and invite(ticket, name, plugin.profile.value, question.value) == outcome
    }
  }

  var outcomes = List<Frozen<Outcome>>()
  names = @plugins.keys()
  prove every name: Text { names.has(name) == @plugins.has(name) }
  prove every i in 0..names.size { not names[..i].has(names[i]) }
  for at, name in names {
    invariant every each: Text {
      if (old @plugins).get(each) is some(was) {
        @plugins.get(each) is some(now)
          and if names[..at].has(each) {
            is_queued(was, now, ticket, question.value)
          } else {
            now == was
          }
      }
    }

    invariant every outcome: Outcome {
      outcomes.any(each => each.value == outcome) == any each in names[..at] {
        (old @plugins).get(each) is some(plugin)
          and invite(ticket, each, plugin.profile.value, question.value) == outcome
      }
    }

    outcome = invite(ticket, name, @plugins.at(name).profile.value, question.value) else continue
    outcomes.push(Frozen.of(outcome))
    @plugins.at_to_edit(name).unsent.push(ticket)
    tx.wake_all(question_added.derive_from_text(name))
  }

  @calls.put(ticket, Call { question, outcomes })
}

spec fn concerns(question: Question, profile: Profile) -> Bool {
  (any kind in profile.kinds { kind == question.kind })
    and question.layout.coverage(profile.languages).meets(question.span)
}

spec fn is_queued(was: Plugin, now: Plugin, ticket: Ticket, question: Question) -> Bool {
  now.profile == was.profile
    and now.unsent
      == if concerns(question, was.profile.value) { was.unsent + [ticket] } else { was.unsent }
}

// Returns the outcome that stands until a plugin answers, or none if it's not to be asked.
fn invite(ticket: Ticket, name: Str, profile: Profile, question: Question) -> Outcome? {
  claim (result is not none) == concerns(question, profile)
  claim if result is some(outcome) {
    outcome.name == name
      and outcome.priority == profile.priority
      and outcome.coverage.is_of(question.layout, profile.languages)
      and outcome.selection == (if question.only_range { question.span } else { none })
      and outcome.status is :timed_out
      and outcome.answer.is_empty()
  }

  if not profile.kinds.any(kind => kind == question.kind) { return none }
  coverage = question.layout.coverage(profile.languages)
  if not coverage.meets(question.span) { return none }
  selection = if question.only_range { question.span } else { none }
  Outcome {
    name,
    priority: profile.priority,
    coverage,
    selection,
    status: :timed_out,
    answer: Answer { id: ticket },
  }
}

fn Call.is_settled(self) -> Bool { @outcomes.all(outcome => outcome.status is not :timed_out) }

// Whether every plugin that was asked has answered or left.
pub fn Switchboard.is_settled(self, ticket: Ticket) -> Bool {
  claim @calls.get(ticket) is some(call)
    and result == every outcome in call.outcomes { outcome.status is not :timed_out }

  @calls.at(ticket).is_settled()
}

pub fn Switchboard.outcomes(self, ticket: Ticket) -> List<Frozen<Outcome>> {
  claim @calls.get(ticket) is some(call) and result == call.outcomes
  claim have_own_names(result)

  @calls.at(ticket).outcomes
}

// Forgets a call, so that it's not sent to a plugin that has fallen behind. It's safe to repeat.
pub fn Switchboard.hang_up(edit self, ticket: Ticket) {
  claim not @calls.has(ticket)
  claim every other: Ticket {
    other == ticket or identical(@calls.get(other), (old @calls).get(other))
  }

  claim every name: Text {
    if @plugins.get(name) is some(plugin) { not plugin.unsent.has(ticket) }
  }

  @calls.remove(ticket)
  behind = @plugins.keys_where((_, plugin) => plugin.unsent.has(ticket))
  for at, name in behind {
    invariant every each: Text {
      if @plugins.get(each) is some(plugin) and plugin.unsent.has(ticket) { behind[at..].has(each) }
    }

    @plugins.at_to_edit(name).unsent.retain(each => each != ticket)
  }
}
