// The state that all connections share: the plugins, and the requests that they're being asked.
// Nothing here waits or writes to a socket, so one connection can't hold up another.
import shared_state { SharedState, Table, Tx, Visitor }
import tasks
import ./coverage { Layout }
import ./document { Ticket }
import ./protocol { Profile, Refusal }
import ./reply { Outcome, Proposal, Status }
import ./span { Span }

pub const max_plugins = 32

pub const question_added = tasks.Notify.new()
pub const call_settled = tasks.Notify.new()

// A request, with the document as it was when the request was made.
pub data Question {
  kind: Text,
  document: Text,
  span: Span,
  text: Text,
  layout: Layout,
  deadline: MonotonicTime,
}

// A plugin's queue holds only tickets, so one that stops reading costs next to no memory.
data Plugin { profile: Frozen<Profile>, unsent: List<Ticket> = [] }

// There's an outcome for each plugin that was asked. It says `:timed_out` until something better
// is known, so that a call can be collected at any moment.
data Call { question: Frozen<Question>, outcomes: List<Frozen<Outcome>> }

pub shared port Board = SharedState<Switchboard>

pub type Switchboard {
  plugins: Table<Text, Plugin> = Table(),
  calls: Table<Ticket, Call> = Table(),
  tickets_issued: Int = 0,
}

fn Switchboard.visit_tables(edit self, edit visitor: Visitor) {
  @plugins.visit(edit visitor)
  @calls.visit(edit visitor)
}

pub fn new() -> SharedState<Switchboard> {
  shared_state.new(Switchboard {}, Switchboard.visit_tables)
}

// ## For plugins

pub fn Switchboard.join(edit self, profile: Profile) {
  if @plugins.has(profile.name) { fail Refusal.name_taken }
  if @plugins.size() >= max_plugins { fail Refusal.too_many_plugins }
  @plugins.put(profile.name, Plugin { profile: Frozen.of(profile) })
}

pub fn Switchboard.leave(edit self, edit tx: Tx, name: Str) {
  @plugins.remove(name)
  for ticket in @calls.keys() { @settle(edit tx, ticket, name, :disconnected, [], []) }
}

pub fn Switchboard.has_question_for(self, name: Str) -> Bool {
  not @plugins.at(name).unsent.is_empty()
}

pub fn Switchboard.next_question(edit self, name: Str) -> (Ticket, Frozen<Question>)? {
  if not @has_question_for(name) { return none }
  ticket = @plugins.at_to_edit(name).unsent.remove(0)
  (ticket, @calls.at(ticket).question)
}

// Records what came of asking a plugin. It's ignored if the call is over, if the plugin wasn't
// asked, or if it has already answered.
pub fn Switchboard.settle(
  edit self,
  edit tx: Tx,
  ticket: Ticket,
  name: Str,
  status: Status,
  edits: List<Proposal>,
  hints: List<Proposal>,
) {
  edit call = @calls.get_to_edit(ticket) else return
  at = call.outcomes.find_where(each => each.name == name and each.status is :timed_out) else return
  call.outcomes[at].edit_value(outcome => {
    outcome.status = status
    outcome.edits = edits
    outcome.hints = hints
  })

  if call.is_settled() { tx.wake_all(call_settled) }
}

// ## For editors

pub fn Switchboard.issue_ticket(edit self) -> Ticket {
  @tickets_issued += 1
  Ticket(@tickets_issued)
}

// Queues a question for each plugin that answers its kind and covers that part of the document.
pub fn Switchboard.ask(edit self, edit tx: Tx, ticket: Ticket, question: Frozen<Question>) {
  var outcomes = List<Frozen<Outcome>>()
  for name in @plugins.keys() {
    profile = @plugins.at(name).profile
    if not profile.kinds.any(kind => kind == question.kind) { continue }
    coverage = question.layout.coverage(profile.languages)
    if not coverage.meets(question.span) { continue }

    outcomes.push(Frozen.of(Outcome {
      name,
      priority: profile.priority,
      coverage,
      status: :timed_out,
    }))

    @plugins.at_to_edit(name).unsent.push(ticket)
    tx.wake_all(question_added.derive_from_text(name))
  }

  @calls.put(ticket, Call { question, outcomes })
}

fn Call.is_settled(self) -> Bool { @outcomes.all(outcome => outcome.status is not :timed_out) }

// Whether every plugin that was asked has answered or left.
pub fn Switchboard.is_settled(self, ticket: Ticket) -> Bool { @calls.at(ticket).is_settled() }

pub fn Switchboard.outcomes(self, ticket: Ticket) -> List<Frozen<Outcome>> {
  @calls.at(ticket).outcomes
}

// Forgets a call, so that it's not sent to a plugin that has fallen behind. It's safe to repeat.
pub fn Switchboard.hang_up(edit self, ticket: Ticket) {
  @calls.remove(ticket)
  for name in @plugins.keys_where((_, plugin) => plugin.unsent.has(ticket)) {
    @plugins.at_to_edit(name).unsent.retain(each => each != ticket)
  }
}
