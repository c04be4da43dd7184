// One editor's open documents, and its requests that are waiting for a reply. They belong to its
// connection, and no other editor sees them.
import format
import shared_state
import server/listener { EndReason }
import ./coverage { Layout }
import ./document { ChangeError, Document, Ticket, max_size }
import ./memory { Room, Shortage }
import ./name { Name }
import ./outcome { Outcome }
import ./protocol { Change, Open, Outgoing, Refusal, Reply, Request, Written }
import ./reply
import ./span { Span }
import ./switchboard { Board, Question, Switchboard }
import ./work

pub const max_documents = 1000
pub const max_pending = 128

// `version` is the editor's own number for the text, which the relay only passes on.
data File { document: Document, language: Name, version: Int }

// However a request ends, even with its editor's connection, dropping this frees its call.
unique type Pending { ticket: Ticket, id: Int, document: Text, deadline: MonotonicTime }
  cleanup hang_up(ticket)

fn hang_up(ticket: Ticket) {
  claim before Switchboard.hang_up(_, freed) { freed == ticket }
  claim Switchboard.hang_up called

  shared_state.change(Board, (board, _) => board.hang_up(ticket))
}

// `abandoned` has the errors that are owed to the requests whose document was closed.
pub unique type Desk {
  files: Map<Text, File> = Map(),
  pending: List<Pending> = [],
  abandoned: List<Outgoing> = [],
}
  // A request's document is open, and tracks changes for it until it's over, and no longer.
  claim every request in @pending {
    @files.get(request.document) is some(file) and file.document.is_tracking(request.ticket)
  }

  claim every name, file in @files {
    every ticket: Ticket {
      if file.document.is_tracking(ticket) {
        any request in @pending { request.document == name and request.ticket == ticket }
      }
    }
  }

  claim every i in 0..@pending.size {
    every j in i + 1..@pending.size {
      @pending[i].document != @pending[j].document or @pending[i].ticket != @pending[j].ticket
    }
  }

pub fn Desk.new() -> Desk { Desk {} }

spec fn has_id(response: Outgoing, id: Int) -> Bool {
  match response {
    :reply(sent) => sent.id == id
    :error(problem) => problem.id == id
    :welcome | :request(_) => false
  }
}

// How many responses the editor is still owed under `id`.
spec fn Desk.owed(self, id: Int) -> Int {
  @pending.count(request => request.id == id) + @abandoned.count(error => has_id(error, id))
}

// Whether just the responses that were owed before are owed now, apart from `given`.
spec fn Desk.owes_as(self, before: Desk, given: Frozen<Written>?) -> Bool {
  every id: Int {
    @owed(id) == before.owed(id) - Int(given is some(response) and has_id(response.message, id))
  }
}

spec fn Desk.differs_only_in(self, before: Desk, name: Str) -> Bool {
  every other: Text {
    other == name or identical(@files.get(other), before.files.get(other))
  }
}

// Whether every document has the text, the version and the language that it had, and remembers the
// same changes for each request that's still waiting.
spec fn Desk.has_texts_of(self, before: Desk) -> Bool {
  every name: Text {
    if before.files.get(name) is some(was) {
      @files.get(name) is some(now)
        and now.version == was.version
        and now.language == was.language
        and now.document.text == was.document.text
        and now.document.tracks_as(was.document)
    } else {
      not @files.has(name)
    }
  }
}

// ## Documents

pub fn Desk.open(edit self, open: Open) fails Refusal {
  claim @owes_as(old self, none) and @differs_only_in(old self, open.document)
  claim if succeeds {
    @files.get(open.document) is some(file)
      and file.document.text == open.text.char_list()
      and file.version == open.version
      and file.language == open.language
  }

  @close(open.document)
  if @files.size >= max_documents { fail Refusal.too_many_documents }
  document = Document(open.text.char_list()) catch error { fail refusal_for(error) }
  @files[open.document] = File { document, language: open.language, version: open.version }
}

// A change that's refused closes its document. The editor's text is no longer the same as this
// one, so any position in a later reply could be wrong.
pub fn Desk.change(edit self, change: Change) fails Refusal {
  claim @owes_as(old self, none) and @differs_only_in(old self, change.document)
  claim if succeeds {
    (old @files).get(change.document) is some(was)
      and @files.get(change.document) is some(now)
      and now.version == change.version
      and now.language == was.language
      and now.document.text
        == was.document.text[..change.start]
          + change.text.char_list()
          + was.document.text[change.end..]
      and every ticket: Ticket { now.document.asked(ticket) == was.document.asked(ticket) }
  } else {
    not @files.has(change.document)
  }

  // Every change that fits an open document is accepted, and is passed on as it came.
  claim succeeds
    == ((old @files).get(change.document) is some(was)
      and change.end <= was.document.text.size
      and was.document.text.size - (change.end - change.start) + change.text.char_list().size
        <= max_size)
  claim before Document.change(_, span, typed) {
    span == Span { start: change.start, end: change.end } and typed == change.text.char_list()
  }

  edit file = @files.get(change.document) else fail Refusal.not_open
  file.version = change.version
  span = Span { start: change.start, end: change.end }
  file.document.change(span, change.text.char_list()) catch error {
    @close(change.document)
    fail refusal_for(error)
  }
}

pub fn Desk.close(edit self, name: Str) {
  claim @owes_as(old self, none) and @differs_only_in(old self, name) and not @files.has(name)

  for at, request in @pending {
    invariant every id: Int {
      @abandoned.count(error => has_id(error, id))
        == (old @abandoned).count(error => has_id(error, id))
          + @pending[..at].count(each => each.document == name and each.id == id)
    }

    if request.document == name {
      @abandoned.push(:error(Refusal.closed.about(name, request.id)))
    }
  }

  @pending.retain(request => request.document != name)
  @files.swap_remove(name)
}

table refusal_for(error: ChangeError) -> Refusal {
  :out_of_range => :out_of_range
  :too_large    => :too_large
}

// ## Requests

pub fn Desk.ask(edit self, request: Request, now: MonotonicTime) fails Refusal | EndReason {
  claim every id: Int {
    @owed(id) == (old self).owed(id) + Int(succeeds and id == request.id)
  }

  claim @has_texts_of(old self)

  // Every request that fits an open document is accepted, if there's room for it.
  claim succeeds
    == ((old @files).get(request.document) is some(was)
      and request.end <= was.document.text.size
      and coverage.fit_in(request.regions, was.document.text.size)
      and old @pending.size < max_pending
      and memory.can_accept_request never returned false
      and Room.contain never failed)

  // The plugins are asked about the text that's tracked, under the same ticket and deadline.
  claim if succeeds {
    @pending.last() is some(added)
      and added.document == request.document
      and added.deadline == now + Duration.from_ms(request.deadline_ms)
      and @files.get(request.document) is some(file)
      and file.document.asked(added.ticket) == file.document.text
      and any Switchboard.ask(_, _, ticket, question) returned _ {
        ticket == added.ticket
          and question.deadline == added.deadline
          and question.kind == request.kind
          and question.document == request.document
          and question.span == Span { start: request.start, end: request.end }
          and question.only_range == request.only_range
          and question.text == Text.from_chars(file.document.text)
          and question.layout.divides(file.document.text.size, file.language, request.regions)
      }
  }

  edit file = @files.get(request.document) else fail Refusal.not_open
  size = file.document.text.size
  if request.end > size { fail Refusal.out_of_range }
  layout = Layout(size, file.language, request.regions) catch _ { fail Refusal.bad_regions }
  if @pending.size >= max_pending { fail Refusal.too_many_requests }
  if not memory.can_accept_request() { fail Refusal.full }

  deadline = now + Duration.from_ms(request.deadline_ms)
  question = make_question(request, file, layout, deadline) catch Shortage(_) { fail Refusal.full }
  ticket = shared_state.change(Board, (board, _) => board.issue_ticket())
  @pending.push(Pending { ticket, id: request.id, document: request.document, deadline })
  file.document.track(ticket)
  shared_state.change(Board, (board, tx) => board.ask(edit tx, ticket, question))
}

// It has a copy of the document, which may not fit.
fn make_question(
  request: Request,
  file: File,
  layout: Layout,
  deadline: MonotonicTime,
) -> Frozen<Question> {
  claim if succeeds {
    result.deadline == deadline
      and result.kind == request.kind
      and result.document == request.document
      and result.span == Span { start: request.start, end: request.end }
      and result.only_range == request.only_range
      and result.text == Text.from_chars(file.document.text)
      and result.layout == layout
  }

  memory.room_for_question(file.document.text.size).contain(() => Frozen.of(Question {
    kind: request.kind,
    document: request.document,
    span: Span { start: request.start, end: request.end },
    only_range: request.only_range,
    text: Text.from_chars(file.document.text),
    layout,
    deadline,
  }))
}

// How long the connection may wait before a reply is due.
pub fn Desk.time_left(self, now: MonotonicTime) -> Duration {
  claim every request in @pending { result <= max(request.deadline - now, 0s) }

  // It's no shorter than it has to be, or the connection would spin.
  claim result == forever or any request in @pending { result == max(request.deadline - now, 0s) }

  next = @pending.min_by(request => request.deadline) else return forever
  max(next.deadline - now, 0s)
}

// The tickets of the requests that are waiting.
pub fn Desk.tickets(self) -> List<Ticket> { @pending.map(request => request.ticket) }

// Returns a response that can't wait: an error that's owed, or a reply whose deadline has come.
pub fn Desk.next_due(edit self, now: MonotonicTime) -> Frozen<Written>? {
  claim if succeeds {
    (result is none)
      == (old @abandoned.is_empty() and every request in old @pending { now < request.deadline })
  }

  claim if succeeds { @owes_as(old self, result) and @has_texts_of(old self) }

  // No reply is cut short by another's deadline.
  claim if succeeds and result is some(response) {
    (old @abandoned).first() == response.message or any request in old @pending {
      request.deadline <= now and is_response_to(request, response.message, old @files)
    }
  }

  if not @abandoned.is_empty() { return Frozen.of(@abandoned.remove(0).written()) }
  @finish(try @pending.find_where(request => request.deadline <= now))
}

// Returns the response to a request that no plugin has anything more to add to.
pub fn Desk.next_settled(edit self) -> Frozen<Written>? {
  claim if succeeds { @owes_as(old self, result) and @has_texts_of(old self) }
  claim if succeeds and result is some(response) {
    any request in old @pending { is_response_to(request, response.message, old @files) }
  }

  tickets = @tickets()
  at = try shared_state.read(Board, board => tickets.find_where(each => board.is_settled(each)))
  response = @finish(at)

  // Naming the request saves the prover a long search.
  prove is_response_to((old @pending)[at], response.message, old @files)
  response
}

// Whether `response` combines the answers that the switchboard gave for this request's ticket, on
// its own document, and names that document's version. If that didn't fit in memory, it's the error
// that says so.
spec fn is_response_to(request: Pending, response: Outgoing, files: Map<Text, File>) -> Bool {
  (Room.contain failed and is_full_error(response, request))
    or (files.get(request.document) is some(file)
      and any Switchboard.outcomes(_, ticket) returned outcomes {
        ticket == request.ticket and is_reply_from(response, request, file, outcomes)
      })
}

spec fn is_full_error(response: Outgoing, request: Pending) -> Bool {
  response is :error(problem)
    and problem.code is :full
    and problem.document == request.document
    and problem.id == request.id
}

spec fn is_reply_from(
  response: Outgoing,
  request: Pending,
  file: File,
  outcomes: [Frozen<Outcome>],
) -> Bool {
  response is :reply(sent)
    and sent.id == request.id
    and sent.document == request.document
    and sent.version == file.version
    and sent.combined.value == reply.combine(file.document, request.ticket, outcomes)
}

fn Desk.finish(edit self, at: Int) -> Frozen<Written> {
  claim if succeeds {
    is_response_to((old @pending)[at], result.message, old @files)
  }

  claim if succeeds { @owes_as(old self, result) and @has_texts_of(old self) }

  request = @pending[at]
  ticket = request.ticket
  outcomes = shared_state.read(Board, board => board.outcomes(ticket))

  edit file = @files.get(request.document) else panic("a pending request's document is open")
  response = write_reply(request, file, outcomes) catch Shortage(_) {
    Frozen.of(Outgoing.error(Refusal.full.about(request.document, request.id)).written())
  }

  file.document.stop_tracking(ticket)
  _ = @pending.remove(at)
  response
}

// The job that makes the reply also writes it, so that its many parts are never copied or freed on
// this core.
fn write_reply(request: Pending, file: File, outcomes: [Frozen<Outcome>]) -> Frozen<Written> {
  claim if succeeds { is_reply_from(result.message, request, file, outcomes) }
  claim if fails Shortage(_) { Room.contain failed }

  weight = outcomes.sum(each => each.answer.weight())
  room = memory.room_for_reply(weight)
  response = room.contain(() => work.run(weight, () => {
    written = reply_to(request, file, outcomes).written(memory.likely_reply_size(weight))
    if not room.can_freeze_reply(written.line.size) { fail Shortage {} }
    written
  }))

  response else fail EndReason.aborted  // The connection's task was canceled.
}

fn reply_to(request: Pending, file: File, outcomes: [Frozen<Outcome>]) -> Outgoing {
  claim is_reply_from(result, request, file, outcomes)

  combined = reply.combine(file.document, request.ticket, outcomes)
  :reply(Reply {
    id: request.id,
    document: request.document,
    version: file.version,
    combined: format.Flat { value: combined },
  })
}
