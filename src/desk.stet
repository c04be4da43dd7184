// One editor's open documents, and its requests that are waiting for a reply. They belong to its
// connection, and no other editor sees them.
import cores
import format
import shared_state
import server/config
import server/listener
import ./coverage { Layout }
import ./document { ChangeError, Document, Ticket }
import ./protocol { Change, Open, Outgoing, Refusal, Reply, Request }
import ./reply
import ./span { Span }
import ./switchboard { Board, Question }

pub const max_documents = 1000
pub const max_pending = 128

// `version` is the editor's own number for the text, which the relay only passes on.
data File { document: Document, language: Text, version: Int }

// However a request ends, even with its editor's connection, dropping this frees its call.
unique type Pending { ticket: Ticket, id: Int, document: Text, deadline: MonotonicTime }
  cleanup hang_up(ticket)

fn hang_up(ticket: Ticket) {
  claim before switchboard.Switchboard.hang_up(_, freed) { freed == ticket }
  claim switchboard.Switchboard.hang_up called

  shared_state.change(Board, (board, _) => board.hang_up(ticket))
}

// `abandoned` has the errors that are owed to the requests whose document was closed.
pub unique type Desk {
  files: Map<Text, File> = Map(),
  pending: List<Pending> = [],
  abandoned: List<Outgoing> = [],
}
  // A request's document is open, and tracks changes for it until it's over, and no longer.
  claim every request in @pending {
    @files.get(request.document) is some(file) and file.document.is_watched(request.ticket)
  }

  claim every name, file in @files {
    every ticket: Ticket {
      if file.document.is_watched(ticket) {
        any request in @pending { request.document == name and request.ticket == ticket }
      }
    }
  }

  claim every i in 0..@pending.size {
    every j in i + 1..@pending.size {
      @pending[i].document != @pending[j].document or @pending[i].ticket != @pending[j].ticket
    }
  }

pub fn Desk.new() -> Desk { Desk {} }

// ## Documents

pub fn Desk.open(edit self, open: Open) fails Refusal {
  @close(open.document)
  if @files.size >= max_documents { fail Refusal.too_many_documents }
  document = Document(open.text.char_list()) catch error { fail refusal_for(error) }
  @files[open.document] = File { document, language: open.language, version: open.version }
}

// A change that's refused closes its document. The editor's text is no longer the same as this
// one, so any position in a later reply could be wrong.
pub fn Desk.change(edit self, change: Change) fails Refusal {
  edit file = @files.get(change.document) else fail Refusal.not_open
  file.version = change.version
  span = Span { start: change.start, end: change.end }
  file.document.change(span, change.text.char_list()) catch error {
    @close(change.document)
    fail refusal_for(error)
  }
}

pub fn Desk.close(edit self, name: Str) {
  for request in @pending {
    if request.document == name {
      @abandoned.push(:error(Refusal.closed.about(name, request.id)))
    }
  }

  @pending.retain(request => request.document != name)
  @files.swap_remove(name)
}

table refusal_for(error: ChangeError) -> Refusal {
  :out_of_range => :out_of_range
  :too_large    => :too_large
}

// ## Requests

pub fn Desk.ask(edit self, request: Request, now: MonotonicTime) fails Refusal {
  edit file = @files.get(request.document) else fail Refusal.not_open
  size = file.document.text.size
  if request.end > size { fail Refusal.out_of_range }
  layout = Layout(size, file.language, request.regions) catch _ { fail Refusal.bad_regions }
  if @pending.size >= max_pending { fail Refusal.too_many_requests }
  if not config.has_memory_for_growth(protocol.max_line_size) { fail Refusal.full }

  ticket = shared_state.change(Board, (board, _) => board.issue_ticket())
  deadline = now + Duration.from_ms(request.deadline_ms)
  @pending.push(Pending { ticket, id: request.id, document: request.document, deadline })
  question = Frozen.of(Question {
    kind: request.kind,
    document: request.document,
    span: Span { start: request.start, end: request.end },
    text: file.document.watch(ticket),
    layout,
    deadline,
  })

  shared_state.change(Board, (board, tx) => board.ask(edit tx, ticket, question))
}

// How long the connection may wait before a reply is due.
pub fn Desk.time_left(self, now: MonotonicTime) -> Duration {
  claim every request in @pending { result <= max(request.deadline - now, 0s) }

  next = @pending.min_by(request => request.deadline) else return forever
  max(next.deadline - now, 0s)
}

// The tickets of the requests that are waiting.
pub fn Desk.tickets(self) -> List<Ticket> { @pending.map(request => request.ticket) }

// Returns a response that can't wait: an error that's owed, or a reply whose deadline has come.
pub fn Desk.next_due(edit self, now: MonotonicTime) -> Outgoing? {
  claim if succeeds {
    (result is none)
      == (old @abandoned.is_empty() and every request in old @pending { now < request.deadline })
  }

  if not @abandoned.is_empty() { return @abandoned.remove(0) }
  @finish(try @pending.find_where(request => request.deadline <= now))
}

// Returns a reply that no plugin has anything more to add to.
pub fn Desk.next_settled(edit self) -> Outgoing? {
  tickets = @tickets()
  @finish(try shared_state.read(Board, board => tickets.find_where(each => board.is_settled(each))))
}

fn Desk.finish(edit self, at: Int) -> Outgoing {
  request = @pending.remove(at)
  ticket = request.ticket
  outcomes = shared_state.read(Board, board => board.outcomes(ticket)).map(each => each.value)
  edit file = @files.get(request.document) else panic("a pending request's document is open")

  // The largest answers take most of a second to combine, which mustn't delay other connections.
  combined = cores.compute(() => reply.combine(file.document, ticket, outcomes))
  file.document.stop_watching(ticket)
  value = combined else fail listener.EndReason.aborted  // The connection's task was canceled.
  :reply(Reply {
    id: request.id,
    document: request.document,
    version: file.version,
    combined: format.Flat { value },
  })
}
