// Serves one plugin's connection.
import net
import shared_state
import tasks
import server/listener { Connection }
import ./document { Ticket }
import ./memory
import ./protocol { Forwarded, Outgoing, Profile, Refusal, Screened }
import ./switchboard { Board, Question, Switchboard }
import ./wire

const time_to_finish_line = 1s

// However the connection ends, even in a panic, its Member is dropped, and that runs the cleanup.
unique type Member { name: Text } cleanup leave(name)

fn leave(name: Str) {
  shared_state.change(Board, (board, tx) => board.leave(edit tx, name))
}

// Reading and writing are separate tasks, so that an answer never waits behind a request that the
// plugin hasn't read yet.
pub fn serve(edit connection: Connection, profile: Profile) {
  claim before pass_on(name, _) { name == profile.name }
  claim before next_question(name) { name == profile.name }

  shared_state.change(Board, (board, _) => board.join(profile)) catch refusal {
    fail refusal.problem()
  }

  member = Member { name: profile.name }
  wire.send(edit connection, :welcome)
  socket = connection.socket
  tasks.cancel_when(
    () => read_answers(edit connection, member.name),
    () => send_questions(socket, profile),
  )
}

fn read_answers(edit connection: Connection, name: Str) {
  loop {
    screened = wire.decode(connection.read_line(protocol.max_line_size), protocol.parse_answer)
    pass_on(name, screened.value)
    connection.mark_idle()
  }
}

// Returns once the connection is ending, or the plugin's socket is full and has taken nothing more
// for `max_silence`.
fn send_questions(socket: net.ConnId, profile: Profile) {
  added = switchboard.question_added.derive_from_text(profile.name)
  while added.wait_for_item(() => next_question(profile.name)) is :ok((ticket, question)) {
    request = forwarded(ticket, question.value, profile, Clock.now(), Clock.monotonic())
    line = wire.encode(request) else return
    (ending, sent) = net.write_counted(socket, line.value, protocol.max_silence)
    match ending {
      :sent => {}
      :closed => _ = tasks.sleep(forever)  // Reading ends too, after any answers that came first.
      :canceled => {
        // The connection is ending, and the error that says why has to start on a line of its own.
        _ = tasks.uncanceled(time_to_finish_line, () => Net.write(socket, line.value.bytes[sent..]))
      }
      :timed_out | :malformed => return
    }
  }
}

// The name comes from the connection, so a plugin can't speak for another. One whose answer was
// refused is told nothing, and the request just stops waiting for it.
fn pass_on(name: Str, screened: Screened) {
  claim before Switchboard.settle(_, _, source, status, answer) {
    source == name and status == screened.status and answer == screened.answer
  }

  // The relay's own check on memory never turns away a refusal or a small answer. Either can still
  // be lost if memory runs out, since the runtime then stops this connection.
  claim if screened.status is :refused or screened.answer.weight() <= 64 << 10 {
    succeeds and Switchboard.settle called
  }

  if not memory.can_keep_answer(screened.answer.weight()) { fail Refusal.full.problem() }
  shared_state.change(Board, (board, tx) => {
    board.settle(edit tx, name, screened.status, screened.answer)
  })
}

fn next_question(name: Str) -> (Ticket, Frozen<Question>)? {
  shared_state.change(Board, (board, _) => board.next_question(name))
}

// `date` is what the machine's clock says at `now`. It can be set, so no wait goes by it.
fn forwarded(
  ticket: Ticket,
  question: Question,
  profile: Profile,
  date: Moment,
  now: MonotonicTime,
) -> Forwarded {
  claim result.id == Int(ticket) and result.text == question.text
  claim result.kind == question.kind and result.document == question.document
  claim result.start == question.span.start and result.end == question.span.end
  claim result.regions == question.layout.regions_in(profile.languages)

  // A plugin is never promised time that it doesn't have, and is short by under a millisecond.
  spec left = max(question.deadline - now, 0s)
  claim Duration.from_ms(result.deadline_ms) <= left
  claim left - Duration.from_ms(result.deadline_ms) < 1ms

  // The same goes for the deadline by the clock, even if it has passed.
  spec due = date + (question.deadline - now)
  claim 0 <= due.micros() - 1000 * result.deadline_at_ms < 1000

  Forwarded {
    id: Int(ticket),
    kind: question.kind,
    document: question.document,
    start: question.span.start,
    end: question.span.end,
    regions: question.layout.regions_in(profile.languages),
    deadline_ms: max((question.deadline - now).ms(), 0),
    deadline_at_ms: (date + (question.deadline - now)).ms(),
    text: question.text,
  }
}
