// Serves one plugin's connection.
import shared_state
import server/config
import server/listener { Connection }
import ./document { Ticket }
import ./protocol { Answer, Forwarded, FromPlugin, Profile, Refusal }
import ./switchboard { Board, Question }
import ./wire { LineReader }

// However the connection ends, even in a panic, its Member is dropped, and that runs the cleanup.
unique type Member { name: Text } cleanup leave(name)

fn leave(name: Str) {
  shared_state.change(Board, (board, tx) => board.leave(edit tx, name))
}

pub fn serve(edit connection: Connection, profile: Profile) {
  claim before pass_on(name, _) { name == profile.name }
  claim before next_question(name) { name == profile.name }

  shared_state.change(Board, (board, _) => board.join(profile)) catch refusal {
    fail refusal.problem()
  }

  member = Member { name: profile.name }
  wire.send(edit connection, :welcome)
  var lines = LineReader()
  loop {
    if lines.poll(edit connection) is some(line) {
      :answer(answer) = protocol.parse<FromPlugin>(line)
      pass_on(member.name, answer)
      connection.mark_idle()
    } else if next_question(member.name) is some((ticket, question)) {
      wire.send(
        edit connection,
        :request(forwarded(ticket, question.value, profile, Clock.monotonic())),
      )
    } else {
      wait_for_work(edit connection, member.name)
    }
  }
}

// The name comes from the connection, so a plugin can't speak for another.
fn pass_on(name: Str, answer: Answer) {
  claim before switchboard.Switchboard.settle(_, _, ticket, source, status, edits, hints) {
    ticket == Ticket(answer.id)
      and source == name
      and status is :answered
      and edits == answer.edits
      and hints == answer.hints
  }

  if not config.has_memory_for_growth(protocol.max_line_size) { fail Refusal.full.problem() }
  shared_state.change(Board, (board, tx) => {
    board.settle(edit tx, Ticket(answer.id), name, :answered, answer.edits, answer.hints)
  })
}

fn next_question(name: Str) -> (Ticket, Frozen<Question>)? {
  shared_state.change(Board, (board, _) => board.next_question(name))
}

fn forwarded(
  ticket: Ticket,
  question: Question,
  profile: Profile,
  now: MonotonicTime,
) -> Forwarded {
  claim result.id == Int(ticket) and result.text == question.text
  claim result.start == question.span.start and result.end == question.span.end
  claim result.regions == question.layout.regions_in(profile.languages)

  // A plugin is never promised time that it doesn't have, and is short by under a millisecond.
  spec left = max(question.deadline - now, 0s)
  claim Duration.from_ms(result.deadline_ms) <= left
  claim left - Duration.from_ms(result.deadline_ms) < 1ms

  Forwarded {
    id: Int(ticket),
    kind: question.kind,
    document: question.document,
    start: question.span.start,
    end: question.span.end,
    regions: question.layout.regions_in(profile.languages),
    deadline_ms: max((question.deadline - now).ms(), 0),
    text: question.text,
  }
}

fn wait_for_work(edit connection: Connection, name: Str) {
  _ = connection.wait_for_more_input_or(
    switchboard.question_added.derive_from_text(name),
    forever,
    () => shared_state.read(Board, board => board.has_question_for(name)),
  )
}
