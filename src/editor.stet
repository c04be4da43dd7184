// Serves one editor's connection.
import shared_state
import server/listener { Connection, EndReason }
import ./desk { Desk }
import ./protocol { FromEditor, Problem, Refusal }
import ./switchboard { Board }
import ./wire { LineReader }

pub fn serve(edit connection: Connection) {
  wire.send(edit connection, :welcome)
  var desk = Desk(), lines = LineReader()
  loop { take_turn(edit connection, edit desk, edit lines) }
}

// Does the one thing that's most urgent.
fn take_turn(edit connection: Connection, edit desk: Desk, edit lines: LineReader) {
  // A reply that's due goes out before another line is read.
  claim Desk.next_due called
  claim before LineReader.poll(_, _) { Desk.next_due returned none }
  claim LineReader.poll.calls.size <= 1

  // One that's early waits for all that has arrived, so that it fits the latest text.
  claim before Desk.next_settled(_) { LineReader.poll returned none and Net.peek returned :quiet }

  // It only waits when there's nothing to send.
  claim before wait_for_work(_, _) { Desk.next_settled returned none }

  // A response that's taken from the desk is sent, and a turn sends nothing beside it.
  claim after Desk.next_due(_, _) returned some(due) { wire.send_line(line: due.line) called }
  claim after Desk.next_settled(_) returned some(early) { wire.send_line(line: early.line) called }
  claim wire.send_line.calls.size <= 1

  if desk.next_due(Clock.monotonic()) is some(response) {
    wire.send_line(edit connection, response.line)
  } else if lines.poll(edit connection) is some(line) {
    message = wire.decode(line, protocol.parse<FromEditor>)
    handle(edit desk, message.value) catch Problem(problem) {
      wire.send(edit connection, :error(problem))
    }

    connection.mark_idle()
  } else if Net.peek(connection.socket) is not :quiet {
    connection.fill_buffer()
  } else if desk.next_settled() is some(response) {
    wire.send_line(edit connection, response.line)
  } else {
    wait_for_work(edit connection, desk)
  }
}

fn handle(edit desk: Desk, message: FromEditor) fails Problem | EndReason {
  match message {
    :open(open) => desk.open(open) catch refusal { fail refusal.about(open.document) }
    :change(change) => desk.change(change) catch refusal { fail refusal.about(change.document) }
    :close(close) => desk.close(close.document)
    :request(request) => desk.ask(request, Clock.monotonic()) catch Refusal(refusal) {
      fail refusal.about(request.document, request.id)
    }
  }
}

// Waits for input, for a request's last answer or for the next deadline.
fn wait_for_work(edit connection: Connection, desk: Desk) {
  claim before Connection.wait_for_more_input_or(_, _, timeout, _) {
    any Desk.time_left(_, _) returned left { timeout == left }
  }

  tickets = desk.tickets()
  _ = connection.wait_for_more_input_or(
    switchboard.call_settled,
    desk.time_left(Clock.monotonic()),
    () => shared_state.read(Board, board => tickets.any(ticket => board.is_settled(ticket))),
  )
}
