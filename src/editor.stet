// Serves one editor's connection.
import shared_state
import server/listener { Connection }
import ./desk { Desk }
import ./protocol { FromEditor, Problem }
import ./switchboard { Board }
import ./wire { LineReader }

pub fn serve(edit connection: Connection) {
  wire.send(edit connection, :welcome)
  var desk = Desk(), lines = LineReader()

  // A reply that's due goes out before anything else. One that's early waits for the lines that
  // have arrived, so that it fits the latest text.
  loop {
    if desk.next_due(Clock.monotonic()) is some(response) {
      wire.send(edit connection, response)
    } else if lines.poll(edit connection) is some(line) {
      message = protocol.parse<FromEditor>(line)
      handle(edit desk, message) catch Problem(problem) {
        wire.send(edit connection, :error(problem))
      }

      connection.mark_idle()
    } else if desk.next_settled() is some(response) {
      wire.send(edit connection, response)
    } else {
      wait_for_work(edit connection, desk)
    }
  }
}

fn handle(edit desk: Desk, message: FromEditor) fails Problem {
  match message {
    :open(open) => desk.open(open) catch refusal { fail refusal.about(open.document) }
    :change(change) => desk.change(change) catch refusal { fail refusal.about(change.document) }
    :close(close) => desk.close(close.document)
    :request(request) => desk.ask(request, Clock.monotonic()) catch refusal {
      fail refusal.about(request.document, request.id)
    }
  }
}

// Waits for input, for a request's last answer or for the next deadline.
fn wait_for_work(edit connection: Connection, desk: Desk) {
  tickets = desk.tickets()
  _ = connection.wait_for_more_input_or(
    switchboard.call_settled,
    desk.time_left(Clock.monotonic()),
    () => shared_state.read(Board, board => tickets.any(ticket => board.is_settled(ticket))),
  )
}
