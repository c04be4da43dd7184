// Serves one editor's connection.
import server/listener { Connection }
import ./desk { Desk }
import ./protocol { FromEditor, Problem }
import ./wire

pub fn serve(edit connection: Connection) {
  wire.send(edit connection, :welcome)
  var desk = Desk()
  loop {
    message = protocol.parse<FromEditor>(connection.read_line(protocol.max_line_size))
    handle(edit desk, message) catch Problem(problem) {
      wire.send(edit connection, :error(problem))
    }

    connection.mark_idle()
  }
}

fn handle(edit desk: Desk, message: FromEditor) fails Problem {
  match message {
    :open(open) => desk.open(open) catch refusal { fail refusal.about(open.document) }
    :change(change) => desk.change(change) catch refusal { fail refusal.about(change.document) }
    :close(close) => desk.close(close.document)
  }
}
