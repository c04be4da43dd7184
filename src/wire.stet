// Writes messages on a connection.
import server/listener { Connection }
import ./protocol { Outgoing, max_line_size }

// Reading goes on meanwhile, since a peer with one thread may finish a long line of its own before
// it reads this one.
pub fn send(edit connection: Connection, message: Outgoing) {
  connection.send_while_reading(message.line(), 2 * max_line_size)
  connection.mark_idle()
}
