// Greets each connection, and says why it ended.
import net
import server/listener
import ./editor
import ./plugin
import ./protocol { Hello, Outgoing, Problem, Refusal }

pub const options: listener.Options = listener.Options {
  shutdown_timeout: 4s,
  read_timeout: 60s,
  files_per_connection: 0,
  memory_per_connection: 4 << 20,
}

pub fn handle_connection(edit connection: listener.Connection) {
  // A problem that gets this far closes the connection, since the two sides no longer agree.
  serve(edit connection) catch Problem(problem) { connection.send(Outgoing.error(problem).line()) }
}

fn serve(edit connection: listener.Connection) {
  connection.mark_idle()
  hello = protocol.parse<Hello>(connection.read_line(protocol.max_line_size))

  connection.idle_timeout = forever  // Nothing is said while nobody types.
  match hello {
    :editor => editor.serve(edit connection)
    :plugin(profile) => plugin.serve(edit connection, profile)
  }
}

// The listener calls this whenever a connection ends, unless handle_connection returned normally.
pub fn send_goodbye(socket: net.Conn, reason: listener.EndReason) {
  refusal: Refusal = match reason {
    :full => :full
    :too_long => :too_long
    :draining => :shutting_down
    :idle | :stopped(_) | :closed | :aborted => return
  }

  _ = Net.write(socket, Outgoing.error(refusal.problem()).line())
}
