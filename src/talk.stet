// Greets each connection, and says why it ended.
import net
import server/auth_throttle
import server/config { Tokens }
import server/listener
import ./editor
import ./plugin
import ./protocol { EditorHello, Hello, Outgoing, PluginHello, Problem, Refusal }

pub const options: listener.Options = listener.Options {
  shutdown_timeout: 4s,
  read_timeout: protocol.max_silence,
  write_timeout: protocol.max_silence,
  files_per_connection: 0,
  memory_per_connection: 4 << 20,
}

// The name that the editors' token has in TOKENS.
const editors = "editor"

pub fn handle_connection(edit connection: listener.Connection, tokens: Tokens?) {
  // A problem that gets this far closes the connection, since the two sides no longer agree.
  serve(edit connection, tokens) catch Problem(problem) {
    connection.send(Outgoing.error(problem).line())
  }
}

spec fn has_shown_token_of(name: Str) -> Bool {
  any auth_throttle.verify_token_text(_, _, _) returned :valid(owner) { owner == name }
}

fn serve(edit connection: listener.Connection, tokens: Tokens?) {
  claim before editor.serve(_) { tokens is none or has_shown_token_of(editors) }
  claim before plugin.serve(_, profile) { tokens is none or has_shown_token_of(profile.name) }

  // A plugin is shown every editor's documents, so the editors' token never lets one in.
  claim before plugin.serve(_, _) { not has_shown_token_of(editors) }

  connection.mark_idle()
  hello = protocol.parse<Hello>(connection.read_line(protocol.max_hello_size))

  connection.idle_timeout = forever  // Nothing is said while nobody types.
  match hello {
    :editor(EditorHello { token }) => {
      check_token(connection, tokens, token, editors)
      editor.serve(edit connection)
    }
    :plugin(PluginHello { token, profile }) => {
      check_token(connection, tokens, token, profile.value.name)
      if tokens is not none and profile.value.name == editors { fail Refusal.bad_token.problem() }
      plugin.serve(edit connection, profile.value)
    }
  }
}

// Without `tokens`, anyone on this machine may join under any name.
fn check_token(connection: listener.Connection, tokens: Tokens?, token: Str, name: Str) {
  outcome = auth_throttle.verify_token_text(connection.socket, token, tokens else return)
  if not (outcome is :valid(owner) and owner == name) { fail Refusal.bad_token.problem() }
}

// The listener calls this whenever a connection ends, unless handle_connection returned normally.
pub fn send_goodbye(socket: net.Conn, reason: listener.EndReason) {
  refusal: Refusal = match reason {
    :full => :full
    :too_long => :too_long
    :draining => :shutting_down
    :idle | :stopped(_) | :closed | :aborted => return
  }

  _ = Net.write(socket, Outgoing.error(refusal.problem()).line())
}
