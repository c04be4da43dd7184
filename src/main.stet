// [TOKENS=name:token,…] relay --port N
//
// Presents several language plugins to an editor as one. README.md describes the protocol.

import cli
import net
import tasks
import server/config
import server/listener
import ./switchboard { Board }
import ./talk

data Options is cli.Cli {
  port: net.Port,  // where editors and plugins connect, on this machine
}

// The exit code is 2 for a bad option, and 1 for any other failure.
fn main() {
  options = cli.read<Options>("relay")

  // `settings.has` takes an empty TOKENS for none at all, which would let anyone in.
  tokens = if Env.names().has("TOKENS") { config.tokens_from_env("TOKENS") } else { none }
  with Board = switchboard.new() {
    has_listened = listener.serve(
      "127.0.0.1",
      options.port,
      talk.options,
      port => Console.line("listening on 127.0.0.1:{port}"),
      connection => talk.handle_connection(edit connection, tokens),
      talk.send_goodbye,
    )
    if not has_listened { tasks.quit(1) }
  }
}
