// Serves one plugin's connection.
import shared_state
import server/listener
import ./protocol { Outgoing, Profile, Refusal }
import ./switchboard { Board }
import ./wire

// However the connection ends, even in a panic, its Member is dropped, and that runs the cleanup.
unique type Member { name: Text } cleanup leave(name)

fn leave(name: Str) {
  shared_state.change(Board, (board, tx) => board.leave(edit tx, name))
}

pub fn serve(edit connection: listener.Connection, profile: Profile) {
  shared_state.change(Board, (board, _) => board.join(profile)) catch refusal {
    fail refusal.problem()
  }

  _member = Member { name: profile.name }
  wire.send(edit connection, :welcome)
  _ = connection.read_line(protocol.max_line_size)
  fail Refusal.bad_message.problem()
}
