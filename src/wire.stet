// Reads and writes messages without holding up the other connections.
import tasks
import server/listener { Connection, EndReason }
import ./protocol { Forwarded, Outgoing, Problem, max_line_size }
import ./work

const never_woken = tasks.Notify.new()

// `searched` counts the buffered bytes that have no line end, so that a long line which arrives in
// many pieces is only searched once.
pub type LineReader { searched: Size = 0 }

pub fn LineReader.new() -> LineReader { LineReader {} }

// Returns the next line if all of it has arrived. This never waits for the peer.
pub fn LineReader.poll(edit self, edit connection: Connection) -> List<u8>? {
  if connection.buffered()[@searched..].find('\n') is none {
    @searched = connection.buffered().size
    if @searched > max_line_size + "\r".size { fail EndReason.too_long }
    return none
  }

  // Unlike read_line, this lets the other connections run between the lines of a burst.
  @searched = 0
  connection.read_line_or(max_line_size, never_woken, () => false)
}

// Sends a short message.
pub fn send(edit connection: Connection, message: Outgoing) {
  send_line(edit connection, message.line())
}

// Reading goes on meanwhile, since a peer with one thread may finish a long line of its own before
// it reads this one.
pub fn send_line(edit connection: Connection, line: Str) {
  connection.send_while_reading(line, 2 * max_line_size)
  connection.mark_idle()
}

// It's none if the task was canceled.
pub fn encode(take request: Forwarded) -> Frozen<Text>? {
  weight = request.weight()
  message = Outgoing.request(request)
  work.run(weight, () => message.line())
}

// Whatever `parse` throws away, such as an answer that has too much, is freed in the same job, and
// so never holds up this core.
pub inline fn decode<T: Copy + Owned>(
  line: [u8],
  parse: pure fn([u8]) -> T fails Problem,
) -> Frozen<T> {
  work.run(line.size, () => parse(line)) else fail EndReason.aborted
}
