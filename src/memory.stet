// The rules on memory. When it runs out, the runtime stops whichever connection asks for more,
// without a word. So whatever may be too large to fit is checked or made here, where that costs
// only its own request. The percentages are of the relay's limit, and NOTES.md gives them to users.
import runtime { Reservation }
import serving { Split }
import tasks
import server/config
import server/listener { EndReason }
import ./protocol { max_line_size }
import ./work { max_light_weight }

// ## Taking more in
//
// `config.has_memory_for_growth(n)` is false once n more bytes would take long-lived memory to 70%.
// Here that memory is the waiting requests and their answers, and not the open documents.

// A request is only accepted while there's room for the longest answer to it.
pub fn can_accept_request() -> Bool {
  claim result == (config.has_memory_for_growth never returned false)

  config.has_memory_for_growth(max_line_size)
}

// A light answer isn't checked, though the runtime may still stop its plugin if memory runs out.
pub fn can_keep_answer(weight: Int) -> Bool {
  weight <= max_light_weight or config.has_memory_for_growth(weight)
}

// ## Making a question or a reply

// This is 75%. A question stays until its request is over, so it leaves a quarter for answers and
// replies.
const question_ceiling: Split = :large

// This is 87.5%, which is all that there is before the runtime would stop other connections.
const reply_ceiling: Split = :calls

pub data Shortage {}

// How many bytes some work may use. Other replies stay out of a reservation until it's dropped.
pub unique type Room { bytes: Int, reservation: Reservation? = none }

// Light work is too small to matter, and is always worth trying.
fn any_room() -> Room { Room { bytes: Size.max_items() } }

fn bytes_below(ceiling: Split) -> Int {
  limit = runtime.read(:memory_limit) else return Size.max_items()
  used = runtime.read(:memory) else return Size.max_items()
  ceiling.of(limit) - used
}

pub fn room_for_question(weight: Int) -> Room {
  if weight <= max_light_weight {
    any_room()
  } else {
    Room { bytes: bytes_below(question_ceiling) }
  }
}

// A reply waits for any others that are being made, if they might not fit together.
pub fn room_for_reply(weight: Int) -> Room {
  if weight <= max_light_weight { return any_room() }
  loop {
    bytes = bytes_below(reply_ceiling)
    if bytes <= 0 { return Room { bytes } }
    reservation = runtime.reserve(min(most_to_make_reply(weight), bytes), is_lasting: false)
    if reservation is not none { return Room { bytes, reservation } }
    if tasks.sleep(1ms) is not :woke { fail EndReason.aborted }
  }
}

// Runs `f`, and fails with a Shortage if it needs more than this room, or more than the process
// has.
pub inline fn Room.contain<R: Copy + Owned, E: Copy>(self, f: concurrent fn() -> R fails E) -> R
    fails E | Shortage | EndReason {
  if @bytes <= 0 { fail Shortage {} }
  tasks.isolated(limits: tasks.Limits { memory: @bytes }, f) catch tasks.StopReport(report) {
    if report.reason is :memory { fail Shortage {} }
    fail EndReason.stopped(report.reason)
  }
}

// ## The size of a reply
//
// Its weight is that of its answers. The first two figures are guesses from that, before it's made.

// As JSON, its parts usually take up to about twice their weight.
pub fn likely_reply_size(weight: Int) -> Int { 2 * weight }

// Making it takes up to about this many bytes, if all of its text is escaped.
fn most_to_make_reply(weight: Int) -> Int { 16 * weight }

// Freezing a reply copies its line, and the runtime doesn't hold that copy to the room. A third
// allows for both, with their spare capacity.
pub fn Room.can_freeze_reply(self, size: Int) -> Bool { size <= @bytes / 3 }
