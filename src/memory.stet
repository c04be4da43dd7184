// When memory runs out, the runtime stops whichever connection asks for more, without a word. So
// whatever may be too large to fit is made here, where that costs only its own request.
import runtime { Reservation }
import serving { Split }
import tasks
import server/listener { EndReason }
import ./work { max_light_weight }

// Making a reply takes up to about this many times its weight, if all of its text is escaped.
const reply_cost = 16

pub data Shortage {}

// How many bytes some work may use. Other replies stay out of a reservation until it's dropped.
pub unique type Room { pub readonly bytes: Int, reservation: Reservation? = none }

// Light work is too small to matter, and is always worth trying.
fn any_room() -> Room { Room { bytes: Size.max_items() } }

fn bytes_below(ceiling: Split) -> Int {
  limit = runtime.read(:memory_limit) else return Size.max_items()
  used = runtime.read(:memory) else return Size.max_items()
  ceiling.of(limit) - used
}

// A question stays until its request is over, so it leaves a quarter for answers and replies.
pub fn room_for_question(weight: Int) -> Room {
  if weight <= max_light_weight { any_room() } else { Room { bytes: bytes_below(:large) } }
}

// A reply may use all that there is before the runtime would stop other connections. So it waits
// for any others that are being made, if they might not fit together.
pub fn room_for_reply(weight: Int) -> Room {
  if weight <= max_light_weight { return any_room() }
  loop {
    bytes = bytes_below(:calls)
    if bytes <= 0 { return Room { bytes } }
    reservation = runtime.reserve(min(reply_cost * weight, bytes), is_lasting: false)
    if reservation is not none { return Room { bytes, reservation } }
    if tasks.sleep(1ms) is not :woke { fail EndReason.aborted }
  }
}

// Runs `f`, and fails with a Shortage if it needs more than this room, or more than the process
// has.
pub inline fn Room.contain<R: Copy + Owned, E: Copy>(self, f: concurrent fn() -> R fails E) -> R
    fails E | Shortage | EndReason {
  if @bytes <= 0 { fail Shortage {} }
  tasks.isolated(limits: tasks.Limits { memory: @bytes }, f) catch tasks.StopReport(report) {
    if report.reason is :memory { fail Shortage {} }
    fail EndReason.stopped(report.reason)
  }
}
