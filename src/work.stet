// One core serves every connection, so long work on it would make everyone's replies late.
import cores

// An edit, a hint or a region counts as this many bytes, beside its text.
pub const item_weight = 64

// Work on this many bytes takes well under a millisecond.
pub const max_light_weight = 64 << 10

// Runs `f`, which works through about `weight` bytes, and returns none if the task was canceled.
// Light work is done at once, since the helper threads may all be busy. The result is frozen, or it
// would be copied on this core.
pub inline fn run<R: Copy + Owned, E: Copy>(weight: Int, f: pure fn() -> R fails E) -> Frozen<R>?
    fails E {
  if weight <= max_light_weight { Frozen.of(f()) } else { cores.compute(() => Frozen.of(f())) }
}
