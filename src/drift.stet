// Where the characters of a document have gone since a request was made about it.
//
// A Drift lists the runs of characters that are still side by side. So its size depends on how
// many places the user has changed and not on how many keys were pressed, and a typo that's deleted
// again leaves no trace.
//
// The document's edges count as characters at -1 and at its size, which can't be changed. That
// gives every gap a character on each side.
import ./span { Span }

// This is past the end of any list. It tells proofs that every position fits in an Int.
const max_position = 1 << 57

// The characters that were at `start..end` are now `shift` places further on.
data Run { start: Int, end: Int, shift: Int }
  where -1 <= start and end <= max_position and -1 <= start + shift and end + shift <= max_position

pub type Drift { runs: List<Run> }
  claim are_in_order(@runs)

// Runs keep their order, and two that are still side by side are always joined into one.
spec fn is_apart(first: Run, second: Run) -> Bool {
  first.end <= second.start
    and first.end + first.shift <= second.start + second.shift
    and (first.end < second.start or first.shift != second.shift)
}

spec fn are_in_order(runs: [Run]) -> Bool {
  (every run in runs { run.start < run.end }) and every i in 0..runs.size {
    every j in i + 1..runs.size { is_apart(runs[i], runs[j]) }
  }
}

spec fn carry(runs: [Run], was: Int, now: Int) -> Bool {
  any run in runs { run.start <= was < run.end and now == was + run.shift }
}

// Whether the character that was at `was` is still in the document, and is at `now`.
pub spec fn Drift.carries(self, was: Int, now: Int) -> Bool {
  opaque

  claim if result { -1 <= was < max_position and -1 <= now < max_position }

  carry(@runs, was, now)
}

// Whether the text of `span` is unchanged, and is `shift` places further on. An empty span has no
// text of its own, so it goes by the character on each side.
pub spec fn Drift.keeps(self, span: Span, shift: Int) -> Bool {
  if span.start == span.end {
    @carries(span.start - 1, span.start - 1 + shift) and @carries(span.start, span.start + shift)
  } else {
    every was in span.start..span.end { @carries(was, was + shift) }
  }
}

// A character is never in two places.
pub proof fn Drift.carries_once(self) {
  claim every was: Int, one: Int, other: Int {
    if @carries(was, one) and @carries(was, other) { one == other }
  }
}

// Texts that are both unchanged are still in the same order, so they can't have come to collide.
pub proof fn Drift.keeps_order(self, first: Span, one: Int, second: Span, other: Int) {
  require @keeps(first, one), @keeps(second, other), first.precedes(second)
  claim first.end + one <= second.start + other and first.start + one < second.end + other
}

// The drift of a document of `size` characters in which nothing has been typed yet.
pub fn Drift.new(size: Size) -> Drift {
  claim every was: Int, now: Int {
    result.carries(was, now) == (-1 <= was <= size and now == was)
  }

  Drift { runs: [Run { start: -1, end: size + 1, shift: 0 }] }
}

// Records that `replaced`, in today's positions, gave way to `inserted` new characters.
pub fn Drift.record(edit self, replaced: Span, inserted: Size) {
  // What came before stays, what came after moves, and nothing else is left.
  claim every was: Int, now: Int {
    @carries(was, now)
      == if now < replaced.start {
        (old self).carries(was, now)
      } else {
        now >= replaced.start + inserted
          and (old self).carries(was, now - inserted + replaced.end - replaced.start)
      }
  }

  before = runs_before(@runs, replaced.start)
  after = runs_from(@runs, replaced.end, inserted - replaced.size())
  @runs = joined(before, after)
}

// Returns where the text of `span` is now, or none if it has changed.
pub fn Drift.follow(self, span: Span) -> Span? {
  claim if result is some(now) { @keeps(span, now.start - span.start) }
  claim if result is some(now) { now.end - now.start == span.end - span.start }
  claim every shift: Int {
    if @keeps(span, shift) { result is some(now) and now.start == span.start + shift }
  }

  margin = if span.is_empty() { 1 } else { 0 }
  run = try @runs.get(@runs.partition_point(each => each.end <= span.start - margin))
  if span.start - margin < run.start or run.end < span.end + margin { return none }
  Span { start: span.start + run.shift, end: span.end + run.shift }
}

// The parts of the runs that now lie before `limit`.
fn runs_before(runs: [Run], limit: Int) -> List<Run> {
  proved require are_in_order(runs)
  claim are_in_order(result)
  claim every run in result { run.end + run.shift <= limit }
  claim every was: Int, now: Int {
    carry(result, was, now) == (now < limit and carry(runs, was, now))
  }

  count = runs.partition_point(run => run.start + run.shift < limit)
  runs[..count].map(run => Run { ..run, end: min(run.end, limit - run.shift) })
}

// The parts of the runs that now lie at `limit` or after it, moved on by `growth`.
fn runs_from(runs: [Run], limit: Int, growth: Int) -> List<Run> {
  proved require are_in_order(runs)
  claim are_in_order(result)
  claim every run in result { run.start + run.shift >= limit + growth }
  claim every was: Int, now: Int {
    carry(result, was, now) == (now - growth >= limit and carry(runs, was, now - growth))
  }

  first = runs.partition_point(run => run.end + run.shift <= limit)
  runs[first..].map(run => {
    Run { start: max(run.start, limit - run.shift), end: run.end, shift: run.shift + growth }
  })
}

// Puts two lists of runs together, and mends the seam if there's no longer anything in it.
fn joined(before: [Run], after: [Run]) -> List<Run> {
  proved require are_in_order(before) and are_in_order(after)
  proved require every left in before {
    every right in after {
      left.end <= right.start and left.end + left.shift <= right.start + right.shift
    }
  }

  claim are_in_order(result)
  claim every was: Int, now: Int {
    carry(result, was, now) == (carry(before, was, now) or carry(after, was, now))
  }

  if before.last() is some(left)
      and after.first() is some(right)
      and left.end == right.start
      and left.shift == right.shift {
    return before[..before.size - 1] + [Run { ..left, end: right.end }] + after[1..]
  }

  before + after
}
