// Stretches of a document. Positions count Unicode code points from 0.

// The characters from `start` up to, but not including, `end`. An empty span is the gap before
// `start`, such as a cursor or the place of an insertion.
pub data Span { start: Size, end: Size } where start <= end

pub fn Span.is_empty(self) -> Bool { @start == @end }

pub fn Span.size(self) -> Int {
  claim @start + result == @end

  @end - @start
}

// Whether this lies wholly before `other`. Spans may touch, but of two empty spans at one place,
// neither is first.
pub fn Span.precedes(self, other: Span) -> Bool { @end <= other.start and @start < other.end }
