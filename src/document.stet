// An open document, and how it has changed since each request that's waiting on it.
import ./drift { Drift }
import ./span { Span }

pub const max_size = 1 << 20

pub type ChangeError = out_of_range | too_large

// Numbers a request among all those that the relay has had.
pub type Ticket = distinct Int

// Follows the document for one request. `asked` is the text that the plugins were shown, and
// `size` is its size.
type Tracker { asked: ProofOnly<List<Char>>, size: Size, drift: Drift }
  claim @size == @asked.size

pub type Document { pub readonly text: List<Char>, trackers: Map<Ticket, Tracker> = Map() }
  claim @text.size <= max_size

  // Wherever a drift says that a character is, it's there.
  claim every _, tracker in @trackers { fits(tracker.drift, tracker.asked, @text) }

spec fn fits(drift: Drift, asked: [Char], text: [Char]) -> Bool {
  every was: Int, now: Int {
    if drift.carries(was, now) {
      (was == -1 and now == -1)
        or (was == asked.size and now == text.size)
        or (0 <= was < asked.size and 0 <= now < text.size and text[now] == asked[was])
    }
  }
}

pub spec fn Document.is_tracking(self, ticket: Ticket) -> Bool { @trackers.has(ticket) }

// The text as it was when the request was made.
pub spec fn Document.asked(self, ticket: Ticket) -> [Char] {
  if @trackers.get(ticket) is some(tracker) { tracker.asked } else { [] }
}

// Whether the characters of `span` in that text are all still there, `shift` places further on.
pub spec fn Document.keeps(self, ticket: Ticket, span: Span, shift: Int) -> Bool {
  @trackers.get(ticket) is some(tracker) and tracker.drift.keeps(span, shift)
}

// Whether the character that was at `was` in that text is still there, and is at `now`.
spec fn Document.carries(self, ticket: Ticket, was: Int, now: Int) -> Bool {
  @trackers.get(ticket) is some(tracker) and tracker.drift.carries(was, now)
}

// Whether each request that both are tracking has seen the same changes in both.
pub spec fn Document.tracks_as(self, other: Document) -> Bool {
  every ticket: Ticket {
    if @trackers.has(ticket) and other.trackers.has(ticket) {
      @trackers.get(ticket) == other.trackers.get(ticket)
    }
  }
}

pub fn Document.new(take text: List<Char>) -> Document fails ChangeError {
  claim if succeeds {
    every ticket: Ticket { not result.is_tracking(ticket) }
  }

  claim fails == (old text.size > max_size)
  claim if succeeds { result.text == old text }

  if text.size > max_size { fail ChangeError.too_large }
  Document { text }
}

// Starts to track changes for a request, whose plugins are shown the text as it is now.
pub fn Document.track(edit self, ticket: Ticket) {
  require not @trackers.has(ticket)
  claim @is_tracking(ticket) and @asked(ticket) == @text and @text == old @text
  claim every span: Span {
    if span.end <= @text.size { @keeps(ticket, span, 0) }
  }

  claim every other: Ticket {
    other == ticket or @trackers.get(other) == (old @trackers).get(other)
  }

  @trackers[ticket] = Tracker {
    asked: proof_only(@text),
    size: @text.size,
    drift: Drift(@text.size),
  }
}

pub fn Document.stop_tracking(edit self, ticket: Ticket) {
  claim not @is_tracking(ticket) and @text == old @text
  claim every other: Ticket {
    other == ticket or @trackers.get(other) == (old @trackers).get(other)
  }

  @trackers.swap_remove(ticket)
}

// Replaces all of `span` with `typed`, even where the new characters are the same as the old.
pub fn Document.change(edit self, span: Span, typed: [Char]) fails ChangeError {
  claim succeeds
    == (span.end <= old @text.size and old @text.size - span.size() + typed.size <= max_size)
  claim if succeeds {
    @text == (old @text)[..span.start] + typed + (old @text)[span.end..]
  }

  claim every ticket: Ticket { @asked(ticket) == (old self).asked(ticket) }
  claim every ticket: Ticket { @is_tracking(ticket) == (old self).is_tracking(ticket) }
  claim if fails { identical(self, old self) }

  // What's in the change's way is lost, and nothing else is.
  claim if succeeds {
    every ticket: Ticket, kept: Span, shift: Int {
      if (old self).keeps(ticket, kept, shift) {
        if shift_after(span, typed.size, kept, shift) is some(moved) {
          @keeps(ticket, kept, moved)
        } else {
          every anywhere: Int { not @keeps(ticket, kept, anywhere) }
        }
      }
    }
  }

  // No character in the range is left, however alike the new text looks.
  claim every ticket: Ticket, was: Int, earlier: Int {
    if succeeds and (old self).carries(ticket, was, earlier) and span.start <= earlier < span.end {
      every now: Int { not @carries(ticket, was, now) }
    }
  }

  // A character that's gone never comes back, even if the same one is typed in its place.
  claim every ticket: Ticket, was: Int, now: Int {
    if @carries(ticket, was, now) {
      any earlier: Int { (old self).carries(ticket, was, earlier) }
    }
  }

  if span.end > @text.size { fail ChangeError.out_of_range }
  if @text.size - span.size() + typed.size > max_size { fail ChangeError.too_large }

  spec before = @text
  @text.replace_range(span.start, span.end, copy typed)
  prove differ_only_in(before, @text, span, typed.size)
  for _, edit tracker in @trackers {
    tracker.record(span, typed.size, proof_only(before), proof_only(@text))
  }
}

// How far a span that had moved by `shift` has moved once `changed` has given way to `inserted`
// characters, or none if it was in the way. An empty span needs the character on each side of it.
spec fn shift_after(changed: Span, inserted: Int, kept: Span, shift: Int) -> Int? {
  margin = if kept.start == kept.end { 1 } else { 0 }
  if changed.start == changed.end and inserted == 0 { return shift }
  if kept.end + shift + margin <= changed.start { return shift }
  if kept.start + shift - margin < changed.end { return none }
  shift + inserted + changed.start - changed.end
}

spec fn differ_only_in(before: [Char], after: [Char], changed: Span, inserted: Int) -> Bool {
  changed.end <= before.size
    and after.size == before.size + changed.start - changed.end + inserted
    and (every i in 0..changed.start { after[i] == before[i] })
    and every i in changed.start + inserted..after.size {
      after[i] == before[i + before.size - after.size]
    }
}

fn Tracker.record(
  edit self,
  changed: Span,
  inserted: Size,
  before: ProofOnly<List<Char>>,
  after: ProofOnly<List<Char>>,
) {
  proved require fits(@drift, @asked, before) and differ_only_in(before, after, changed, inserted)
  claim fits(@drift, @asked, after) and @asked == old @asked
  claim loses(old @drift, @drift, changed, inserted)
  claim forgets(old @drift, @drift, changed)
  claim revives_nothing(old @drift, @drift)

  proof @drift.carries_once()
  @drift.record(changed, inserted)
}

spec fn loses(before: Drift, after: Drift, changed: Span, inserted: Int) -> Bool {
  every kept: Span, shift: Int {
    if before.keeps(kept, shift) {
      if shift_after(changed, inserted, kept, shift) is some(moved) {
        after.keeps(kept, moved)
      } else {
        every anywhere: Int { not after.keeps(kept, anywhere) }
      }
    }
  }
}

spec fn forgets(before: Drift, after: Drift, changed: Span) -> Bool {
  every was: Int, earlier: Int {
    if before.carries(was, earlier) and changed.start <= earlier < changed.end {
      every now: Int { not after.carries(was, now) }
    }
  }
}

spec fn revives_nothing(before: Drift, after: Drift) -> Bool {
  every was: Int, now: Int {
    if after.carries(was, now) {
      any earlier: Int { before.carries(was, earlier) }
    }
  }
}

pub proof fn Document.keeps_order(self, ticket: Ticket, first: Span, second: Span) {
  claim every one: Int, other: Int {
    if first.precedes(second) and @keeps(ticket, first, one) and @keeps(ticket, second, other) {
      first.end + one <= second.start + other and first.start + one < second.end + other
    }
  } by {
    if @trackers.get(ticket) is some(tracker) {
      tracker.drift.keeps_order(first, one, second, other)
    }
  }
}

pub fn Document.size_when_asked(self, ticket: Ticket) -> Size {
  claim result == @asked(ticket).size

  tracker = @trackers.get(ticket) else panic("a request is tracked until it has its reply")
  tracker.size
}

// Returns where `span` of the text that a request was made about is now, or none if it has changed.
pub fn Document.follow(self, ticket: Ticket, span: Span) -> Span? {
  claim if result is some(now) { @keeps(ticket, span, now.start - span.start) }
  claim if result is some(now) { now.end - now.start == span.end - span.start }
  claim every shift: Int {
    if @keeps(ticket, span, shift) { result is some(now) and now.start == span.start + shift }
  }

  // An edit never destroys text that its plugin didn't see.
  claim if result is some(now) and span.end <= @asked(ticket).size {
    now.end <= @text.size and @text[now.start..now.end] == @asked(ticket)[span.start..span.end]
  }

  // An insertion lands between the characters that its plugin saw, or at the same edge.
  claim if result is some(now) and span.start == span.end and span.end <= @asked(ticket).size {
    asked = @asked(ticket)
    (if span.start == 0 {
      now.start == 0
    } else {
      now.start > 0 and @text[now.start - 1] == asked[span.start - 1]
    })
      and if span.end == asked.size {
        now.end == @text.size
      } else {
        now.end < @text.size and @text[now.end] == asked[span.end]
      }
  }

  tracker = @trackers.get(ticket) else panic("a request is tracked until it has its reply")
  tracker.drift.follow(span)
}
