// Merges the edits of several plugins, and sets aside the ones that collide.
import sorted { SortedMap }
import ./span { Span }

// An edit or a hint, in today's positions, with the name of the plugin that made it. A grouped edit
// also has its group's position in the reply.
pub data Suggestion { source: Text, start: Size, end: Size, text: Text, group: Size? = none }
  where start <= end

pub fn Suggestion.span(self) -> Span { Span { start: @start, end: @end } }

pub spec fn Suggestion.is_in_group(self, position: Int) -> Bool {
  @group is some(at) and at == position
}

// Whether it's in the group at `position`, or in a later one.
pub spec fn Suggestion.is_in_group_from(self, position: Int) -> Bool {
  @group is some(at) and at >= position
}

// An edit that lost to one from the plugin `collides_with`.
pub data SetAside { suggestion: Suggestion, collides_with: Text }

// Two edits collide if they share a character, if one inserts inside the other, or if both insert
// at one place. This is for claims, so it's worded apart from `Span.precedes`.
pub spec fn collide(first: Suggestion, second: Suggestion) -> Bool {
  max(first.start, second.start) < min(first.end, second.end)
    or first.start < second.start < first.end
    or second.start < first.start < second.end
    or (first.start == first.end and second.start == second.end and first.start == second.start)
}

// Whether edits are in the document's order, and no two of them collide.
pub spec fn fit_together(edits: [Suggestion]) -> Bool {
  every i in 0..edits.size {
    every j in i + 1..edits.size {
      edits[i].end <= edits[j].start and not collide(edits[i], edits[j])
    }
  }
}

pub spec fn lost_to_one_of(loser: SetAside, edits: [Suggestion]) -> Bool {
  any winner in edits {
    winner.source == loser.collides_with and collide(winner, loser.suggestion)
  }
}

pub type Merged {
  pub readonly edits: List<Suggestion> = [],
  pub readonly set_aside: List<SetAside> = [],
}
  claim fit_together(@edits)
  claim every loser in @set_aside { lost_to_one_of(loser, @edits) }

pub fn Merged.new() -> Merged { Merged {} }

// How many times an edit is here, either to apply or set aside.
pub spec fn copies(suggestion: Suggestion, edits: [Suggestion], set_aside: [SetAside]) -> Int {
  edits.count_of(suggestion) + set_aside.count(loser => loser.suggestion == suggestion)
}

// Of one plugin's edits that collide, the one that starts first wins, and then the shorter.
pub spec fn beats_own(winner: Suggestion, loser: SetAside) -> Bool {
  winner.source == loser.collides_with
    and collide(winner, loser.suggestion)
    and (winner.start, winner.end) <= (loser.suggestion.start, loser.suggestion.end)
}

// Whether an edit is here at all, either to apply or set aside.
pub spec fn Merged.has(self, suggestion: Suggestion) -> Bool {
  @edits.has(suggestion) or any loser in @set_aside { loser.suggestion == suggestion }
}

// Adds one plugin's edits. Those that are already here win any collision, and of the plugin's own,
// the one that comes first in the document does.
pub fn Merged.add(edit self, offered: [Suggestion]) {
  claim every winner in old @edits { @edits.has(winner) }
  claim every winner in @edits { (old @edits).has(winner) or offered.has(winner) }
  claim every suggestion: Suggestion {
    @has(suggestion) == ((old self).has(suggestion) or offered.has(suggestion))
  }

  claim every each: Suggestion {
    copies(each, @edits, @set_aside)
      == copies(each, old @edits, old @set_aside) + offered.count_of(each)
  }

  claim every loser in @set_aside {
    (old @set_aside).has(loser)
      or (offered.has(loser.suggestion)
        and (lost_to_one_of(loser, old @edits)
          or any winner in offered { @edits.has(winner) and beats_own(winner, loser) }))
  }

  (accepted, losers) = sift(offered.sorted_by(each => (each.start, each.end)), @edits)
  interleave(edit @edits, accepted)
  @set_aside.append(losers)
}

// Splits edits into those that fit among `winners` and each other, and those that don't.
fn sift(offered: [Suggestion], winners: [Suggestion]) -> (List<Suggestion>, List<SetAside>) {
  proved require fit_together(winners)
  proved require every i in 0..offered.size {
    every j in i + 1..offered.size {
      (offered[i].start, offered[i].end) <= (offered[j].start, offered[j].end)
    }
  }

  claim fit_together(result.0) and are_clear_of(result.0, winners)
  claim every loser in result.1 {
    lost_to_one_of(loser, winners) or lost_to_one_of(loser, result.0)
  }

  claim is_split(offered, result.0, result.1)
  claim every each: Suggestion { copies(each, result.0, result.1) == offered.count_of(each) }
  claim every loser in result.1 {
    lost_to_one_of(loser, winners) or any winner in result.0 { beats_own(winner, loser) }
  }

  var accepted = List<Suggestion>(), losers = List<SetAside>()
  for at, suggestion in offered {
    invariant is_split(offered[..at], accepted, losers)
    invariant every each: Suggestion {
      copies(each, accepted, losers) == offered[..at].count_of(each)
    }

    if (find_rival(winners, suggestion) else find_rival(accepted, suggestion)) is some(rival) {
      losers.push(SetAside { suggestion, collides_with: rival.source })
    } else {
      accepted.push(suggestion)
    }
  }

  (accepted, losers)
}

// Whether no two edits collide, in whatever order they're listed.
pub spec fn are_apart(edits: [Suggestion]) -> Bool {
  every i in 0..edits.size {
    every j in i + 1..edits.size { not collide(edits[i], edits[j]) }
  }
}

pub spec fn are_clear_of(edits: [Suggestion], others: [Suggestion]) -> Bool {
  every one in edits {
    every other in others { not collide(one, other) }
  }
}

spec fn is_split(offered: [Suggestion], accepted: [Suggestion], losers: [SetAside]) -> Bool {
  (every each in accepted { offered.has(each) })
    and (every loser in losers { offered.has(loser.suggestion) })
    and every each in offered {
      accepted.has(each) or any loser in losers { loser.suggestion == each }
    }
}

spec fn is_first_rival(rival: Suggestion, edits: [Suggestion], suggestion: Suggestion) -> Bool {
  edits.has(rival) and collide(rival, suggestion) and every other in edits {
    if collide(other, suggestion) { other == rival or rival.span().precedes(other.span()) }
  }
}

// Returns the first edit that collides with `suggestion`.
fn find_rival(edits: [Suggestion], suggestion: Suggestion) -> read Suggestion? {
  proved require fit_together(edits)
  claim if result is some(rival) {
    is_first_rival(rival, edits, suggestion)
  } else {
    every other in edits { not collide(other, suggestion) }
  }

  next = try edits.get(edits.partition_point(each => each.span().precedes(suggestion.span())))
  if suggestion.span().precedes(next.span()) { none } else { next }
}

// The edits are moved and not copied, since this runs once for each plugin.
fn interleave(edit edits: List<Suggestion>, take more: List<Suggestion>) {
  proved require fit_together(edits) and are_apart(more) and are_clear_of(more, edits)
  claim fit_together(edits)
  claim every each: Suggestion {
    edits.has(each) == ((old edits).has(each) or (old more).has(each))
  }

  claim every each: Suggestion {
    edits.count_of(each) == (old edits).count_of(each) + (old more).count_of(each)
  }

  if more.is_empty() { return }
  edits.append(more)
  edits.sort_by_int(each => each.start + each.end)
}

// ## Groups

// The edits of the groups that have been included in one plugin's turn. Each group has to be
// checked against those before it, and keeping a list in order would cost a pass over it for every
// group. So they're only indexed, and join the other edits all at once.
pub type Batch {
  pub readonly edits: List<Suggestion> = [],
  by_last_cell: SortedMap<Int, Size> = SortedMap.new(),
}
  claim are_apart(@edits) and is_index_of(@by_last_cell, @edits)

spec fn is_index_of(index: SortedMap<Int, Size>, edits: [Suggestion]) -> Bool {
  index.is_valid()
    and (every entry in index.entries() {
      entry.value < edits.size and edits[entry.value].last_cell() == entry.key
    })
    and every at, each in edits { index.get(each.last_cell()) == at }
}

pub fn Batch.new() -> Batch {
  claim result.edits.is_empty()

  Batch {}
}

// Think of a strip with a cell for each gap and each character. Edits collide if they share a cell.
fn Suggestion.first_cell(self) -> Int { 2 * @start + Int(@start < @end) }

fn Suggestion.last_cell(self) -> Int { 2 * @end - Int(@start < @end) }

pub fn Batch.add(edit self, take group: List<Suggestion>) {
  proved require fit_together(group) and are_clear_of(group, @edits)
  claim @edits == old @edits + old group

  for at, suggestion in take group {
    invariant @edits == old @edits + (old group)[..at]
    invariant are_apart(@edits) and is_index_of(@by_last_cell, @edits)

    _ = @by_last_cell.put(suggestion.last_cell(), @edits.size)
    @edits.push(suggestion)
  }
}

// Returns the first edit that collides with `suggestion`.
fn Batch.find_rival(self, suggestion: Suggestion) -> read Suggestion? {
  claim if result is some(rival) {
    is_first_rival(rival, @edits, suggestion)
  } else {
    every other in @edits { not collide(other, suggestion) }
  }

  proof @by_last_cell.is_ascending_when_valid()
  entry = try @by_last_cell.iter().at_least(suggestion.first_cell()).first()
  next = @edits[entry.value]
  if suggestion.span().precedes(next.span()) { none } else { next }
}

pub spec fn hits(one: Suggestion, group: [Suggestion]) -> Bool {
  any each in group { collide(one, each) }
}

// Whether `source` made the first in the document of the `edits` that collide with any in `group`.
pub spec fn is_blocker(source: Text, group: [Suggestion], edits: [Suggestion]) -> Bool {
  any first in edits {
    first.source == source and hits(first, group) and every other in edits {
      if hits(other, group) { other == first or first.span().precedes(other.span()) }
    }
  }
}

// Returns the source of the first edit, here or in `batch`, that collides with any in `group`.
pub fn Merged.blocker_of(self, group: [Suggestion], batch: Batch) -> Text? {
  proved require fit_together(group) and are_clear_of(batch.edits, @edits)
  claim if result is some(source) {
    is_blocker(source, group, @edits + batch.edits)
  } else {
    are_clear_of(group, @edits) and are_clear_of(group, batch.edits)
  }

  for at, suggestion in group {
    invariant are_clear_of(group[..at], @edits) and are_clear_of(group[..at], batch.edits)

    match (find_rival(@edits, suggestion), batch.find_rival(suggestion)) {
      (some(one), some(other)) => {
        return if one.span().precedes(other.span()) { one.source } else { other.source }
      }
      (some(only), none) | (none, some(only)) => return only.source
      (none, none) => {}
    }
  }

  none
}

pub fn Merged.add_batch(edit self, take batch: Batch) {
  proved require are_clear_of(batch.edits, @edits)
  claim @set_aside == old @set_aside
  claim every each: Suggestion {
    @edits.has(each) == ((old @edits).has(each) or (old batch.edits).has(each))
  }

  claim every each: Suggestion {
    @edits.count_of(each) == (old @edits).count_of(each) + (old batch.edits).count_of(each)
  }

  interleave(edit @edits, batch.edits)
}
