fn span(start: Size, end: Size) -> Span { Span { start, end } }

// The drift of ten characters, after changes that each give a start, an end and a count of new
// characters.
fn after(changes: [(Size, Size, Size)]) -> Drift {
  var drift = Drift(10)
  for (start, end, inserted) in changes { drift.record(span(start, end), inserted) }
  drift
}

test "text moves past what's typed before it, and not what's typed after it" {
  expect after([(0, 0, 2)]).follow(span(3, 6)) == span(5, 8)
  expect after([(0, 3, 0)]).follow(span(3, 6)) == span(0, 3)
  expect after([(8, 9, 5)]).follow(span(3, 6)) == span(3, 6)
}

test "typing at either edge stays outside the text" {
  expect after([(3, 3, 1)]).follow(span(3, 6)) == span(4, 7)
  expect after([(6, 6, 1)]).follow(span(3, 6)) == span(3, 6)
}

test "text that's typed in, cut or overwritten is lost" {
  change = each((4, 4, 1), (2, 4, 0), (5, 7, 2), (3, 6, 3), (0, 10, 0))
  expect after([(change.0, change.1, change.2)]).follow(span(3, 6)) is none
}

test "a typo that's deleted again changes nothing" {
  expect after([(4, 4, 1), (0, 0, 2), (6, 7, 0)]).follow(span(3, 6)) == span(5, 8)
}

test "an insertion needs both of its neighbors" {
  expect after([(0, 2, 0), (2, 3, 0)]).follow(span(3, 3)) == span(1, 1)
  expect after([(3, 3, 1)]).follow(span(3, 3)) is none
  expect after([(2, 3, 0)]).follow(span(3, 3)) is none
  expect after([(3, 4, 0)]).follow(span(3, 3)) is none
  expect after([(1, 1, 4)]).follow(span(0, 0)) == span(0, 0)
  expect after([(1, 1, 4)]).follow(span(10, 10)) == span(14, 14)
  expect Drift(0).follow(span(0, 0)) == span(0, 0)
}

test "steady typing takes no more room than one key" {
  var drift = Drift(10)
  for at in 5..1000 { drift.record(span(at, at), 1) }
  expect drift.runs.size == 2
}

type Small = Int where 0 <= it <= 8

// The model numbers each original character and both edges, and looks for those numbers later.
test "agrees with a document whose characters are numbered" (changes: List<(Small, Small, Small)>) {
  var drift = Drift(8), numbers = List.filled_by(10, i => i - 1)
  for (at, removed, inserted) in changes {
    size = numbers.size - 2
    start = at % (size + 1)
    end = min(start + removed % 3, size)
    drift.record(span(start, end), inserted % 3)
    numbers.replace_range(start + 1, end + 1, List.filled(inserted % 3, -2))
  }

  for start in 0..=8 {
    for end in start..=8 {
      wanted: List<Int> = if start == end {
        [start - 1, start]
      } else {
        List.filled_by(end - start, i => start + i)
      }

      var expected: Span? = none
      if numbers.find(wanted[0]) is some(at) and numbers[at..].first_items(wanted.size) == wanted {
        expected = if start == end { span(at, at) } else { span(at - 1, at - 1 + wanted.size) }
      }

      expect drift.follow(span(start, end)) == expected
    }
  }
}
