fn by(source: Str, start: Size, end: Size) -> Suggestion {
  Suggestion { source, start, end, text: "x" }
}

fn merge_all(answers: [List<Suggestion>]) -> Merged {
  var merged = Merged()
  for edits in answers { merged.add(edits) }
  merged
}

test "edits that only touch are all kept, in the document's order" {
  merged = merge_all([[by("a", 4, 6), by("a", 0, 2)], [by("b", 2, 4), by("b", 4, 4)]])
  expect merged.edits == [by("a", 0, 2), by("b", 2, 4), by("b", 4, 4), by("a", 4, 6)]
  expect merged.set_aside.is_empty()
}

test "the plugin that was added first wins a collision" {
  late = each(by("b", 0, 3), by("b", 2, 5), by("b", 3, 4), by("b", 3, 3), by("b", 0, 9))
  merged = merge_all([[by("a", 2, 5)], [late, by("b", 9, 10)]])
  expect merged.edits == [by("a", 2, 5), by("b", 9, 10)]
  expect merged.set_aside == [SetAside { suggestion: late, collides_with: "a" }]
}

test "two insertions at one place collide" {
  merged = merge_all([[by("a", 2, 2)], [by("b", 2, 2)]])
  expect merged.edits == [by("a", 2, 2)]
}

test "a plugin can collide with itself" {
  merged = merge_all([[by("a", 2, 5), by("a", 0, 3)]])
  expect merged.set_aside == [SetAside { suggestion: by("a", 2, 5), collides_with: "a" }]
}

test "an edit that was set aside blocks no other" {
  merged = merge_all([[by("a", 0, 2)], [by("b", 1, 6)], [by("c", 4, 8)]])
  expect merged.edits == [by("a", 0, 2), by("c", 4, 8)]
}

type Small = Int where 0 <= it <= 6

// The model draws each edit on a strip with a cell for every gap and every character.
test "agrees with edits that are drawn on a strip" (answers: List<List<(Small, Small)>>) {
  var merged = Merged(), taken = Set<Int>(), expected = List<Suggestion>()
  for plugin, pairs in answers {
    edits = pairs.map(((a, b)) => by("{plugin}", min(a, b), max(a, b)))
    merged.add(edits)
    for one in edits.sorted_by(each => (each.start, each.end)) {
      cells: List<Int> = if one.start == one.end {
        [2 * one.start]
      } else {
        List.filled_by(2 * (one.end - one.start) - 1, i => 2 * one.start + 1 + i)
      }

      if cells.any(cell => taken.has(cell)) { continue }
      taken.extend(cells)
      expected.push(one)
    }
  }

  expect merged.edits == expected.sorted_by(each => each.start + each.end)
  expect merged.edits.size + merged.set_aside.size == answers.sum(pairs => pairs.size)
}

// Takes one plugin's turn with groups, and returns who blocked each.
fn Merged.add_groups(edit self, groups: [List<Suggestion>]) -> List<Text> {
  var batch = Batch(), blockers = List<Text>()
  for group in groups {
    blocker = @blocker_of(group, batch)
    if blocker is none { batch.add(group) }
    blockers.push(blocker else "nobody")
  }

  @add_batch(batch)
  blockers
}

test "a group that collides anywhere loses as a whole, and blocks nothing" {
  var merged = merge_all([[by("a", 8, 9)]])
  groups: List<List<Suggestion>> = [
    [by("b", 0, 2), by("b", 8, 9)],
    [by("b", 4, 4), by("b", 4, 6)],
    [by("b", 1, 3), by("b", 4, 4)],
    [by("b", 1, 4), by("b", 6, 6)],
  ]
  expect merged.add_groups(groups) == ["a", "nobody", "b", "nobody"]
  expect merged.edits == [by("b", 1, 4), by("b", 4, 4), by("b", 4, 6), by("b", 6, 6), by("a", 8, 9)]
  expect merged.set_aside.is_empty()
}

test "a group is blocked by the first edit in the document, whoever's turn came first" {
  (others, own) = each((1, 5), (5, 1))
  var merged = merge_all([[by("a", others, others + 1)]])
  blocked: List<Suggestion> = if each(true, false) {
    [by("b", 0, 9)]
  } else {
    [by("b", 0, 0), by("b", 0, 3), by("b", 4, 9)]
  }

  expect merged.add_groups([[by("b", own, own + 1)], blocked])
    == ["nobody", if others < own { "a" } else { "b" }]
}
