import ./answer { Answer }
import ./coverage { Layout, Region }

const ticket = Ticket(1)

type Range = (Size, Size)

// Moves a group in "ab cd", whose last word is css, after the user has made `changes`.
fn moved(
  edits: [Range],
  watch: [Range] = [],
  changes: [(Size, Size, Str)] = [],
  language: Str = "*",
  selection: Span? = none,
) -> List<Range> {
  var document = Document("ab cd".char_list())
  document.track(ticket)
  for (start, end, text) in changes { document.change(Span { start, end }, text.char_list()) }
  layout = Layout(5, "prose", [Region { start: 3, end: 5, language: "css" }])
  coverage = layout.coverage([copy language])
  group = Group {
    label: "Fix",
    edits: edits.map(((start, end)) => Proposal { start, end, text: "x" }),
    watch: watch.map(((start, end)) => Span { start, end }),
  }

  answer = Answer { id: ticket, groups: [group] }
  outcome =
    Frozen.of(Outcome { name: "p", priority: 0, coverage, selection, status: :answered, answer })
  move_whole(group, 0, outcome, document, ticket).map(each => (each.start, each.end))
}

test "a group's edits move past typing, and are put in order" {
  expect moved([(3, 5), (3, 3), (0, 2), (5, 5)], changes: [(0, 0, "😀")])
    == [(1, 3), (4, 4), (4, 6), (6, 6)]
}

test "one edit that strays puts a group outside, but a watched range may stray" {
  expect moved([(3, 4), each((0, 1), (2, 4), (5, 6))], language: "css") fails :outside
  expect moved([(3, 4)], watch: [(0, 2), (0, 5), (3, 4), (3, 4)], language: "css") == [(3, 4)]
}

test "a watched range has to fit the text that was sent, and not today's" {
  past_the_end: Range = each((0, 6), (6, 6), (0, 1 << 56))
  expect moved([(3, 4)], watch: [past_the_end], changes: [(5, 5, "ef")]) fails :outside
  expect moved([(3, 4)], watch: [(4, 5), (5, 5)], changes: [(0, 3, "")]) == [(0, 1)]
}

test "a group whose own edits collide is invalid" {
  (first, second) = each(((4, 4), (4, 4)), ((3, 5), (3, 5)), ((3, 5), (4, 4)), ((1, 4), (3, 5)))
  expect moved([first, (0, 1), second]) fails :invalid
}

test "a group is stale if the text of an edit or of a watched range has changed" {
  (start, end) = each((3, 5), (4, 4))
  typed = each((4, 4, "!"), (3, 4, ""), (4, 5, "D"))
  expect moved([(0, 1), (start, end)], changes: [typed]) fails :stale
  expect moved([(0, 1)], watch: [(1, 2), (start, end)], changes: [typed]) fails :stale
}

test "only an empty watched range notices typing at the edge of a word" {
  expect moved([(0, 2)], watch: [(0, 2)], changes: [(2, 2, "c")]) == [(0, 2)]
  expect moved([(0, 2)], watch: [(2, 2)], changes: [(2, 2, "c")]) fails :stale
  expect moved([(0, 2)], watch: [(2, 2)], changes: [(2, 2, "c"), (2, 3, "")]) == [(0, 2)]
}

test "outside comes before invalid, and invalid before stale" {
  expect moved([(0, 2), (1, 3)], watch: [(0, 6)], changes: [(0, 5, "")]) fails :outside
  expect moved([(0, 2), (1, 3)], changes: [(0, 5, "")], language: "css") fails :outside
  expect moved([(0, 2), (1, 3)], watch: [(0, 5)], changes: [(0, 5, "")]) fails :invalid
}

test "one edit beyond the selection puts a group outside, but a watched range may lie there" {
  selection = Span { start: 1, end: 4 }
  expect moved([(2, 3), each((0, 0), (0, 2), (3, 5), (5, 5))], selection: selection) fails :outside
  expect moved([(1, 1), (1, 4), (4, 4)], watch: [(0, 5)], selection: selection)
    == [(1, 1), (1, 4), (4, 4)]
}

test "a group is held to the selection in the text that was sent, before anything else" {
  selection = Span { start: 3, end: 5 }
  expect moved([(3, 5)], changes: [(0, 3, "")], selection: selection) == [(0, 2)]
  expect moved([(0, 2)], changes: [(0, 0, "xyz")], selection: selection) fails :outside
  expect moved([(0, 2), (1, 3)], changes: [(0, 5, "")], selection: selection) fails :outside
}
