import ./answer { Answer, Group }
import ./coverage { Layout, Region }

const ticket = Ticket(1)

fn proposal(start: Size, end: Size, text: Str) -> Proposal { Proposal { start, end, text } }

fn tracked(text: Str) -> Document {
  var document = Document(text.char_list())
  document.track(ticket)
  document
}

// An answer about "teh cat sat", whose last word is code.
fn outcome_of(
  name: Str,
  priority: Int,
  edits: List<Proposal>,
  language: Str = "*",
  hints: List<Proposal> = [],
  groups: List<Group> = [],
) -> Outcome {
  layout = Layout(11, "prose", [Region { start: 8, end: 11, language: "code" }])
  coverage = layout.coverage([copy language])
  answer = Answer { id: ticket, edits, hints, groups }
  Outcome { name, priority, coverage, status: :answered, answer }
}

fn combined_of(document: Document, outcomes: [Outcome]) -> Combined {
  combine(document, ticket, outcomes.map(each => Frozen.of(each)))
}

test "late edits move, and those whose text has changed are dropped" {
  var document = tracked("teh cat sat")
  document.change(Span { start: 5, end: 6 }, "oa".char_list())
  edits: List<Proposal> = [proposal(0, 3, "the"), proposal(4, 7, "dog"), proposal(8, 11, "sits")]
  combined = combined_of(document, [outcome_of("spell", 0, edits, hints: edits)])
  expect combined.edits == [
    Suggestion { source: "spell", start: 0, end: 3, text: "the" },
    Suggestion { source: "spell", start: 9, end: 12, text: "sits" },
  ]
  expect combined.hints == combined.edits
  expect combined.plugins == [Report { name: "spell", status: :answered, stale: 2, outside: 0 }]
}

test "a plugin can't edit what it doesn't cover" {
  edits: List<Proposal> = [proposal(8, 11, "ok"), proposal(7, 9, "no"), proposal(11, 12, "no")]
  combined = combined_of(tracked("teh cat sat"), [outcome_of("format", 0, edits, "code")])
  expect combined.edits.map(each => each.text) == ["ok"]
  expect combined.plugins[0].outside == 2
}

test "priority settles a collision, and then the name does" (first: Int, second: Int) {
  var outcomes = [
    outcome_of("a", first, [proposal(0, 3, "A")]),
    outcome_of("b", second, [proposal(2, 5, "B")]),
  ]
  if each(true, false) { outcomes.reverse() }
  combined = combined_of(tracked("teh cat sat"), outcomes)
  winner = if first >= second { "a" } else { "b" }
  expect combined.edits.map(each => each.source) == [winner]
  expect combined.set_aside.map(each => each.collides_with) == [winner]
}

test "an edit that's dropped doesn't push another aside" {
  var document = tracked("teh cat sat")
  document.change(Span { start: 9, end: 10 }, [])
  outcomes = [
    outcome_of("format", 9, [proposal(0, 11, "")]),
    outcome_of("spell", 0, [proposal(0, 3, "the")]),
  ]
  expect combined_of(document, outcomes).edits.map(each => each.source) == ["spell"]
}

test "hints may overlap each other and the edits" {
  hints: List<Proposal> = [proposal(4, 7, "catch"), proposal(4, 7, "cattle")]
  outcome = outcome_of("words", 0, [proposal(4, 7, "Cat")], hints: hints)
  combined = combined_of(tracked("teh cat sat"), [outcome])
  expect combined.hints.map(each => each.text) == ["catch", "cattle"]
  expect combined.edits.size == 1 and combined.set_aside.is_empty()
}

test "hints come by rank, and then as they were listed, repeats and all" {
  listed: List<Proposal> = [proposal(8, 11, "z"), proposal(0, 3, "a"), proposal(8, 11, "z")]
  outcomes = [("b", 0), ("c", 1), ("a", 0)].map(((name, priority)) => {
    outcome_of(name, priority, [], hints: listed)
  })

  combined = combined_of(tracked("teh cat sat"), outcomes)
  expect combined.hints.map(each => each.source + each.text)
    == ["cz", "ca", "cz", "az", "aa", "az", "bz", "ba", "bz"]
  expect combined.plugins.map(each => each.name) == ["c", "a", "b"]
}

test "of a plugin's edits of the same text, the one that's listed first wins" {
  at = each(0, 3)
  edits = ["m", "z", "a", "m"].map(text => proposal(at, 3, text))
  combined = combined_of(tracked("teh cat sat"), [outcome_of("spell", 0, edits)])
  expect combined.edits.map(each => each.text) == ["m"]
  expect combined.set_aside.map(each => each.suggestion.text) == ["z", "a", "m"]
}

test "a suggestion that's both outside and stale is counted once" {
  var document = tracked("teh cat sat")
  document.change(Span { start: 0, end: 11 }, [])
  edits: List<Proposal> = [proposal(0, 3, "the"), proposal(8, 11, "sits")]
  expect combined_of(document, [outcome_of("format", 0, edits, "code")]).plugins
    == [Report { name: "format", status: :answered, stale: 1, outside: 1 }]
}

// ## A selection

// The same answer, to a request for just the edits that are within "cat".
fn Outcome.about_cat(self) -> Outcome { Outcome { ..self, selection: Span { start: 4, end: 7 } } }

test "a selection admits the edits that are wholly within it, and every hint" {
  within: List<Proposal> = [proposal(4, 4, "("), proposal(4, 7, "dog"), proposal(7, 7, ")")]
  beyond = [(3, 3), (3, 4), (3, 5), (3, 8), (6, 8), (7, 8), (8, 8)].map(
    ((start, end)) => proposal(start, end, "no")
  )
  outcome = outcome_of("p", 0, beyond + within, hints: beyond)
  combined = combined_of(tracked("teh cat sat"), [outcome.about_cat()])
  expect combined.edits.map(each => each.text) == ["(", "dog", ")"]
  expect combined.set_aside.is_empty() and combined.hints.size == 7
  expect combined.plugins == [Report { name: "p", status: :answered, stale: 0, outside: 7 }]
}

test "an edit beyond the selection is never stale, but one within it may be" {
  var document = tracked("teh cat sat")
  document.change(Span { start: 0, end: 11 }, [])
  edits: List<Proposal> = [proposal(0, 3, "the"), proposal(4, 7, "dog"), proposal(8, 11, "sits")]
  expect combined_of(document, [outcome_of("p", 0, edits, "prose").about_cat()]).plugins
    == [Report { name: "p", status: :answered, stale: 1, outside: 2 }]
}

test "edits within a selection collide as any others do" {
  combined = combined_of(tracked("teh cat sat"), [
    outcome_of("first", 1, [proposal(0, 5, "no"), proposal(5, 7, "ow")]).about_cat(),
    outcome_of("second", 0, [proposal(4, 5, "C"), proposal(6, 7, "r")]).about_cat(),
  ])
  expect combined.edits.map(each => each.text) == ["C", "ow"]
  expect combined.set_aside.map(each => each.suggestion.text) == ["r"]
}

// ## Groups

fn group_of(label: Str, edits: List<Proposal>) -> Group { Group { label, edits } }

fn verdicts_in(combined: Combined) -> List<Text> {
  (combined.groups else []).map(each => each.status.name)
}

test "groups are numbered across plugins in order of rank, whatever becomes of them" {
  low = [group_of("Same", [proposal(4, 7, "dog")]), group_of("Same", [proposal(0, 12, "")])]
  high = [group_of("Far", [proposal(12, 12, "")]), group_of("Near", [proposal(8, 11, "sits")])]
  combined = combined_of(tracked("teh cat sat"), [
    outcome_of("a", 0, [proposal(0, 3, "the")], groups: low),
    outcome_of("b", 1, [], groups: high),
  ])
  expect (combined.groups else []).map(each => "{each.source} {each.label}")
    == ["b Far", "b Near", "a Same", "a Same"]
  expect combined.edits.map(each => each.group) == [none, 2, 1]
  expect combined.plugins.all(each => each.outside == 0)
}

test "an invalid group costs the rest of its answer nothing" {
  groups = [
    group_of("Twice", [proposal(0, 3, "a"), proposal(4, 7, "b"), proposal(0, 3, "a")]),
    group_of("Once", [proposal(4, 7, "dog")]),
  ]
  outcome = outcome_of("p", 0, [proposal(0, 3, "the")], groups: groups)
  combined = combined_of(tracked("teh cat sat"), [outcome])
  expect verdicts_in(combined) == ["invalid", "included"]
  expect combined.edits.map(each => each.text) == ["the", "dog"]
}

test "a group that's set aside has its edits in order, as they'd have been" {
  var document = tracked("teh cat sat")
  document.change(Span { start: 0, end: 0 }, "A ".char_list())
  groups = [group_of("Both", [proposal(8, 11, "b"), proposal(0, 3, "a")])]
  combined = combined_of(document, [
    outcome_of("first", 1, [proposal(9, 9, "!")]),
    outcome_of("second", 0, [], groups: groups),
  ])
  report = (combined.groups else [])[0]
  expect report.status is :set_aside and report.collides_with == "first"
  expect report.edits == [
    Suggestion { source: "second", start: 2, end: 5, text: "a", group: 0 },
    Suggestion { source: "second", start: 10, end: 13, text: "b", group: 0 },
  ]
  expect combined.edits.size == 1 and combined.set_aside.is_empty()
}

test "a watched range collides with nothing" {
  groups = [
    Group { ..group_of("Wary", [proposal(4, 7, "dog")]), watch: [Span { start: 0, end: 11 }] },
  ]
  combined = combined_of(tracked("teh cat sat"), [
    outcome_of("first", 1, [proposal(0, 3, "the")]),
    outcome_of("second", 0, [proposal(8, 11, "sits")], groups: groups),
  ])
  expect combined.edits.map(each => each.text) == ["the", "dog", "sits"]
}

test "a group that reaches beyond the selection is left out whole, and blocks nothing" {
  groups = [
    group_of("Far", [proposal(4, 7, "dog"), proposal(8, 11, "sits")]),
    group_of("Near", [proposal(4, 5, "C")]),
  ]
  combined = combined_of(tracked("teh cat sat"), [
    outcome_of("first", 1, [], groups: groups).about_cat(),
    outcome_of("second", 0, [proposal(6, 7, "r")]).about_cat(),
  ])
  expect verdicts_in(combined) == ["outside", "included"]
  expect combined.edits.map(each => each.text) == ["C", "r"] and combined.set_aside.is_empty()
  expect combined.plugins.all(each => each.outside == 0)
}

test "a reply has no groups if none was sent" {
  expect combined_of(tracked("teh cat sat"), [outcome_of("p", 0, [proposal(0, 3, "the")])]).groups
    is none
}
