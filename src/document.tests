const first = Ticket(1)
const second = Ticket(2)

fn span(start: Size, end: Size) -> Span { Span { start, end } }

fn tracked(text: Str) -> Document {
  var document = Document(text.char_list())
  document.track(first)
  document
}

fn Document.type_over(edit self, start: Size, end: Size, text: Str) {
  @change(span(start, end), text.char_list())
}

test "each request follows the text from its own moment" {
  var document = tracked("teh cat")
  document.type_over(0, 0, "é😀 ")
  document.track(second)
  expect Text.from_chars(document.text) == "é😀 teh cat"
  document.type_over(0, 1, "")
  expect document.follow(first, span(4, 7)) == span(6, 9)
  expect document.follow(second, span(7, 10)) == span(6, 9)
  expect document.follow(second, span(0, 2)) is none
}

test "text that's sent again has changed, even where it's the same" {
  var document = tracked("teh cat sat")
  document.type_over(0, 11, each("teh cat sat", "teh horse sat"))
  expect document.follow(first, each(span(0, 11), span(0, 3), span(4, 7), span(8, 11))) is none
}

test "an edit doesn't land on a twin that took its text's place" {
  var document = tracked("teh teh")
  document.type_over(0, 4, "")
  expect document.follow(first, span(0, 3)) is none
  expect document.follow(first, span(4, 7)) == span(0, 3)
}

test "an insertion doesn't survive a line that's sent again" {
  var document = tracked("a+b")
  document.type_over(0, 3, "a-b")
  at = each(0..4)
  expect document.follow(first, span(at, at)) is none
}

test "where a change could have dropped either of two twins, neither is kept" {
  var document = tracked("aab")
  document.type_over(0, 3, "ab")
  at = each(0..3)
  expect document.follow(first, span(at, at + 1)) is none
}

test "an empty range that's replaced with nothing changes nothing" {
  var document = tracked("teh")
  at = each(0..4)
  document.type_over(at, at, "")
  expect document.follow(first, span(0, 3)) == span(0, 3)
  expect document.follow(first, span(at, at)) == span(at, at)
}

test "text that's deleted and typed again has changed" {
  var document = tracked("teh cat")
  document.type_over(0, 3, "")
  document.type_over(0, 0, "teh")
  expect document.follow(first, span(0, 3)) is none
}

test "a change has to fit" {
  var document = Document(List.filled(max_size, Char('a')))
  expect document.type_over(0, 0, "b") fails :too_large
  expect document.type_over(max_size, max_size + 1, "") fails :out_of_range
  document.type_over(0, 1, "b")
  expect Document(List.filled(max_size + 1, Char('a'))) fails :too_large
}
