fn span(start: Size, end: Size) -> Span { Span { start, end } }

fn region(start: Size, end: Size, language: Str) -> Region { Region { start, end, language } }

fn page() -> Layout {
  Layout(20, "html", [region(10, 15, "css"), region(5, 10, "js")])
}

test "what's left between regions is in the document's language" {
  expect page().regions
    == [region(0, 5, "html"), region(5, 10, "js"), region(10, 15, "css"), region(15, 20, "html")]
}

test "regions can't overlap or run past the end" {
  expect Layout(20, "html", [region(0, 6, "js"), region(5, 9, "css")]) fails BadRegions {}
  expect Layout(20, "html", [region(0, 6, "js"), region(3, 3, "css")]) fails BadRegions {}
  expect Layout(20, "html", [region(0, 21, "js")]) fails BadRegions {}
}

test "a range has to reach into a region, but a cursor need only touch it" {
  js = page().coverage(["js"])
  expect js.meets(span(0, 6)) and js.meets(span(5, 5)) and js.meets(span(10, 10))
  expect not js.meets(span(0, 5)) and not js.meets(span(10, 20)) and not js.meets(span(4, 4))
}

test "an empty document or an empty region is still covered" {
  expect Layout(0, "html", []).coverage(["html"]).meets(span(0, 0))
  js = Layout(9, "html", [region(4, 4, "js")]).coverage(["js"])
  expect js.meets(span(4, 4)) and js.meets(span(0, 9)) and js.holds(span(4, 4))
}

test "a star covers the whole document and no more" {
  expect page().coverage(["*"]).holds(span(0, 20))
  expect not page().coverage(["*"]).holds(span(0, 21))
  expect not page().coverage([]).meets(span(0, 20))
}

type Language = html | js | css

// The test tries every span, so its time grows with the cube of the size.
type ShortDocument = List<Language> where it.size <= 100

test "agrees with a language for each character" (
  characters: ShortDocument,
  known: List<Language>,
) {
  if characters.is_empty() { return }
  var embedded = List<Region>()
  for at, language in reverse characters {
    if language is not :html { embedded.push(region(at, at + 1, language.name)) }
  }

  coverage = Layout(characters.size, "html", embedded).coverage(known.map(each => copy each.name))
  for start in 0..=characters.size {
    beside = characters[max(start - 1, 0)..min(start + 1, characters.size)]
    expect coverage.holds(span(start, start)) == beside.any(each => known.has(each))
    for end in start + 1..=characters.size {
      expect coverage.holds(span(start, end)) == characters[start..end].all(each => known.has(each))
      expect coverage.meets(span(start, end)) == characters[start..end].any(each => known.has(each))
    }
  }
}
