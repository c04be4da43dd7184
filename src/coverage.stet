// Which parts of a document a plugin covers.
import ./span { Span }

// A stretch of a document that's in one language.
pub data Region { start: Size, end: Size, language: Text } where start <= end

// The regions overlap, or run past the end of the document.
pub data BadRegions {}

// A whole document, divided into regions.
pub type Layout { pub readonly regions: List<Region> }

// Whatever `embedded` leaves out is in the document's own `language`.
pub fn Layout.new(size: Size, language: Str, embedded: [Region]) -> Layout fails BadRegions {
  var regions = List<Region>(), done = 0
  for region in embedded.sorted_by(each => (each.start, each.end)) {
    if region.start < done or region.end > size { fail BadRegions {} }
    if done < region.start {
      regions.push(Region { start: done, end: region.start, language })
    }

    regions.push(region)
    done = region.end
  }

  if done < size or regions.is_empty() { regions.push(Region { start: done, end: size, language }) }
  Layout { regions }
}

// The regions that are in one of `languages`, where "*" is all of them.
pub fn Layout.regions_in(self, languages: [Text]) -> List<Region> {
  wanted = Set.of(languages)
  @regions.filter(region => wanted.has("*") or wanted.has(region.language))
}

// One plugin's regions, in order, with those that touch joined together.
pub type Coverage { spans: List<Span> }

pub fn Layout.coverage(self, languages: [Text]) -> Coverage {
  var spans = List<Span>()
  for region in @regions_in(languages) {
    if spans.last() is some(last) and last.end == region.start {
      spans[spans.size - 1].end = region.end
    } else {
      spans.push(Span { start: region.start, end: region.end })
    }
  }

  Coverage { spans }
}

// Whether a request about `span` concerns this plugin. A cursor on a border concerns both sides.
pub fn Coverage.meets(self, span: Span) -> Bool {
  if span.is_empty() { return @holds(span) }
  @spans.any(own => own.start < span.end and span.start < own.end)
}

// Whether all of `span` is this plugin's to change.
pub fn Coverage.holds(self, span: Span) -> Bool {
  @spans.get(@spans.partition_point(each => each.end < span.end)) is some(own)
    and own.start <= span.start
}
