// Which parts of a document a plugin covers.
import ./name { Name }
import ./span { Span }

// A stretch of a document that's in one language.
pub data Region { start: Size, end: Size, language: Name } where start <= end

// The regions overlap, or run past the end of the document.
pub data BadRegions {}

// A whole document, divided into regions.
pub type Layout { pub readonly regions: List<Region> }
  claim not @regions.is_empty() and are_in_order(@regions)

spec fn are_in_order(regions: [Region]) -> Bool {
  every i in 0..regions.size {
    every j in i + 1..regions.size { regions[i].end <= regions[j].start }
  }
}

// Whether no two overlap, in whatever order they're listed.
spec fn are_apart(regions: [Region]) -> Bool {
  every i in 0..regions.size {
    every j in i + 1..regions.size {
      regions[i].end <= regions[j].start or regions[j].end <= regions[i].start
    }
  }
}

pub spec fn fit_in(regions: [Region], size: Int) -> Bool {
  are_apart(regions) and every region in regions { region.end <= size }
}

// Whether this has the regions that the editor named, and the rest is in the document's language.
pub spec fn Layout.divides(self, size: Int, own: Str, embedded: [Region]) -> Bool {
  (every region in embedded { @regions.has(region) })
    and (every region in @regions { region.end <= size })
    and (every region in @regions { embedded.has(region) or region.language == own })
    and every at in 0..size {
      any region in @regions { region.start <= at < region.end }
    }
}

// Whatever `embedded` leaves out is in the document's own `language`.
pub fn Layout.new(size: Size, language: Name, embedded: [Region]) -> Layout fails BadRegions {
  claim succeeds == fit_in(embedded, size)
  claim if succeeds { result.divides(size, language, embedded) }

  // It makes up no empty region, which would let a plugin insert there, unless it has to have one.
  claim if succeeds and (size > 0 or not embedded.is_empty()) {
    every region in result.regions { region.start < region.end or embedded.has(region) }
  }

  var regions = List<Region>(), done = 0
  sorted = embedded.sorted_by(each => (each.start, each.end))
  for at, region in sorted {
    invariant 0 <= done <= size and are_in_order(regions) and are_in_order(sorted[..at])
    invariant done == if at == 0 { 0 } else { sorted[at - 1].end }
    invariant (at == 0) == regions.is_empty()
    invariant every each in sorted[..at] { regions.has(each) }
    invariant every each in regions {
      each.end <= done
        and (embedded.has(each) or (each.language == language and each.start < each.end))
    }

    invariant every place in 0..done {
      any each in regions { each.start <= place < each.end }
    }

    if region.start < done or region.end > size { fail BadRegions {} }
    if done < region.start {
      regions.push(Region { start: done, end: region.start, language })
    }

    regions.push(region)
    done = region.end
  }

  if done < size or regions.is_empty() { regions.push(Region { start: done, end: size, language }) }
  Layout { regions }
}

pub spec fn knows(languages: [Text], language: Str) -> Bool {
  any known in languages { known == "*" or known == language }
}

// The regions that are in one of `languages`, where "*" is all of them.
pub fn Layout.regions_in(self, languages: [Text]) -> List<Region> {
  claim result == @regions.filter(region => knows(languages, region.language))

  wanted = Set.of(languages)
  @regions.filter(region => wanted.has("*") or wanted.has(region.language))
}

// One plugin's regions, in order, with those that touch joined together.
pub type Coverage { spans: List<Span> }
  claim have_gaps(@spans)

spec fn have_gaps(spans: [Span]) -> Bool {
  every i in 0..spans.size {
    every j in i + 1..spans.size { spans[i].end < spans[j].start }
  }
}

// Whether the character at `at` is in one of the plugin's regions.
pub spec fn Coverage.has_character(self, at: Int) -> Bool {
  any own in @spans { own.start <= at < own.end }
}

// Whether the gap before `at` is in one of the plugin's regions, or on its border.
pub spec fn Coverage.has_gap(self, at: Int) -> Bool {
  any own in @spans { own.start <= at <= own.end }
}

// Whether this is just the regions of `layout` that are in one of `languages`.
pub spec fn Coverage.is_of(self, layout: Layout, languages: [Text]) -> Bool {
  (every at: Int {
    @has_character(at) == any region in layout.regions {
      knows(languages, region.language) and region.start <= at < region.end
    }
  })
    and every at: Int {
      @has_gap(at) == any region in layout.regions {
        knows(languages, region.language) and region.start <= at <= region.end
      }
    }
}

pub fn Layout.coverage(self, languages: [Text]) -> Coverage {
  claim result.is_of(self, languages)

  var spans = List<Span>()
  regions = @regions_in(languages)
  for done, region in regions {
    invariant done == 0 or spans[spans.size - 1].end == regions[done - 1].end
    invariant every at: Int {
      (any own in spans { own.start <= at < own.end })
        == any each in regions[..done] { each.start <= at < each.end }
    }

    invariant every at: Int {
      (any own in spans { own.start <= at <= own.end })
        == any each in regions[..done] { each.start <= at <= each.end }
    }

    if spans.last() is some(last) and last.end == region.start {
      spans[spans.size - 1].end = region.end
    } else {
      spans.push(Span { start: region.start, end: region.end })
    }
  }

  Coverage { spans }
}

// Whether a request about `span` concerns this plugin. A cursor on a border concerns both sides.
pub fn Coverage.meets(self, span: Span) -> Bool {
  claim if span.start == span.end {
    result == @has_gap(span.start)
  } else {
    result
      == ((any at in span.start..span.end { @has_character(at) })
        or any at in span.start + 1..span.end { @has_gap(at) })
  }

  if span.is_empty() { return @holds(span) }
  prove every own in @spans {
    if own.start < span.end and span.start < own.end {
      @has_character(max(own.start, span.start)) or (span.start < own.start and @has_gap(own.start))
    }
  }

  @spans.any(own => own.start < span.end and span.start < own.end)
}

// Whether all of `span` is this plugin's to change.
pub fn Coverage.holds(self, span: Span) -> Bool {
  claim if span.start == span.end {
    result == @has_gap(span.start)
  } else {
    result == every at in span.start..span.end { @has_character(at) }
  }

  @spans.get(@spans.partition_point(each => each.end < span.end)) is some(own)
    and own.start <= span.start
}

// In the editor's own terms: a plugin never gets to change a character that isn't in the document,
// or that's in a language which it doesn't know.
pub proof fn changes_only_what_it_knows(
  size: Size,
  own: Name,
  embedded: [Region],
  languages: [Text],
  span: Span,
  at: Int,
) {
  require span.start <= at < span.end

  claim if Layout.new(size, own, embedded) returns layout
      and layout.coverage(languages).holds(span) {
    at < size
      and (every region in embedded {
        if region.start <= at < region.end { knows(languages, region.language) }
      })
      and (knows(languages, own) or any region in embedded { region.start <= at < region.end })
  }
}
