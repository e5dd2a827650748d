// Finds the registered prefixes in a range, without looking at the millions outside it.

import u128 { U128 }
import ./entry { Entry }
import ./prefix { Length, Prefix }

pub type RouteIndex { prefixes: List<Prefix> }
  claim every i in 0..@prefixes.size {
    every j in 0..i { sort_key(@prefixes[j]) <= sort_key(@prefixes[i]) }
  }

// In this order, the prefixes of one length inside any block are next to each other.
fn sort_key(prefix: Prefix) -> (Int, Int, U128) {
  (Int(prefix.family), prefix.length, prefix.address)
}

pub fn RouteIndex.of(prefixes: [Prefix]) -> RouteIndex {
  claim every route: Prefix { result.has(route) == prefixes.has(route) }

  RouteIndex { prefixes: prefixes.sorted_by(sort_key) }
}

pub spec fn RouteIndex.has(self, route: Prefix) -> Bool { @prefixes.has(route) }

// A run of positions in the index, up to but not including `end`.
data Span { start: Size, end: Size }

spec fn has_position(spans: [Span], at: Int) -> Bool {
  any span in spans { span.start <= at < span.end }
}

// Returns the prefixes that any of the entries match. One that was given twice is returned twice.
pub fn RouteIndex.matching(self, entries: [Entry]) -> List<Prefix> {
  claim every route: Prefix {
    result.has(route) == (@has(route) and any entry in entries { entry.matches(route) })
  }

  // However many of the entries overlap, the answer never outgrows the index.
  claim result.size <= @prefixes.size

  var spans = List<Span>()
  for at, entry in entries {
    invariant every span in spans { span.start <= span.end <= @prefixes.size }
    invariant every i, route in @prefixes {
      has_position(spans, i) == any earlier in entries[..at] { earlier.matches(route) }
    }

    spans.extend(@spans_of(entry))
  }

  @prefixes_in(spans.sorted_by(span => span.start))
}

// Takes each position once, even if several of the spans have it.
fn RouteIndex.prefixes_in(self, spans: [Span]) -> List<Prefix> {
  proved require every span in spans { span.start <= span.end <= @prefixes.size }
  proved require every i in 0..spans.size {
    every j in 0..i { spans[j].start <= spans[i].start }
  }

  claim every route: Prefix {
    result.has(route)
      == any i in 0..@prefixes.size { @prefixes[i] == route and has_position(spans, i) }
  }

  claim result.size <= @prefixes.size

  var found = List<Prefix>(), done = 0
  for at, span in spans {
    // That earlier span starts no later than this one, so it took all of this one up to `done`.
    invariant done == 0 or any earlier in spans[..at] { earlier.end == done }

    if span.end > done {
      found.extend(@prefixes[max(span.start, done)..span.end])
      done = span.end
    }
  }

  found
}

pub fn RouteIndex.has_match(self, entry: Entry) -> Bool {
  claim result == any route: Prefix { @has(route) and entry.matches(route) }

  spans = @spans_of(entry)
  prove if spans.first() is some(span) { entry.matches(@prefixes[span.start]) }
  not spans.is_empty()
}

// Returns where the entry's matches are, with a span for each length that has any.
fn RouteIndex.spans_of(self, entry: Entry) -> List<Span> {
  claim every span in result { span.start < span.end <= @prefixes.size }
  claim every i, route in @prefixes { has_position(result, i) == entry.matches(route) }

  var spans = List<Span>()
  for length in entry.min_length..entry.max_length + 1 {
    invariant every i, route in @prefixes {
      has_position(spans, i) == (entry.matches(route) and route.length < length)
    }

    span = @inside(entry.prefix, length)
    if span.start < span.end { spans.push(span) }
  }

  spans
}

fn RouteIndex.inside(self, block: Prefix, length: Length) -> Span {
  require length >= block.length
  claim result.end <= @prefixes.size
  claim every i, route in @prefixes {
    (result.start <= i < result.end) == (block.contains(route) and route.length == length)
  }

  first = (Int(block.family), Int(length), block.address)
  last = (Int(block.family), Int(length), block.last_address())
  Span {
    start: @prefixes.partition_point(prefix => sort_key(prefix) < first),
    end: @prefixes.partition_point(prefix => sort_key(prefix) <= last),
  }
}
