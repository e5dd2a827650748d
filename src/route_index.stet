// Finds the route objects in a range, without looking at the millions outside it.

import ./entry { Entry }
import ./prefix { Length, Prefix, length_order }
import ./source { Route }

pub type RouteIndex { routes: List<Route> }
  claim every i in 0..@routes.size {
    every j in 0..i {
      @routes[j].prefix.by_length() <= @routes[i].prefix.by_length()
    }
  }

pub fn RouteIndex.of(routes: [Route]) -> RouteIndex {
  claim every route: Route { result.has(route) == routes.has(route) }

  RouteIndex { routes: routes.sorted_by(route => route.prefix.by_length()) }
}

pub spec fn RouteIndex.has(self, route: Route) -> Bool { @routes.has(route) }

// A run of positions in the index, up to but not including `end`.
data Span { start: Size, end: Size }

spec fn has_position(spans: [Span], at: Int) -> Bool {
  any span in spans { span.start <= at < span.end }
}

// Returns the routes that any of the entries match. One that was given twice is returned twice.
pub fn RouteIndex.matching(self, entries: [Entry]) -> List<Route> {
  claim every route: Route {
    result.has(route) == (@has(route) and any entry in entries { entry.matches(route.prefix) })
  }

  // However many of the entries overlap, the answer never outgrows the index.
  claim result.size <= @routes.size

  var spans = List<Span>()
  for at, entry in entries {
    invariant every span in spans { span.start <= span.end <= @routes.size }
    invariant every i, route in @routes {
      has_position(spans, i) == any earlier in entries[..at] { earlier.matches(route.prefix) }
    }

    spans.extend(@spans_of(entry))
  }

  @routes_in(spans.sorted_by(span => span.start))
}

// Takes each position once, even if several of the spans have it.
fn RouteIndex.routes_in(self, spans: [Span]) -> List<Route> {
  proved require every span in spans { span.start <= span.end <= @routes.size }
  proved require every i in 0..spans.size {
    every j in 0..i { spans[j].start <= spans[i].start }
  }

  claim every route: Route {
    result.has(route) == any i in 0..@routes.size { @routes[i] == route and has_position(spans, i) }
  }

  claim result.size <= @routes.size

  var found = List<Route>(), done = 0
  for at, span in spans {
    // That earlier span starts no later than this one, so it took all of this one up to `done`.
    invariant done == 0 or any earlier in spans[..at] { earlier.end == done }

    if span.end > done {
      found.extend(@routes[max(span.start, done)..span.end])
      done = span.end
    }
  }

  found
}

pub fn RouteIndex.has_match(self, entry: Entry) -> Bool {
  claim result == any route: Route { @has(route) and entry.matches(route.prefix) }

  spans = @spans_of(entry)
  prove if spans.first() is some(span) { entry.matches(@routes[span.start].prefix) }
  not spans.is_empty()
}

// Returns where the entry's matches are, with a span for each length that has any.
fn RouteIndex.spans_of(self, entry: Entry) -> List<Span> {
  claim every span in result { span.start < span.end <= @routes.size }
  claim every i, route in @routes { has_position(result, i) == entry.matches(route.prefix) }

  var spans = List<Span>()
  for length in entry.min_length..entry.max_length + 1 {
    invariant every i, route in @routes {
      has_position(spans, i) == (entry.matches(route.prefix) and route.prefix.length < length)
    }

    span = @inside(entry.prefix, length)
    if span.start < span.end { spans.push(span) }
  }

  spans
}

fn RouteIndex.inside(self, block: Prefix, length: Length) -> Span {
  require length >= block.length
  claim result.end <= @routes.size
  claim every i, route in @routes {
    (result.start <= i < result.end)
      == (block.contains(route.prefix) and route.prefix.length == length)
  }

  first = length_order(block.family, length, block.address)
  last = length_order(block.family, length, block.last_address())
  Span {
    start: @routes.partition_point(route => route.prefix.by_length() < first),
    end: @routes.partition_point(route => route.prefix.by_length() <= last),
  }
}
