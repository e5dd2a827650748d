// Finds the registered prefixes in a range, without looking at the millions outside it.

import u128 { U128 }
import ./entry { Entry }
import ./prefix { Length, Prefix }

pub type RouteIndex { prefixes: List<Prefix> }
  claim every i in 0..@prefixes.size {
    every j in 0..i { sort_key(@prefixes[j]) <= sort_key(@prefixes[i]) }
  }

// In this order, the prefixes of one length inside any block are next to each other.
fn sort_key(prefix: Prefix) -> (Int, Int, U128) {
  (Int(prefix.family), prefix.length, prefix.address)
}

pub fn RouteIndex.of(prefixes: [Prefix]) -> RouteIndex {
  claim every route: Prefix { result.has(route) == prefixes.has(route) }

  RouteIndex { prefixes: prefixes.sorted_by(sort_key) }
}

pub spec fn RouteIndex.has(self, route: Prefix) -> Bool { @prefixes.has(route) }

// Returns the prefixes that `entry` matches. One that was given twice is returned twice.
pub fn RouteIndex.matching(self, entry: Entry) -> List<Prefix> {
  claim every route: Prefix { result.has(route) == (@has(route) and entry.matches(route)) }

  var found = List<Prefix>()
  for length in entry.min_length..entry.max_length + 1 {
    invariant every route: Prefix {
      found.has(route) == (@has(route) and entry.matches(route) and route.length < length)
    }

    found.extend(@inside(entry.prefix, length))
  }

  found
}

pub fn RouteIndex.has_match(self, entry: Entry) -> Bool {
  claim result == any route: Prefix { @has(route) and entry.matches(route) }

  for length in entry.min_length..entry.max_length + 1 {
    if @inside(entry.prefix, length).first() is some(route) { return true }
  }

  false
}

fn RouteIndex.inside(self, block: Prefix, length: Length) -> [Prefix] {
  require length >= block.length
  claim every route: Prefix {
    result.has(route) == (@has(route) and block.contains(route) and route.length == length)
  }

  first = (Int(block.family), Int(length), block.address)
  last = (Int(block.family), Int(length), block.last_address())
  start = @prefixes.partition_point(prefix => sort_key(prefix) < first)
  end = @prefixes.partition_point(prefix => sort_key(prefix) <= last)

  @prefixes[start..end]
}
