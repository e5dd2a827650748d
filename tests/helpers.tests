// Helpers for any test, here or in src/. They use only what an importer can.

import prefixfilter { Expansion, Filter, Prefix, Registry }

pub fn cidr(text: Str) -> Prefix { Prefix.parse(text) else panic("not a prefix") }

// Returns the filter for these prefixes, which are written as words.
pub fn filter_of(prefixes: Str) -> Filter { Filter.of(prefixes.words().map(cidr)) }

// Returns a filter's entries as words, with the IPv4 ones first.
pub fn listed(filter: Filter) -> Text {
  (filter.ipv4 + filter.ipv6).map(entry => "{entry}").join(" ")
}

pub fn lets_in_just(expansion: Expansion, prefixes: Str) -> Bool {
  expansion.filter == filter_of(prefixes)
}

pub fn problems(expansion: Expansion) -> List<Text> {
  expansion.problems.map(problem => "{problem}")
}

pub fn skipped(registry: Registry) -> List<Text> { registry.skipped.map(place => "{place}") }

// Returns the message that the work fails with, or none if it succeeds.
pub fn failure_of<T, E: Shown>(work: fn() -> T fails E) -> Text? {
  _ = work() catch e { return "{e}" }
  none
}
