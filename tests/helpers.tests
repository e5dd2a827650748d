// Helpers for any test, here or in src/. They use only what an importer can.

import prefixfilter { Expansion, Filter, Mirror, Prefix, Registry }

with prefixfilter

pub fn cidr(text: Str) -> Prefix { Prefix.parse(text) else panic("not a prefix") }

// Returns the filter for these prefixes, which are written as words.
pub fn filter_of(prefixes: Str) -> Filter { Filter.of(prefixes.words().map(cidr)) }

// Returns a filter's entries as words, with the IPv4 ones first.
pub fn listed(filter: Filter) -> Text {
  (filter.ipv4 + filter.ipv6).map(entry => "{entry}").join(" ")
}

pub fn lets_in_just(expansion: Expansion, prefixes: Str) -> Bool {
  expansion.filter == filter_of(prefixes)
}

pub fn problems(expansion: Expansion) -> List<Text> {
  expansion.problems.map(problem => "{problem}")
}

pub fn skipped(registry: Registry) -> List<Text> { registry.skipped.map(place => "{place}") }

// Returns the message that the work fails with, or none if it succeeds.
pub fn failure_of<T, E: Shown>(work: fn() -> T fails E) -> Text? {
  _ = work() catch e { return "{e}" }
  none
}

// Puts a.db in the source's folder. In `dump`, ` / ` stands for a line break.
pub fn put_dump(source: Str, dump: Str) {
  Mirror.put(source, "a.db", dump.replace(" / / ", "\n\n").replace(" / ", "\n") + "\n")
}

// Loads RIPE, which has this dump and a route from AS1, and RADB, where a stranger has an AS-A.
pub fn load_with_stranger(dump: Str, sources: [Str] = ["RIPE", "RADB"]) -> Registry {
  put_dump("RIPE", dump)
  Mirror.put("RIPE", "routes.db", "route: 192.0.2.0/24\norigin: AS1")
  Mirror.put(
    "RADB",
    "radb.db",
    """
      as-set: AS-A
      members: AS666

      as-set: AS-TOP
      members: AS-A, AS2

      route: 203.0.113.0/24
      origin: AS666

      route: 198.51.100.0/24
      origin: AS2
      """,
  )
  prefixfilter.load(sources)
}
