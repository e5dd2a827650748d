// Which set counts, when several sources or dumps have one of the same name.

import prefixfilter { DamagedSet, Mirror, Place, Policy, UnavailableSet }
import ./helpers { lets_in_just, listed, load_with_stranger, put_dump, skipped }

with prefixfilter

test "the caller's order says which source's set counts" {
  Mirror.add_set("RIPE", "AS-A", [])
  Mirror.add_set("RADB", "AS-A", ["AS-B"])
  Mirror.add_set("RADB", "AS-B", [])
  expect prefixfilter.load(["RIPE", "RADB"]).expand("AS-A").sets == ["AS-A"]
  expect prefixfilter.load(["RADB", "RIPE"]).expand("AS-A").sets == ["AS-A", "AS-B"]
}

test "folders that differ only in case are one source, but each keeps its place in the order" {
  put_dump("RIPE", "as-set: AS-X junk")
  for (source, origin, block) in [
    ("RADB", "AS2", "198.51.100.0/24"),
    ("ripe", "AS1", "192.0.2.0/24"),
  ] {
    sets = "as-set: AS-X / members: {origin} / / as-set: AS-Y / members: {origin}"
    put_dump(source, "{sets} / / route: {block} / origin: {origin}")
  }

  registry = prefixfilter.load(["RIPE", "RADB", "ripe"])
  place = Place { source: "RIPE", file: "a.db", line_number: 1 }
  for name in ["AS-X", "RIPE::AS-X"] {
    expect registry.expand(name) fails DamagedSet { name, place }
  }

  expect registry.expand("RADB::AS-X") fails UnavailableSet { reason: :outranked("RIPE"), .. }
  for name in ["AS-Y", "RADB::AS-Y"] {
    expect lets_in_just(registry.expand(name), "198.51.100.0/24")
  }

  expect registry.expand("RIPE::AS-Y") fails UnavailableSet { reason: :outranked("RADB"), .. }
}

test "a source that's loaded twice lists its skipped objects twice, but its routes count once" {
  routes = "route: 10.1.0.0/8 / origin: AS1 / / route: 192.0.2.0/24 / origin: AS1"
  put_dump("RIPE", "as-set: AS-A / members: AS1 / / {routes}")
  registry = prefixfilter.load(["RIPE", "RIPE"])
  expect skipped(registry) == ["RIPE/a.db:4", "RIPE/a.db:4"]
  expansion = registry.expand(each("AS-A", "RIPE::AS-A"), Policy.new([], ipv4_cap: 1))
  expect lets_in_just(expansion, "192.0.2.0/24") and expansion.problems.is_empty()
}

test "dumps are read in order of name, however they're listed" {
  Mirror.put("RIPE", "b.db", "as-set: AS-A\n")
  Mirror.put("RIPE", "a.db", "as-set: AS-A\n")
  expect skipped(prefixfilter.load(["RIPE"])) == ["RIPE/b.db:1"]
}

test "an old copy of a dump counts, and its set wins if its name sorts first" {
  Mirror.put("RIPE", "a-2026.db", "as-set: AS-A\nmembers: AS2")
  registry = load_with_stranger("as-set: AS-A / members: AS1")
  expect listed(registry.expand("AS-A").filter) == "198.51.100.0/24"
  expect skipped(registry) == ["RIPE/a.db:1"]
}
