// Loads RIPE, which has one doubtful dump, and RADB, where a stranger has registered AS-A.

import prefixfilter { Mirror, Registry }
import ./helpers { failure_of, listed, problems, skipped }

with prefixfilter

const run_together = "as-set: AS-A / members: AS1 / as-set: AS-B / members: AS2"

// In RIPE's a.db, ` / ` stands for a line break.
fn load_with(dump: Str, sources: [Str] = ["RIPE", "RADB"]) -> Registry {
  Mirror.put("RIPE", "a.db", dump.replace(" / ", "\n") + "\n")
  Mirror.put("RIPE", "routes.db", "route: 192.0.2.0/24\norigin: AS1")
  Mirror.put(
    "RADB",
    "radb.db",
    """
      as-set: AS-A
      members: AS666

      as-set: AS-TOP
      members: AS-A, AS2

      route: 203.0.113.0/24
      origin: AS666

      route: 198.51.100.0/24
      origin: AS2
      """,
  )
  prefixfilter.load(sources)
}

test "a damaged top set fails with its place, whether or not a later source has it" {
  registry = load_with(run_together)
  expect skipped(registry) == ["RIPE/a.db:1"]
  expect failure_of(() => registry.expand("AS-A")) == "AS-A is damaged at RIPE/a.db:1"
  expect failure_of(() => registry.expand("as-b")) == "AS-B is damaged at RIPE/a.db:1"
  expect registry.expand(each("AS-A", "as-b")) fails prefixfilter.DamagedSet { .. }
  expect registry.expand("AS-C") fails prefixfilter.UnknownSet { name: "AS-C" }
}

test "a damaged member adds nothing, and is reported with its place" {
  dump = each(
    run_together,
    "person: X / as-set: as-a / members: AS1",
    "as-set: AS-A junk / members: AS1",
    "route-set: AS-A / members: AS1",
  )

  expansion = load_with(dump).expand("AS-TOP")
  expect listed(expansion.filter) == "198.51.100.0/24"
  expect expansion.sets == ["AS-TOP"]
  expect problems(expansion) == ["AS-TOP lists AS-A, which is damaged at RIPE/a.db:1"]
}

test "damage in a less trusted source doesn't count" {
  expansion = load_with(run_together, ["RADB", "RIPE"]).expand("AS-TOP")
  expect listed(expansion.filter) == "198.51.100.0/24 203.0.113.0/24"
  expect expansion.problems.is_empty()
}

test "a set isn't damaged if its source also has it well-formed" {
  registry = load_with("{run_together} /  / as-set: AS-A / members: AS1")
  expansion = registry.expand("AS-A")
  expect listed(expansion.filter) == "192.0.2.0/24" and expansion.problems.is_empty()
  expect failure_of(() => registry.expand("AS-B")) == "AS-B is damaged at RIPE/a.db:1"
}

test "the first part of a set that a blank line tore in two counts" {
  registry = load_with("as-set: AS-A / members: AS1 /    / members: AS2")
  expansion = registry.expand("AS-A")
  expect listed(expansion.filter) == "192.0.2.0/24" and expansion.problems.is_empty()
  expect skipped(registry) == ["RIPE/a.db:4"]
}

test "a damaged member is reported once for each set that lists it, at its first skipped object" {
  Mirror.put("RIPE", "b.db", "as-set: AS-A junk\n\nroute-set: RS-TOP\nmembers: AS-A, as-a, AS-TOP")
  expect problems(load_with("person: X /  / {run_together}").expand("RS-TOP")) == [
    "RS-TOP lists AS-A, which is damaged at RIPE/a.db:3",
    "AS-TOP lists AS-A, which is damaged at RIPE/a.db:3",
  ]
}

test "a damaged set's name doesn't change what a member of another kind means" {
  registry = load_with("as-set: AS1 RS-A /  / as-set: AS-A / members: AS1, RS-A")
  expansion = registry.expand("AS-A")
  expect listed(expansion.filter) == "192.0.2.0/24"
  expect problems(expansion) == ["AS-A lists RS-A, which can't be expanded"]
}

test "a failed download fails the load, which names the dump" {
  dump = each("404: Not Found", "Error: not found", "")
  expect load_with(dump) fails prefixfilter.LoadError.empty("RIPE/a.db")
}

expect "{prefixfilter.LoadError.empty("RIPE/a.db")}" == "RIPE/a.db has no registry data"

test "a comment, EOF or an object of some class is enough for a dump to load" {
  dump = each("# nothing here", "EOF", "person: X", "route: junk")
  registry = load_with(dump)
  expect skipped(registry) == if dump == "route: junk" { ["RIPE/a.db:1"] } else { [] }
  expect listed(registry.expand("AS-A").filter) == "203.0.113.0/24"
}

test "a CR can't indent a continuation line" {
  Mirror.put("RIPE", "b.db", "as-set: AS-B\nmembers: AS9,\n\rAS1\n")
  place = prefixfilter.Place { source: "RIPE", file: "b.db", line_number: 3 }
  expect prefixfilter.load(["RIPE"]) fails prefixfilter.LoadError.not_rpsl(place)
}

test "damage that touches a set's name shows only as a skipped object" {
  registry = load_with("as-set: AS-A\u{a0} / members: AS1")
  expansion = registry.expand("AS-A")
  expect listed(expansion.filter) == "203.0.113.0/24" and expansion.problems.is_empty()
  expect skipped(registry) == ["RIPE/a.db:1"]
  expect registry.expand("RIPE::AS-A") fails prefixfilter.UnavailableSet { reason: :absent, .. }
}

test "a set that lists nothing gives an empty filter, and no problem" {
  expansion = load_with(each("as-set: AS-A", "as-set: AS-A / membres: AS1")).expand("AS-A")
  expect listed(expansion.filter).is_empty() and expansion.problems.is_empty()
}

test "an old copy of a dump counts, and its set wins if its name sorts first" {
  Mirror.put("RIPE", "a-2026.db", "as-set: AS-A\nmembers: AS2")
  registry = load_with("as-set: AS-A / members: AS1")
  expect listed(registry.expand("AS-A").filter) == "198.51.100.0/24"
  expect skipped(registry) == ["RIPE/a.db:1"]
}
