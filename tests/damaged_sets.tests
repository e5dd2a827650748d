// A set is damaged if its source has it only in a skipped object. A stranger's mustn't replace it.

import prefixfilter { Mirror }
import ./helpers { failure_of, listed, load_with_stranger, problems, skipped }

with prefixfilter

const run_together = "as-set: AS-A / members: AS1 / as-set: AS-B / members: AS2"

test "a damaged top set fails with its place, whether or not a later source has it" {
  registry = load_with_stranger(run_together)
  expect skipped(registry) == ["RIPE/a.db:1"]
  expect failure_of(() => registry.expand("AS-A")) == "AS-A is damaged at RIPE/a.db:1"
  expect failure_of(() => registry.expand("as-b")) == "AS-B is damaged at RIPE/a.db:1"
  expect registry.expand(each("AS-A", "as-b")) fails prefixfilter.DamagedSet { .. }
  expect registry.expand("AS-C") fails prefixfilter.UnknownSet { name: "AS-C" }
}

test "a damaged member adds nothing, and is reported with its place" {
  dump = each(
    run_together,
    "person: X / as-set: as-a / members: AS1",
    "as-set: AS-A junk / members: AS1",
    "route-set: AS-A / members: AS1",
  )

  expansion = load_with_stranger(dump).expand("AS-TOP")
  expect listed(expansion.filter) == "198.51.100.0/24"
  expect expansion.sets == ["AS-TOP"]
  expect problems(expansion) == ["AS-TOP lists AS-A, which is damaged at RIPE/a.db:1"]
}

test "damage in a less trusted source doesn't count" {
  expansion = load_with_stranger(run_together, ["RADB", "RIPE"]).expand("AS-TOP")
  expect listed(expansion.filter) == "198.51.100.0/24 203.0.113.0/24"
  expect expansion.problems.is_empty()
}

test "a set isn't damaged if its source also has it well-formed" {
  registry = load_with_stranger("{run_together} / / as-set: AS-A / members: AS1")
  expansion = registry.expand("AS-A")
  expect listed(expansion.filter) == "192.0.2.0/24" and expansion.problems.is_empty()
  expect failure_of(() => registry.expand("AS-B")) == "AS-B is damaged at RIPE/a.db:1"
}

test "the first part of a set that a blank line tore in two counts" {
  registry = load_with_stranger("as-set: AS-A / members: AS1 /    / members: AS2")
  expansion = registry.expand("AS-A")
  expect listed(expansion.filter) == "192.0.2.0/24" and expansion.problems.is_empty()
  expect skipped(registry) == ["RIPE/a.db:4"]
}

test "a damaged member is reported once for each set that lists it, at its first skipped object" {
  Mirror.put("RIPE", "b.db", "as-set: AS-A junk\n\nroute-set: RS-TOP\nmembers: AS-A, as-a, AS-TOP")
  expect problems(load_with_stranger("person: X / / {run_together}").expand("RS-TOP")) == [
    "RS-TOP lists AS-A, which is damaged at RIPE/a.db:3",
    "AS-TOP lists AS-A, which is damaged at RIPE/a.db:3",
  ]
}

test "a damaged set's name doesn't change what a member of another kind means" {
  registry = load_with_stranger("as-set: AS1 RS-A / / as-set: AS-A / members: AS1, RS-A")
  expansion = registry.expand("AS-A")
  expect listed(expansion.filter) == "192.0.2.0/24"
  expect problems(expansion) == ["AS-A lists RS-A, which can't be expanded"]
}

test "damage that touches a set's name shows only as a skipped object" {
  registry = load_with_stranger("as-set: AS-A\u{a0} / members: AS1")
  expansion = registry.expand("AS-A")
  expect listed(expansion.filter) == "203.0.113.0/24" and expansion.problems.is_empty()
  expect skipped(registry) == ["RIPE/a.db:1"]
  expect registry.expand("RIPE::AS-A") fails prefixfilter.UnavailableSet { reason: :absent, .. }
}
