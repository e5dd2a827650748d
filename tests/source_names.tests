// Expands sets whose names have a source in front, as PeeringDB writes them.

import prefixfilter {
  DamagedSet, ExcludedSet, Listing, Mirror, Place, Policy, Registry, UnavailableSet, UnknownSet,
}
import ./helpers { failure_of, lets_in_just, problems }

with prefixfilter

fn load(sources: [Str] = ["RIPE", "RADB"]) -> Registry {
  Mirror.add_set("RIPE", "AS-CUST", ["AS1", "radb::as-down"])
  Mirror.add_set("RIPE", "AS-BOTH", ["AS1"])
  Mirror.add_set("RIPE", "AS-MIX", ["AS1", "RIPE::AS-DOWN", "ARIN::AS-BOTH", "RADB::RS-NETS"])
  Mirror.add_set("RADB", "AS-BOTH", ["AS9"])
  Mirror.add_set("RADB", "AS-DOWN", ["AS2", "RIPE::AS-CUST", "AS-CUST"])
  Mirror.add_set("RADB", "RS-NETS", ["2001:db8::/32", "RIPE::AS-BOTH"])
  Mirror.add_set("RADB", "RIPE::AS-FAKE", ["AS9"])
  Mirror.add_route("RADB", "192.0.2.0/24", "AS1")
  Mirror.add_route("RADB", "198.51.100.0/24", "AS2")
  Mirror.add_route("RADB", "2001:db8::/32", "AS2")
  Mirror.add_route("RADB", "203.0.113.0/24", "AS9")
  prefixfilter.load(sources)
}

// Gives the source a damaged set, and returns its place.
fn damage(source: Str, set: Str) -> Place {
  Mirror.put(source, "{set}.db", "as-set: {set} junk\nmembers: AS9")
  Place { source, file: "{set}.db", line_number: 1 }
}

test "a top set may have its source in front, in either case" {
  registry = load()
  expansion = registry.expand(each("RIPE::AS-BOTH", "ripe::as-both"))
  expect expansion == registry.expand("AS-BOTH")
  expect lets_in_just(expansion, "192.0.2.0/24") and expansion.problems.is_empty()
}

test "a top set fails if its source hasn't got it, even if the whole text is registered" {
  name = each("AS-DOWN", "AS-FAKE")
  registry = load()
  expect registry.expand("ripe::{name}") fails UnavailableSet {
    source: "RIPE",
    name,
    reason: :absent,
  }

  expect failure_of(() => registry.expand("RIPE::{name}"))
    == "RIPE::{name} is unavailable, since RIPE has no set named {name}"
}

test "a top set fails if its source wasn't loaded" {
  registry = load()
  expect registry.expand("ARIN::AS-BOTH") fails UnavailableSet {
    source: "ARIN",
    name: "AS-BOTH",
    reason: :not_loaded,
  }

  expect failure_of(() => registry.expand("ARIN::AS-BOTH"))
    == "ARIN::AS-BOTH is unavailable, since ARIN wasn't loaded"
}

test "naming a source doesn't get a set whose name a more trusted one has, even damaged" {
  _ = damage("RIPE", "AS-DOWN")
  name = each("AS-BOTH", "AS-DOWN")
  registry = load()
  expect registry.expand("RADB::{name}") fails UnavailableSet {
    source: "RADB",
    name,
    reason: :outranked("RIPE"),
  }

  expect failure_of(() => registry.expand("RADB::{name}"))
    == "RADB::{name} is unavailable, since RIPE is more trusted and also has a set named {name}"
}

test "the order of loading decides which of two namesakes is available" {
  registry = load(["RADB", "RIPE"])
  expect lets_in_just(registry.expand("RADB::AS-BOTH"), "203.0.113.0/24")
  expect registry.expand("RIPE::AS-BOTH") fails UnavailableSet { reason: :outranked("RADB"), .. }
}

test "a top set is damaged only in the source that has it damaged" {
  place = damage("RADB", "AS-HURT")
  registry = load()
  expect registry.expand("radb::as-hurt") fails DamagedSet { name: "RADB::AS-HURT", place }
  expect registry.expand("RIPE::AS-HURT") fails UnavailableSet { reason: :absent, .. }
}

test "a source's damaged set has its own place, whatever a more trusted source has" {
  _ = damage("RIPE", "AS-HURT")
  name = each("AS-HURT", "AS-CUST")
  place = damage("RADB", name)
  expect load().expand("RADB::{name}") fails DamagedSet { name: "RADB::{name}", place }
}

test "a set isn't damaged if its source also has it well-formed" {
  _ = damage(each("RIPE", "RADB"), "AS-BOTH")
  expect lets_in_just(load().expand("RIPE::AS-BOTH"), "192.0.2.0/24")
}

test "a top set is excluded by its plain name, before it's damaged or unavailable" {
  _ = damage("RADB", "AS-HURT")
  (source, name) = (each("RADB", "RIPE", "ARIN"), each("AS-DOWN", "AS-HURT", "AS-BOTH"))
  policy = Policy.new([each("", "ARIN::") + name])
  expect load().expand("{source}::{name}", policy) fails ExcludedSet { name: "{source}::{name}" }
}

test "any other text is looked up whole" {
  name = each("RIPE::AS1", "::AS-BOTH", "RIPE::RADB::AS-BOTH")
  expect load().expand(name) fails UnknownSet { name }
  Mirror.add_set("RADB", "RIPE::RADB::AS-ODD", ["AS9"])
  expect load().expand("RIPE::RADB::AS-ODD").sets == ["RIPE::RADB::AS-ODD"]
}

test "a source matches its folders in either case, and doesn't outrank itself" {
  Mirror.add_set("ripe", "AS-BOTH", ["AS2"])
  Mirror.add_set("ripe", "AS-LOWER", ["AS9"])
  registry = load(["RIPE", "RIPE", "ripe", "RADB"])
  expect lets_in_just(registry.expand("RIPE::AS-BOTH"), "192.0.2.0/24")
  expect lets_in_just(registry.expand("RIPE::AS-LOWER"), "203.0.113.0/24")
}

test "members may have a source in front, and the sets and their cycle have plain names" {
  registry = load()
  expansion = registry.expand("RIPE::AS-CUST")
  expect lets_in_just(expansion, "192.0.2.0/24 198.51.100.0/24 2001:db8::/32")
  expect expansion.sets == ["AS-CUST", "AS-DOWN"]
  expect expansion.problems == [:cycle(["AS-CUST", "AS-DOWN"])]
  expect registry.expand("RADB::AS-DOWN").filter == expansion.filter
}

test "an unavailable member adds nothing, and an as-set still can't list a route-set" {
  expansion = load().expand("AS-MIX")
  expect lets_in_just(expansion, "192.0.2.0/24") and expansion.sets == ["AS-MIX"]
  expect expansion.problems[0] == :unavailable(
    Listing { set: "AS-MIX", member: :set("RIPE::AS-DOWN") },
    UnavailableSet { source: "RIPE", name: "AS-DOWN", reason: :absent },
  )

  expect problems(expansion) == [
    "AS-MIX lists RIPE::AS-DOWN, which is unavailable, since RIPE has no set named AS-DOWN",
    "AS-MIX lists ARIN::AS-BOTH, which is unavailable, since ARIN wasn't loaded",
    "AS-MIX lists RADB::RS-NETS, which can't be expanded",
  ]
}

test "a route-set may list a set with its source, beside an IPv6 prefix" {
  expansion = load().expand("RADB::RS-NETS")
  expect lets_in_just(expansion, "192.0.2.0/24 2001:db8::/32") and expansion.problems.is_empty()
}

test "a set's own members aren't tied to its source" {
  Mirror.add_set("RADB", "AS-TOP", ["AS-BOTH"])
  expect lets_in_just(load().expand("RADB::AS-TOP"), "192.0.2.0/24")
}

test "a member gets neither namesake if it names the less trusted one, nor a set of its whole text" {
  Mirror.add_set("RIPE", "AS-TOP", ["RADB::AS-BOTH", "RIPE::AS-FAKE"])
  expansion = load().expand("AS-TOP")
  expect lets_in_just(expansion, "") and expansion.sets == ["AS-TOP"]
  expect expansion.problems is [
    :unavailable(_, UnavailableSet { reason: :outranked("RIPE"), .. }),
    :unavailable(_, UnavailableSet { reason: :absent, .. }),
  ]
}

test "an unavailable member is reported once for each set that lists it, and closes no cycle" {
  Mirror.add_set("RIPE", "AS-TOP", ["ARIN::AS-TOP", "arin::as-top", "AS-SUB"])
  Mirror.add_set("RIPE", "AS-SUB", ["ARIN::AS-TOP", "RIPE::AS-SUB"])
  expect problems(load().expand("AS-TOP")) == [
    "AS-SUB lists itself",
    "AS-TOP lists ARIN::AS-TOP, which is unavailable, since ARIN wasn't loaded",
    "AS-SUB lists ARIN::AS-TOP, which is unavailable, since ARIN wasn't loaded",
  ]
}

test "a member that its source has only damaged is reported as it was listed" {
  place = damage("RADB", "AS-BOTH2")
  Mirror.add_set("RIPE", "AS-BOTH2", ["AS1"])
  Mirror.add_set("RIPE", "AS-TOP", ["radb::as-both2"])
  expansion = load().expand("AS-TOP")
  expect lets_in_just(expansion, "")
  expect problems(expansion) == ["AS-TOP lists RADB::AS-BOTH2, which is damaged at {place}"]
}

test "a member is excluded by its plain name" {
  policy = Policy.new([each("AS-DOWN", "ARIN::AS-DOWN")])
  expansion = load().expand("RIPE::AS-CUST", policy)
  expect lets_in_just(expansion, "192.0.2.0/24")
  expect problems(expansion) == ["AS-CUST lists RADB::AS-DOWN, which the policy excludes"]
}

test "an excluded member isn't also damaged or unavailable" {
  _ = damage("RADB", "AS-HURT")
  member = each("RADB", "RIPE", "ARIN") + "::AS-HURT"
  Mirror.add_set("RIPE", "AS-TOP", [member])
  expect problems(load().expand("AS-TOP", Policy.new(["AS-HURT"])))
    == ["AS-TOP lists {member}, which the policy excludes"]
}
