import prefixfilter
import /tests/helpers { listed, load_with_stranger }

// Returns a registry with these sets, and a few routes.
fn registry_with(sets: [Str]) -> Registry {
  routes: List<Str> = [
    "route: 10.0.0.0/24; origin: AS1",
    "route: 10.0.1.0/24; origin: AS2",
    "route: 10.0.1.0/24; origin: AS3",
    "route: 10.0.3.0/25; origin: AS3",
    "route6: 2001:db8::/32; origin: AS2",
    "route: 192.0.2.0/24; origin: AS666",
  ]

  registry_of(routes + sets)
}

fn filter_for(top: Str, sets: [Str]) -> Text { listed(registry_with(sets).expand(top).filter) }

test "nested as-sets give the routes of their AS numbers" {
  expect filter_for("as-top", [
    "as-set: AS-TOP; members: AS1, AS-SUB",
    "as-set: AS-SUB; members: AS2",
  ]) == "10.0.0.0/23^24-24 2001:db8::/32"
}

test "a route-set mixes prefixes, AS numbers and both kinds of set" {
  sets: List<Str> = [
    "route-set: RS-TOP; members: 10.0.3.0/25, RS-SUB, AS-SUB",
    "route-set: RS-SUB; mp-members: 2001:db8::/32",
    "as-set: AS-SUB; members: AS1",
  ]

  expect filter_for("RS-TOP", sets) == "10.0.0.0/24 10.0.3.0/25 2001:db8::/32"
}

test "listing a prefix or a range lets in only what has a route object" {
  expect filter_for("RS-A", ["route-set: RS-A; members: 10.0.2.0/24, 10.0.0.0/23"]) == ""
  expect filter_for("RS-A", ["route-set: RS-A; members: 10.0.0.0/8^+"])
    == "10.0.0.0/23^24-24 10.0.3.0/25"
}

test "sets in a cycle contribute their members once" {
  sets: List<Str> = ["as-set: AS-A; members: AS-A, AS-B, AS1", "as-set: AS-B; members: AS-A, AS3"]
  expect filter_for(each("AS-A", "AS-B"), sets) == "10.0.0.0/23^24-24 10.0.3.0/25"
}

test "an unknown set fails, where an empty one gives an empty filter" {
  expect filter_for("AS-A", ["as-set: AS-A"]) == ""
  expect filter_for("as-b", ["as-set: AS-A"]) fails UnknownSet { name: "AS-B" }
}

test "a set that lists nothing gives an empty filter, and no problem" with prefixfilter {
  expansion = load_with_stranger(each("as-set: AS-A", "as-set: AS-A / membres: AS1")).expand("AS-A")
  expect listed(expansion.filter).is_empty() and expansion.problems.is_empty()
}
