import ./entry { range }
import /tests/helpers { cidr }
import ./source { source_of }

pub fn registry_of(objects: [Str]) -> Registry { combine([source_of(objects)]) }

test "a set comes from the first source that has it, and routes from all of them" {
  registry = combine([
    source_of(["as-set: AS-A; members: AS1", "route: 10.0.0.0/24; origin: AS1"]),
    source_of(["as-set: AS-A; members: AS2", "as-set: AS-B", "route: 10.0.1.0/24; origin: AS1"]),
  ])

  both = ["10.0.0.0/24", "10.0.1.0/24"].map(text => Route { prefix: cidr(text), origin: 1 })
  expect registry.members("AS-A") == [:origin(1)] and registry.look_up("AS-B") == :found
  expect registry.routes_of_members([:origin(1)]) == both
  expect registry.routes_of_members([:routes(range("10.0.0.0/8^+"))]) == both
}

test "an aut-num keeps its AS's routes, whichever source comes first" {
  routed = source_of(["route: 10.0.0.0/24; origin: AS1"])
  numbered = source_of(["aut-num: AS1"])
  registry = combine(each([routed, numbered], [numbered, routed]))
  expect registry.routes_of_members([:origin(1)])
    == [Route { prefix: cidr("10.0.0.0/24"), origin: 1 }]
}

test "what each source skipped is listed" {
  registry = combine([
    source_of(["aut-num: 1"]),
    source_of(["aut-num: AS2", "aut-num: 3"]),
    source_of(["aut-num: AS4"]),
  ])

  expect registry.skipped.map(place => place.line_number) == [1, 3]
}

test "each set below the top is found once, whatever leads back to it" {
  registry = registry_of([
    "as-set: AS-ABOVE; members: AS-TOP",
    "as-set: AS-TOP; members: AS-TOP, AS-LEFT, AS-RIGHT, AS-GONE",
    "as-set: AS-LEFT; members: AS-BOTTOM",
    "as-set: AS-RIGHT; members: AS-BOTTOM",
    "as-set: AS-BOTTOM; members: AS-TOP",
  ])

  expect registry.sets_under("AS-TOP", Policy.empty()).0
    == ["AS-TOP", "AS-LEFT", "AS-RIGHT", "AS-BOTTOM"]
}

test "an object can't join a set in another source" {
  registry = combine([
    source_of(["route-set: RS-A; mbrs-by-ref: MNT-A"]),
    source_of(["route: 10.0.0.0/24; origin: AS1; member-of: RS-A; mnt-by: MNT-A"]),
  ])

  expect registry.members("RS-A").is_empty()
}
