fn problems_of(top: Str, objects: [Str]) -> List<Text> {
  registry_of(objects).expand(top).problems.map(problem => "{problem}")
}

test "each missing member is reported once, with the set that lists it" {
  objects: List<Str> = [
    "route-set: RS-TOP; members: RS-GONE, rs-gone, AS-SUB, 10.0.0.0/23, 11.0.0.0/8^+, 10.0.0.0/8^+",
    "as-set: AS-SUB; members: AS1, AS2",
    "as-set: AS-ELSEWHERE; members: AS-GONE",
    "route: 10.0.0.0/24; origin: AS1",
  ]

  expect problems_of("RS-TOP", objects) == [
    "RS-TOP lists RS-GONE, which isn't registered",
    "RS-TOP lists 10.0.0.0/23, which isn't registered",
    "RS-TOP lists 11.0.0.0/8^8-32, which isn't registered",
    "AS-SUB lists AS2, which isn't registered",
  ]
}

test "an AS with an aut-num and no routes isn't missing" {
  expect problems_of("AS-A", ["as-set: AS-A; members: AS1", "aut-num: AS1"]).is_empty()
}

test "an unsupported member is reported, and adds nothing" {
  objects: List<Str> = [
    "as-set: AS-A; members: 10.0.0.0/24 AS1^24",
    "route: 10.0.0.0/24; origin: AS1",
  ]
  expect registry_of(objects).expand("AS-A").filter == Filter.of([])
  expect problems_of("AS-A", objects) == [
    "AS-A lists 10.0.0.0/24, which can't be expanded",
    "AS-A lists AS1^24, which can't be expanded",
  ]
}

test "a report can't send commands to a terminal" {
  expect problems_of("AS-A", ["as-set: AS-A; members: \u{1b}[2J"])
    == ["AS-A lists \u{fffd}[2J, which can't be expanded"]
}
