import /tests/helpers { cidr }

// Returns a source with these objects. A semicolon in one stands for a line break.
pub fn source_of(objects: [Str]) -> Source {
  var source = Source.new("TEST")
  source.add_dump("test.db", objects.join("\n\n").replace("; ", "\n"))
  source
}

test "routes, sets and AS numbers are kept, and other classes ignored" {
  source = source_of([
    "route: 192.0.2.0/24; origin: as1",
    "route6: 2001:db8::/32; origin: AS2",
    "aut-num: AS3",
    "route-set: rs-a; members: AS1; mp-members: 2001:db8::/32",
    "inetnum: 10.0.0.0 - 10.0.0.255; origin: AS1",
    "rtr-set: rtrs-a; members: r1.example.net",
    "Person: A Contact",
    "*xxte: 10.0.0.0/24; origin: AS1",
  ])

  expect source.routes == [
    Route { prefix: cidr("192.0.2.0/24"), origin: 1 },
    Route { prefix: cidr("2001:db8::/32"), origin: 2 },
  ]

  expect source.as_numbers == [3]
  expect source.sets().get("RS-A") is some(members)
    and members.map(it => "{it}") == ["AS1", "2001:db8::/32"]
  expect source.skipped.is_empty()
}

test "an AS number keeps all 32 of its bits" {
  number: u32 = each(0, 65535, 65536, 65537, 4294967295)
  source = source_of(["route: 192.0.2.0/24; origin: AS{number}", "aut-num: AS{number}"])
  expect source.routes == [Route { prefix: cidr("192.0.2.0/24"), origin: number }]
  expect source.as_numbers == [number]
}

test "a malformed object registers nothing, and its place is listed" {
  malformed = each(
    "route: 10.1.0.0/8; origin: AS1",
    "route: 10.0.0.0/8",
    "route: 10.0.0.0/8; origin: AS4294967297",
    "route: 10.0.0.0/8; origin: AS1; origin: AS2",
    "route: 2001:db8::/32; origin: AS1",
    "route6: 10.0.0.0/8; origin: AS1",
    "aut-num: 64500",
    "as-set: RS-A",
    "as-set: AS1",
    "as-set: AS-A AS-B",
    "inetnum: 10.0.0.0 - 10.0.0.255; route: 10.0.0.0/24; origin: AS1",
    "404: Not Found",
  )

  source = source_of(["mntner: MNT-A", malformed])
  expect source.routes.is_empty() and source.sets().is_empty() and source.as_numbers.is_empty()
  expect source.skipped.map(place => "{place}") == ["TEST/test.db:3"]
}

test "a second set of one name is skipped" {
  source = source_of(["as-set: AS-A; members: AS1", "as-set: as-a; members: AS2"])
  expect source.sets()["AS-A"] == [:origin(1)]
  expect source.skipped.size == 1
}

// Returns the members that a set ends up with, when these objects ask to be in it.
fn members_once_joined(set: Str) -> List<Text> {
  source = source_of([
    "route: 10.0.0.0/24; origin: AS1; member-of: RS-A, AS-A; mnt-by: MNT-X, mnt-friend",
    set,
    "route6: 2001:db8::/32; origin: AS2; member-of: rs-a; mnt-by: MNT-STRANGER",
    "aut-num: AS3; member-of: AS-A, RS-A; mnt-by: MNT-FRIEND",
  ])

  source.sets().values()[0].map(member => "{member}")
}

test "a set accepts objects only from the maintainers that it names" {
  expect members_once_joined("route-set: RS-A; members: AS9") == ["AS9"]
  expect members_once_joined("route-set: RS-A; members: AS9; mbrs-by-ref: MNT-FRIEND")
    == ["AS9", "10.0.0.0/24"]
  expect members_once_joined("route-set: RS-A; mbrs-by-ref: any")
    == ["10.0.0.0/24", "2001:db8::/32"]
}

expect members_once_joined("as-set: AS-A; mbrs-by-ref: MNT-FRIEND") == ["AS3"]

test "two objects with no blank line between them aren't taken for one" {
  source = source_of([
    each(
      "as-set: AS-A; members: AS1; route-set: RS-B; members: AS666",
      "mntner: MNT-A; route: 10.0.0.0/24; origin: AS1",
    ),
  ])

  expect source.sets().is_empty() and source.routes.is_empty()
  expect source.skipped.map(place => place.line_number) == [1]
}

test "the rest of an object that a line of spaces tore off is listed" {
  source = source_of(["as-set: AS-A; members: AS1;  ; members: AS2"])
  expect source.skipped.map(place => place.line_number) == [4]
}
