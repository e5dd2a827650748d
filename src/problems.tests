import prefixfilter { Mirror }
import /tests/helpers { lets_in_just }

fn problems_of(top: Str, objects: [Str]) -> List<Text> {
  helpers.problems(registry_of(objects).expand(top))
}

test "each missing member is reported once, with the set that lists it" {
  objects: List<Str> = [
    "route-set: RS-TOP; members: RS-GONE, rs-gone, AS-SUB, 10.0.0.0/23, 11.0.0.0/8^+, 10.0.0.0/8^+",
    "as-set: AS-SUB; members: AS1, AS2",
    "as-set: AS-ELSEWHERE; members: AS-GONE",
    "route: 10.0.0.0/24; origin: AS1",
  ]

  expect problems_of("RS-TOP", objects) == [
    "RS-TOP lists RS-GONE, which isn't registered",
    "RS-TOP lists 10.0.0.0/23, which isn't registered",
    "RS-TOP lists 11.0.0.0/8^8-32, which isn't registered",
    "AS-SUB lists AS2, which isn't registered",
  ]
}

test "an AS with an aut-num and no routes isn't missing" {
  expect problems_of("AS-A", ["as-set: AS-A; members: AS1", "aut-num: AS1"]).is_empty()
}

test "AS-ANY and RS-ANY don't let everything in" {
  name = each("AS-ANY", "RS-ANY")
  objects: List<Text> = ["route-set: RS-A; members: {name}", "route: 10.0.0.0/24; origin: AS1"]
  expansion = registry_of(objects.map(object => object[..])).expand("RS-A")
  expect expansion.filter == Filter.of([])
  expect expansion.problems == [:missing(Listing { set: "RS-A", member: :set(name) })]
}

test "an unsupported member is reported, and adds nothing" {
  objects: List<Str> = [
    "as-set: AS-A; members: 10.0.0.0/24 AS1^24",
    "route: 10.0.0.0/24; origin: AS1",
  ]
  expect registry_of(objects).expand("AS-A").filter == Filter.of([])
  expect problems_of("AS-A", objects) == [
    "AS-A lists 10.0.0.0/24, which can't be expanded",
    "AS-A lists AS1^24, which can't be expanded",
  ]
}

test "cycles come first, and then each set's members, with its mp-members last" with prefixfilter {
  Mirror.put(
    "RIPE",
    "a.db",
    """
      route-set: RS-TOP
      mp-members: 2001:db8::/32
      members: AS-SUB, AS-UP, ARIN::AS-SUB, AS-HURT, AS1^24, AS7, RS-GONE

      as-set: AS-SUB
      members: AS1, AS8, AS-SUB

      as-set: AS-HURT junk

      route: 192.0.2.0/24
      origin: AS1
      """,
  )

  expansion = prefixfilter.load(["RIPE"]).expand("RS-TOP", Policy.new(["AS-UP"]))
  expect lets_in_just(expansion, "192.0.2.0/24")
  expect helpers.problems(expansion) == [
    "AS-SUB lists itself",
    "RS-TOP lists AS-UP, which the policy excludes",
    "RS-TOP lists ARIN::AS-SUB, which is unavailable, since ARIN wasn't loaded",
    "RS-TOP lists AS-HURT, which is damaged at RIPE/a.db:8",
    "RS-TOP lists AS1^24, which can't be expanded",
    "RS-TOP lists AS7, which isn't registered",
    "RS-TOP lists RS-GONE, which isn't registered",
    "RS-TOP lists 2001:db8::/32, which isn't registered",
    "AS-SUB lists AS8, which isn't registered",
  ]
}

test "a report can't send commands to a terminal" {
  expect problems_of("AS-A", ["as-set: AS-A; members: \u{1b}[2J"])
    == ["AS-A lists \u{fffd}[2J, which can't be expanded"]
}

expect problems_of("AS-A", ["as-set: AS-A; members: as-a"]) == ["AS-A lists itself"]

test "a cycle names its own sets, and not those that lead in or out" {
  objects: List<Str> = [
    "as-set: AS-TOP; members: AS-A",
    "as-set: AS-A; members: AS-B",
    "as-set: AS-B; members: AS-C, AS-LEAF",
    "as-set: AS-C; members: AS-A, AS-B",
    "as-set: AS-LEAF",
    "as-set: AS-ELSEWHERE; members: AS-ELSEWHERE",
  ]

  expect problems_of("AS-TOP", objects) == ["AS-A, AS-B, AS-C refer to each other in a cycle"]
}

test "two ways to one set aren't a cycle" {
  objects: List<Str> = [
    "as-set: AS-A; members: AS-B, AS-C",
    "as-set: AS-B; members: AS-C",
    "as-set: AS-C",
  ]
  expect problems_of("AS-A", objects).is_empty()
}

test "rings of every size, each leading to the next, are reported one by one" {
  var objects = List<Text>(), rings = List<Problem>()
  for size in 1..=40 {
    ring: List<Text> = List.filled_by(size, at => "AS-{size}-{at}")
    for at, set in ring {
      objects.push("as-set: {set}; members: {ring[(at + 1) % size]}, AS-{size + 1}-0")
    }

    rings.push(:cycle(ring))
  }

  objects.push("as-set: AS-41-0")
  expect registry_of(objects.map(object => object[..])).expand("AS-1-0").problems == rings
}

type Node = Int where 0 <= it < 6

test "the cycles are those that a plain search finds" (links: List<(Node, Node)>) {
  // Warshall's algorithm works out which sets reach which, in one or more steps.
  var reaches = Set.of(links)
  for via in 0..6 {
    for from in 0..6 {
      for to in 0..6 {
        if reaches.has((from, via)) and reaches.has((via, to)) { reaches.add((from, to)) }
      }
    }
  }

  nodes: List<Node> = [0, 1, 2, 3, 4, 5]
  var expected = List<List<Text>>()
  for node in nodes.filter(node => reaches.has((0, node)) and reaches.has((node, node))) {
    group = nodes.filter(other => reaches.has((node, other)) and reaches.has((other, node)))
    expected.push_unique(group.map(other => "AS-{other}"))
  }

  objects: List<Text> = nodes.map(node => {
    members: List<Text> = links.filter(link => link.0 == node).map(link => "AS-{link.1}")
    "as-set: AS-{node}; members: {members.join(", ")}"
  })

  var found = List<List<Text>>()
  for problem in registry_of(objects.map(object => object[..])).expand("AS-0").problems {
    :cycle(sets) = problem else panic("only cycles are possible here")
    found.push(sets.sorted())
  }

  expect found.sorted() == expected
}
