// Expands a customer's sets under the operator's policy.

import prefixfilter {
  BadPolicyEntry, ExcludedSet, Expansion, Mirror, Output, OverCap, Policy, Registry,
}
import ./helpers { cidr, lets_in_just, problems }

with prefixfilter

const as1_prefixes = "0.0.0.0/0 10.1.0.0/16 192.0.2.0/24 192.0.2.0/25 192.0.2.128/25 2001:db8::/32"
const other_prefixes = "198.51.100.0/24 198.51.101.0/24 198.51.102.0/24"

fn load() -> Registry {
  Mirror.add_set("RIPE", "AS-CUST", ["AS1", "AS-DOWN"])
  Mirror.add_set("RIPE", "AS-DOWN", ["AS2", "AS-UP"])
  Mirror.add_set("RIPE", "AS-UP", ["AS1", "AS3", "AS-CUST", "AS-GONE"])
  Mirror.add_set("RIPE", "RS-WIDE", ["198.51.100.0/22^+"])
  for block in as1_prefixes.words() { Mirror.add_route("RIPE", block, "AS1") }
  Mirror.add_route("RIPE", "198.51.100.0/24", "AS2")
  Mirror.add_route("RIPE", "198.51.101.0/24", "AS2")
  Mirror.put(
    "RIPE",
    "joined.db",
    """
      route-set: RS-JOIN
      mbrs-by-ref: ANY

      route: 198.51.101.0/24
      origin: AS3
      member-of: RS-JOIN

      route: 198.51.102.0/24
      origin: AS3
      member-of: RS-JOIN
      """,
  )
  prefixfilter.load(["RIPE"])
}

fn refused(expansion: Expansion) -> List<Text> {
  expansion.refused.map(refusal => match refusal.reason {
    :range(entry) => "{refusal.prefix} for {entry}"
    :origin(number) => "{refusal.prefix} for AS{number}"
  })
}

test "a policy fails, naming its first bad entry" {
  entry = each("10.0.0.1/8", "10.0.0.0/8^7", "AS3^+", "AS4294967296", "UPSTREAM", "")
  expect Policy.new(["AS3", entry, "junk"]) fails BadPolicyEntry { entry }
}

test "no policy, an empty one and one that matches nothing all let everything in" {
  registry = load()
  expansion = registry.expand("AS-CUST")
  expect lets_in_just(expansion, "{as1_prefixes} {other_prefixes}") and expansion.refused.is_empty()
  expect problems(expansion) == [
    "AS-CUST, AS-DOWN, AS-UP refer to each other in a cycle",
    "AS-UP lists AS-GONE, which isn't registered",
  ]

  expect registry.expand("AS-CUST", Policy.new([])) == expansion
  expect registry.expand("AS-CUST", Policy.new(["AS-NOWHERE", "AS99", "10.0.0.0/8"])) == expansion
}

test "a range gets a prefix in if any of its origins isn't barred" {
  expansion = load().expand("RS-WIDE", Policy.new(["AS3"]))
  expect lets_in_just(expansion, "198.51.100.0/24 198.51.101.0/24")
  expect refused(expansion) == ["198.51.102.0/24 for AS3"]
}

test "the reason is a range before an origin, and the lowest origin, and isn't a problem" {
  expansion = load().expand("RS-WIDE", Policy.new(["AS3", "AS2", "198.51.102.0/24"]))
  expect lets_in_just(expansion, "") and expansion.problems.is_empty()
  expect expansion.refused.map(refusal => "{refusal}") == [
    "198.51.100.0/24 is refused, since the policy bars AS2",
    "198.51.101.0/24 is refused, since the policy bars AS2",
    "198.51.102.0/24 is refused, since the policy bars 198.51.102.0/24",
  ]
}

test "a route that joins by member-of counts as its prefix, whatever its origin" {
  expansion = load().expand("RS-JOIN", Policy.new(["AS3", "AS-CUST"]))
  expect lets_in_just(expansion, "198.51.101.0/24")
  expect refused(expansion) == ["198.51.102.0/24 for AS3"]
}

test "merging doesn't bring back a refused prefix" {
  for third in 0..4 { Mirror.add_route("RIPE", "10.0.{third}.0/24", "AS1") }
  Mirror.add_set("RIPE", "AS-A", ["AS1"])
  expansion = prefixfilter.load(["RIPE"]).expand("AS-A", Policy.new(["10.0.2.0/24"]))
  expect expansion.filter.ipv4.map(entry => "{entry}") == ["10.0.0.0/23^24-24", "10.0.3.0/24"]
}

test "an excluded set isn't followed, but what's reached another way counts" {
  registry = load()
  policy = Policy.new(["as-up"])
  expansion = registry.expand("AS-CUST", policy)
  expect lets_in_just(expansion, "{as1_prefixes} 198.51.100.0/24 198.51.101.0/24")
  expect expansion.refused.is_empty() and expansion.sets == ["AS-CUST", "AS-DOWN"]
  expect problems(expansion) == ["AS-DOWN lists AS-UP, which the policy excludes"]
  expect registry.expand(each("AS-UP", "as-up"), policy) fails ExcludedSet { name: "AS-UP" }
}

expect "{ExcludedSet { name: "AS-UP" }}" == "the policy excludes AS-UP"

test "an excluded set isn't also missing or damaged" {
  if each(false, true) { Mirror.put("RIPE", "damaged.db", "as-set: AS-GONE junk") }
  registry = load()
  policy = Policy.new(["AS-GONE"])
  expansion = registry.expand("AS-CUST", policy)
  expect lets_in_just(expansion, "{as1_prefixes} {other_prefixes}") and expansion.refused.is_empty()
  expect problems(expansion) == [
    "AS-CUST, AS-DOWN, AS-UP refer to each other in a cycle",
    "AS-UP lists AS-GONE, which the policy excludes",
  ]

  expect registry.expand("AS-GONE", policy) fails ExcludedSet { name: "AS-GONE" }
}

test "each set reports an excluded member once, unless it may not list it" {
  Mirror.add_set("RIPE", "RS-TOP", ["RS-WIDE", "AS-A", "rs-wide", "RS-B"])
  Mirror.add_set("RIPE", "AS-A", ["RS-WIDE"])
  Mirror.add_set("RIPE", "RS-B", ["RS-WIDE"])
  expect problems(load().expand("RS-TOP", Policy.new(["RS-WIDE"]))) == [
    "RS-TOP lists RS-WIDE, which the policy excludes",
    "AS-A lists RS-WIDE, which can't be expanded",
    "RS-B lists RS-WIDE, which the policy excludes",
  ]
}

test "an AS number names only its own route objects" {
  expansion = load().expand("AS-UP", Policy.new(["AS3", "AS-CUST"]))
  expect lets_in_just(expansion, as1_prefixes)
  expect refused(expansion) == ["198.51.101.0/24 for AS3", "198.51.102.0/24 for AS3"]
}

fn strict() -> List<Str> {
  ["AS-UP", "0.0.0.0/0", "10.0.0.0/8^+", "192.0.2.128/25^+", "0.0.0.0/0^25-32"]
}

test "refused prefixes are in order, each with the first range that matches, and aren't saved" {
  expansion = load().expand("AS-CUST", Policy.new(strict()))
  expect refused(expansion) == [
    "0.0.0.0/0 for 0.0.0.0/0",
    "10.1.0.0/16 for 10.0.0.0/8^8-32",
    "192.0.2.0/25 for 0.0.0.0/0^25-32",
    "192.0.2.128/25 for 192.0.2.128/25^25-32",
  ]

  prefixfilter.write(expansion.filter, "L")
  expect Output.text == """
    no ip prefix-list L
    ip prefix-list L permit 192.0.2.0/24
    ip prefix-list L permit 198.51.100.0/23 ge 24 le 24
    no ipv6 prefix-list L
    ipv6 prefix-list L permit 2001:db8::/32

    """
}

test "entries and refused prefixes are by address, then shortest first, however they're registered" {
  registered = "::/0 11.0.0.0/8 10.0.0.0/24 10.0.0.0/8 9.0.0.0/24 10.0.1.0/24 10.0.0.0/22"
  for block in registered.words() { Mirror.add_route("RIPE", block, "AS1") }
  Mirror.add_set("RIPE", "AS-A", ["AS1"])
  registry = prefixfilter.load(["RIPE"])
  expect registry.expand("AS-A").filter.ipv4.map(entry => "{entry}")
    == ["9.0.0.0/24", "10.0.0.0/7^8-8", "10.0.0.0/22", "10.0.0.0/23^24-24"]

  in_order = "9.0.0.0/24 10.0.0.0/8 10.0.0.0/22 10.0.0.0/24 10.0.1.0/24 11.0.0.0/8 ::/0"
  expect registry.expand("AS-A", Policy.new(["AS1"])).refused.map(refusal => refusal.prefix)
    == in_order.words().map(cidr)
}

test "a filter that's at its caps is unchanged" {
  registry = load()
  expect registry.expand("AS-CUST", Policy.new(strict(), ipv4_cap: 3, ipv6_cap: 1))
    == registry.expand("AS-CUST", Policy.new(strict()))
}

test "over a cap it fails, for IPv4 first, with the count before merging" {
  registry = load()
  expect registry.expand(
    "AS-CUST",
    Policy.new(strict(), ipv4_cap: 2, ipv6_cap: each(1, 0)),
  ) fails OverCap { family: :ipv4, count: 3, cap: 2 }
  expect registry.expand("AS-CUST", Policy.new(strict(), ipv6_cap: 0)) fails OverCap {
    family: :ipv6,
    count: 1,
    cap: 0,
  }
}

test "a prefix with two route objects counts once, and a cap of zero is met by none" {
  registry = load()
  expect lets_in_just(registry.expand("RS-WIDE", Policy.new([], 3, 0)), other_prefixes)
  expect registry.expand("RS-WIDE", Policy.new([], 0)) fails OverCap {
    family: :ipv4,
    count: 3,
    cap: 0,
  }
}

test "going over a cap can be shown to a person" {
  expect "{OverCap { family: :ipv4, count: 3, cap: 2 }}"
    == "3 IPv4 prefixes would get in, over the cap of 2"
  expect "{OverCap { family: :ipv6, count: 1, cap: 0 }}"
    == "1 IPv6 prefix would get in, over the cap of 0"
}

test "the README's policy bars default routes, private space and long prefixes, and no more" {
  barred = """
    0.0.0.0/0 10.0.0.0/8 10.255.255.0/24 172.16.0.0/12 172.31.255.0/24 192.0.2.0/25 192.0.2.1/32
    192.168.0.0/16 192.168.255.0/24 ::/0 2001:db8::/49 2001:db8::1/128 fc00::/7 fdff::/48
    """
  allowed = "11.0.0.0/8 172.15.255.0/24 172.32.0.0/24 192.0.2.0/24 192.169.0.0/16 2001:db8::/48"
  for block in "{allowed} {barred}".words() { Mirror.add_route("RIPE", block, "AS1") }
  Mirror.add_set("RIPE", "AS-A", ["AS1"])
  policy = Policy.new([
    "0.0.0.0/0", "::/0", "10.0.0.0/8^+", "172.16.0.0/12^+", "192.168.0.0/16^+", "fc00::/7^+",
    "0.0.0.0/0^25-32", "::/0^49-128",
  ])

  expansion = prefixfilter.load(["RIPE"]).expand("AS-A", policy)
  expect lets_in_just(expansion, allowed)
  expect expansion.refused.map(refusal => refusal.prefix) == barred.words().map(cidr)
}
