// Anyone can register an object, so a small one mustn't cost the operator much more than its size.

import prefixfilter { Mirror, Prefix }
import sim
import u128 { U128 }

with prefixfilter

fn numbered(start: Str, count: Int) -> Text {
  List.filled_by(count, number => "{start}{number}").join(", ")
}

fn bytes_to_load(dump: Str) -> Int {
  Mirror.put("RADB", "radb.db", dump)
  sim.bytes_allocated(() => { _ = prefixfilter.load(["RADB"]) })
}

test "a route with a thousand maintainers that asks to join a thousand sets takes little memory" {
  expect bytes_to_load("""
    route: 10.0.0.0/24
    origin: AS1
    member-of: {numbered("RS-", 1000)}
    mnt-by: {numbered("MNT-", 1000)}
    """)
    < 4_000_000
}

// An object of one class, with every list `count` items long, and the sets that it names.
fn long_lists(first_lines: Str, set_class: Str, count: Int, is_repeated: Bool) -> Text {
  start = if set_class == "as-set" { "AS-" } else { "RS-" }
  sets = if is_repeated { "{start}0, ".repeat(count) } else { numbered(start, count) }
  var dump = "{first_lines}\nmembers: {sets}\nmember-of: {sets}\n"
  dump.add("mnt-by: {numbered("MNT-", count)}\nmbrs-by-ref: {numbered("MNT-", count)}\n")
  for number in 0..count {
    dump.add("\n{set_class}: {start}{number}\nmbrs-by-ref: MNT-X\n")
  }

  dump
}

test "lists that are four times as long take about four times the memory to load" {
  (first_lines, set_class) = each(
    ("route: 10.0.0.0/24\norigin: AS1", "route-set"),
    ("route6: 2001:db8::/32\norigin: AS1", "route-set"),
    ("aut-num: AS1", "as-set"),
    ("as-set: AS-A", "as-set"),
    ("route-set: RS-A", "route-set"),
  )

  is_repeated = each(false, true)
  small = bytes_to_load(long_lists(first_lines, set_class, 128, is_repeated))
  expect bytes_to_load(long_lists(first_lines, set_class, 512, is_repeated)) < small * 6
}

// Returns what it takes to expand a route-set, over the 1,024 /48s in 2001:db8::/38.
fn bytes_to_expand(members: [Text]) -> Int {
  routes: List<Text> =
    List.filled_by(1024, it => "route6: 2001:db8:{it.hex(1)}::/48\norigin: AS1\n")
  Mirror.put("RADB", "routes.db", routes.join("\n"))
  Mirror.put("RADB", "sets.db", "route-set: RS-A\nmp-members: {members.join(", ")}")
  registry = prefixfilter.load(["RADB"])
  expect registry.expand("RS-A").filter.ipv6.map(entry => "{entry}") == ["2001:db8::/38^48-48"]
  sim.bytes_allocated(() => { _ = registry.expand("RS-A") })
}

test "a set that names the same routes by 80 ranges costs about as much as with one" {
  ranges: List<Text> = List.filled_by(80, extra => "::/0^48-{48 + extra}")
  expect bytes_to_expand(ranges) < bytes_to_expand(["::/0^48"]) * 2
}

// The routes are a /38 of /48s, so any block up to that length holds them all.
data Overlap {
  block_length: Int where 0 <= it <= 38,
  shorter_by: Int where 0 <= it <= 10,
  longer_by: Int where 0 <= it <= 80,
}

fn Overlap.written(self) -> Text {
  block =
    Prefix.around(:ipv6, U128 { high: 0x2001_0db8 << 32 }, @block_length) else panic("too long")
  "{block}^{48 - @shorter_by}-{48 + @longer_by}"
}

test "however ranges overlap, each adds only its own small cost" (overlaps: List<Overlap>) {
  ranges = overlaps.map(overlap => overlap.written()) + ["::/0^48"]
  expect bytes_to_expand(ranges) <= bytes_to_expand(["::/0^48"]) + overlaps.size * 2000
}
