import u128 { U128 }
import /tests/helpers { cidr, filter_of }

fn commands_for(prefixes: Str) -> Text { filter_of(prefixes).commands("CUST") }

test "each form of range has its own words" {
  prefixes = "10.0.0.0/8 10.2.0.0/23 10.2.0.0/24 10.2.1.0/24 2001:db8::/48 2001:db8:1::/48"
  expect commands_for(prefixes).lines() == [
    "no ip prefix-list CUST",
    "ip prefix-list CUST permit 10.0.0.0/8",
    "ip prefix-list CUST permit 10.2.0.0/23 le 24",
    "no ipv6 prefix-list CUST",
    "ipv6 prefix-list CUST permit 2001:db8::/47 ge 48 le 48",
  ]
}

test "a family with no prefixes denies everything" {
  expect commands_for("").lines() == [
    "no ip prefix-list CUST",
    "ip prefix-list CUST deny 0.0.0.0/0 le 32",
    "no ipv6 prefix-list CUST",
    "ipv6 prefix-list CUST deny ::/0 le 128",
  ]
}

test "a list's name can't change a command" {
  name = each("", "A permit 0.0.0.0/0", "A\nreload", "A?", "A!")
  expect Filter.of([]).commands(name) fails BadListName { .. }
  expect Filter.of([]).commands("AS1:AS-A_in.v2") succeeds
}

// Decides as a router does, from the text alone: the first line that matches wins.
fn router_accepts(commands: Str, route: Prefix) -> Bool {
  for line in commands.lines() {
    words = line.words().list()
    if words[0] != (if route.family == :ipv4 { "ip" } else { "ipv6" }) { continue }
    block = cidr(words[4])
    (low, high) = match words[5..] {
      [] => (Int(block.length), Int(block.length))
      ["le", le] => (Int(block.length), number_above(block.length, le))
      ["ge", ge, "le", le] => (number_above(block.length, ge), number_above(block.length, le))
      else => panic("the router refuses the line")
    }

    if block.contains(route) and low <= route.length <= high { return words[3] == "permit" }
  }

  false
}

fn number_above(length: Int, word: Str) -> Int {
  if word.to_int() is some(number) and number > length { number } else { panic("bad range") }
}

test "a router accepts exactly the registered prefixes" (picks: u16) {
  (family, length) = each((Family.ipv4, 0), (:ipv4, 29), (:ipv6, 63), (:ipv6, 125))
  candidates = four_levels(family, length)
  var chosen = List<Prefix>()
  for bit, prefix in candidates {
    if (Int(picks) >> bit) & 1 == 0 { chosen.push(prefix) }
  }

  commands = Filter.of(chosen).commands("CUST")
  for prefix in candidates + four_levels(family, if length == 0 { 4 } else { length - 4 }) {
    expect router_accepts(commands, prefix) == chosen.has(prefix)
  }
}

type Depth = Int where 0 <= it <= 6

// A prefix that's `depth` bits of `path` below a block, with all of its more specifics for the
// rest of `levels`, so that they merge into a range.
data Patch { family: Family, path: u8, depth: Depth, levels: Int where 1 <= it <= 3 }

// The block is the last one of this length, or for IPv4 of this length or 24, whichever is shorter.
fn Patch.prefixes(self, block_length: Int) -> List<Prefix> {
  top = min(block_length, @family.max_length - 8)
  var prefixes = List<Prefix>()
  for level in 0..@levels {
    for index in 0..1 << level {
      bits = ((Int(@path) >> (8 - @depth)) << level) + index
      length = top + @depth + level
      address = U128 { low: u64(bits) }.shl(128 - length).bit_not()
      prefixes.push(Prefix.around(@family, address, length) else panic("too long"))
    }
  }

  prefixes
}

test "a filter says what a router does, however its entries nest" (
  given: [Patch; 10],
  asked: [Patch; 10],
) {
  block_length = each(0, 60, 120)
  chosen = given.flat_map(patch => patch.prefixes(block_length))
  filter = Filter.of(chosen)
  commands = filter.commands("CUST")
  for route in chosen + asked.flat_map(patch => patch.prefixes(block_length)) {
    expect filter.permits(route) == chosen.has(route)
    expect filter.permits(route) == router_accepts(commands, route)
  }
}
