import u128 { U128 }
import /tests/helpers { cidr, filter_of, listed }

fn aggregated(prefixes: Str) -> Text { listed(filter_of(prefixes)) }

expect aggregated("") == ""

test "neighbors become one entry, which doesn't let in the block around them" {
  expect aggregated("10.0.3.0/24 10.0.0.0/24 10.0.2.0/24 10.0.1.0/24") == "10.0.0.0/22^24-24"
  expect aggregated("2001:db8::/48 2001:db8:1::/48") == "2001:db8::/47^48-48"
}

test "neighbors that don't fill a block stay apart" {
  expect aggregated("10.0.1.0/24 10.0.2.0/24") == "10.0.1.0/24 10.0.2.0/24"
  expect aggregated("10.0.0.0/24 10.0.1.0/24 10.0.2.0/24") == "10.0.0.0/23^24-24 10.0.2.0/24"
}

test "a block and its halves become one range" {
  expect aggregated("10.0.0.0/24 10.0.1.0/24 10.0.0.0/23") == "10.0.0.0/23^23-24"
  expect aggregated("0.0.0.0/0 0.0.0.0/1 128.0.0.0/1") == "0.0.0.0/0^0-1"
  expect aggregated("::/127 ::/128 ::1/128") == "::/127^127-128"
}

test "a range never spans a length that isn't registered" {
  expect aggregated("10.0.0.0/22 10.0.0.0/24 10.0.1.0/24 10.0.2.0/24 10.0.3.0/24")
    == "10.0.0.0/22 10.0.0.0/22^24-24"
}

test "a more specific prefix isn't swallowed by the one around it" {
  expect aggregated("10.0.0.0/8 10.1.0.0/16") == "10.0.0.0/8 10.1.0.0/16"
}

expect aggregated("10.0.0.0/24 10.0.0.0/24 10.0.1.0/24 10.0.1.0/24") == "10.0.0.0/23^24-24"
expect aggregated("8000::/1 0.0.0.0/1") == "0.0.0.0/1 8000::/1"

test "a filter of nested prefixes permits those, and none between or around them" {
  given = """
    0.0.0.0/0 10.0.0.0/8 10.0.0.0/24 10.0.1.0/24 10.0.0.128/25 10.128.0.0/9 255.255.255.255/32
    2001:db8::/32
    """.words()
    .map(cidr)

  others = "10.0.0.0/9 10.0.0.0/23 10.0.0.0/25 10.0.2.0/24 255.255.255.254/32 ::/0 2001:db8::/33"
  filter = Filter.of(given)
  for prefix in given { expect filter.permits(prefix) }
  for prefix in others.words().map(cidr) { expect not filter.permits(prefix) }
}

// Returns the 15 prefixes in the top four levels of the last block of this length.
fn four_levels(family: Family, length: Int) -> List<Prefix> {
  var prefixes = List<Prefix>()
  for depth in 0..4 {
    for index in 0..1 << depth {
      address = U128 { low: u64(index) }.shl(128 - length - depth).bit_not()
      prefixes.push(Prefix.around(family, address, length + depth) else panic("too long"))
    }
  }

  prefixes
}

test "each prefix is matched by one entry if it's registered, and else by none" (picks: u16) {
  (family, length) = each((Family.ipv4, 0), (:ipv4, 29), (:ipv6, 0), (:ipv6, 63), (:ipv6, 125))
  candidates = four_levels(family, length)
  var chosen = List<Prefix>()
  for bit, prefix in candidates {
    if (Int(picks) >> bit) & 1 == 0 { chosen.push(prefix) }
  }

  filter = Filter.of(chosen)
  entries = filter.entries(family)
  for prefix in candidates {
    expect entries.count(entry => entry.matches(prefix)) == chosen.count(other => other == prefix)
  }

  // The entries stand for nothing outside the candidates, since their sizes add up.
  expect entries.sum(prefix_count) == chosen.size
  expect Filter.of(chosen.reversed() + chosen) == filter
}

fn prefix_count(entry: Entry) -> Int {
  (2 << (entry.max_length - entry.prefix.length)) - (1 << (entry.min_length - entry.prefix.length))
}
