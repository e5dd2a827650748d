import u128 { U128 }
import ./entry { range }
import ./prefix { Family }
import /tests/helpers { cidr }

fn list_of(entries: [Entry]) -> RangeList {
  var list = RangeList.new()
  for entry in entries { list.push(entry) }

  list
}

fn first_of(entries: Str, route: Str) -> Entry? {
  list_of(entries.words().map(range)).first_match(cidr(route))
}

test "a bare prefix matches only itself" {
  expect first_of("0.0.0.0/0", "0.0.0.0/0") == range("0.0.0.0/0")
  expect first_of("0.0.0.0/0", each("0.0.0.0/1", "10.0.0.0/8", "::/0")) is none
}

test "the earliest range wins, whether it's wider or narrower" {
  (first, second) = each(
    ("10.0.0.0/8^+", "10.1.0.0/16"),
    ("10.1.0.0/16", "10.0.0.0/8^+"),
    ("10.0.0.0/8^16-17", "10.0.0.0/8^15-16"),
  )

  expect first_of("10.0.0.0/8^17-32 {first} {second} {first}", "10.1.0.0/16") == range(first)
}

test "a range reaches its family's last and longest prefix" {
  expect first_of("::/0^+ 0.0.0.0/0^32", "255.255.255.255/32") == range("0.0.0.0/0^32")
  expect first_of("0.0.0.0/0^+ ::/0^128", "ffff::1/128") == range("::/0^128")
}

// Prefixes of up to three bits often nest.
type Short = Int where 0 <= it <= 3

data Block { family: Family, leading_bits: Int where 0 <= it < 8, length: Short }

fn Block.prefix(self) -> Prefix {
  Prefix.around(@family, U128 { high: u64(@leading_bits) << 61 }, @length) else panic("too long")
}

test "it finds what a search from the start does" (drawn: List<(Block, Short, Short)>, at: Block) {
  entries = drawn.map(((block, skipped, more)) => {
    range("{block.prefix()}^{block.length + skipped}-{block.length + skipped + more}")
  })

  route = at.prefix()
  expect list_of(entries).first_match(route) == entries.first_where(entry => entry.matches(route))
}
