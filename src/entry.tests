import /tests/helpers { cidr }

pub fn range(text: Str) -> Entry { Entry.parse(text) else panic("not an entry") }

test "each range operator gives its lengths" {
  expect "{range("10.0.0.0/8")}" == "10.0.0.0/8"
  expect "{range("10.0.0.0/8^-")}" == "10.0.0.0/8^9-32"
  expect "{range("10.0.0.0/8^+")}" == "10.0.0.0/8^8-32"
  expect "{range("10.0.0.0/8^16")}" == "10.0.0.0/8^16-16"
  expect "{range("10.0.0.0/8^16-24")}" == "10.0.0.0/8^16-24"
  expect "{range("2001:db8::/32^+")}" == "2001:db8::/32^32-128"
}

test "a range has to lie between the prefix's length and its family's maximum" {
  text = each("10.0.0.0/8^7-9", "10.0.0.0/8^24-33", "10.0.0.0/8^24-16", "10.0.0.1/32^-", "::/0^129")
  expect Entry.parse(text) is none
}

test "a malformed operator is refused" {
  operator = each("", "x", "16-", "-16", "+16", "16-20-24", "+^+", "18446744073709551615")
  expect Entry.parse("10.0.0.0/8^{operator}") is none
}

test "an entry matches only its own lengths, inside its own prefix" {
  entry = range("10.0.0.0/8^16-24")
  expect entry.matches(cidr("10.1.0.0/16")) and entry.matches(cidr("10.255.255.0/24"))
  expect not entry.matches(cidr(each("10.0.0.0/8", "10.0.0.0/15", "10.0.0.0/25", "11.0.0.0/16")))
}

test "entries merge across a block, or along their lengths" {
  expect merge(range("10.0.0.0/24"), range("10.0.1.0/24")) == range("10.0.0.0/23^24")
  expect merge(range("10.0.0.0/23"), range("10.0.0.0/23^24")) == range("10.0.0.0/23^23-24")
}

test "entries don't merge if that would let in a prefix between them" {
  expect merge(range("10.0.0.0/22"), range("10.0.0.0/22^24")) is none
  expect merge(range("10.0.0.0/24"), range("10.0.1.0/24^24-25")) is none
}
