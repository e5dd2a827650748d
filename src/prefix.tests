import /tests/helpers { cidr }

test "a prefix prints as it was written" {
  text = each("0.0.0.0/0", "192.0.2.0/24", "255.255.255.255/32", "::/0", "2001:db8::/32", "::1/128")
  expect "{cidr(text)}" == text
}

test "every prefix reads back" (family: Family, high: u64, low: u64, length: Length) {
  prefix = Prefix.around(family, U128 { high, low }, length) else return
  expect Prefix.parse("{prefix}") == prefix
}

test "what isn't exactly one block is refused" {
  text = each("", "10.0.0.0", "10.1.0.0/8", "10.0.0.0/33", "10/8", "::/129", "::1/64", "::/-1")
  expect Prefix.parse(text) is none
}

expect cidr("2001:0DB8:0::/32") == cidr("2001:db8::/32")

test "a prefix contains itself and its more specifics" {
  block = cidr("10.0.0.0/8")
  expect block.contains(block) and block.contains(cidr("10.255.255.255/32"))
  expect not block.contains(cidr("10.0.0.0/7")) and not block.contains(cidr("11.0.0.0/8"))
}

test "the families never mix, even where their bits are the same" {
  expect not cidr("10.0.0.0/8").contains(cidr("a00::/8"))
  expect not cidr("0.0.0.0/0").contains(cidr("::ffff:10.0.0.0/104"))
  expect join_halves(cidr("0.0.0.0/1"), cidr("8000::/1")) is none
}

test "only the two halves of a block join" {
  expect join_halves(cidr("10.0.0.0/24"), cidr("10.0.1.0/24")) == cidr("10.0.0.0/23")
  expect join_halves(cidr("0.0.0.0/1"), cidr("128.0.0.0/1")) == cidr("0.0.0.0/0")
  expect join_halves(cidr("::/65"), cidr("::8000:0:0:0/65")) == cidr("::/64")
  expect join_halves(cidr("::/128"), cidr("::1/128")) == cidr("::/127")
  expect join_halves(cidr("10.0.1.0/24"), cidr("10.0.2.0/24")) is none
  expect join_halves(cidr("10.0.0.0/24"), cidr("10.0.0.0/24")) is none
  expect join_halves(cidr("10.0.0.0/24"), cidr("10.0.1.0/25")) is none
}
