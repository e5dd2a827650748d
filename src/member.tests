import ./entry { range }

test "any set can list AS numbers and as-sets" {
  kind = each(SetKind.all)
  expect Member.parse("AS4294967295", kind) == :origin(4294967295)
  name = each("AS-A", "AS64500:AS-A_1", "AS-A:AS64500")
  expect Member.parse(name, kind) == :set(name)
}

test "only a route-set can list route-sets and prefixes" {
  expect Member.parse("AS1:RS-A", :route_set) == :set("AS1:RS-A")
  expect Member.parse("2001:DB8::/32^48", :route_set) == :routes(range("2001:db8::/32^48"))
  text = each("AS1:RS-A", "10.0.0.0/8")
  expect Member.parse(text, :as_set) == :unsupported(text)
}

test "anything else is kept, to be reported" {
  text = each("AS4294967296", "AS", "AS+1", "64500", "AS1:AS2", "RS-A^+", "AS1^24", "10.1.0.0/8")
  expect Member.parse(text, :route_set) == :unsupported(text)
}

test "every AS number reads back" (number: u32) { expect parse_as_number("AS{number}") == number }

test "a source is cut from the front of a set's name" {
  source = each("RIPE", "RIPE-NONAUTH", "LEVEL3", "_", "AS1", "AS-A", "RS-A")
  name = each("AS-A", "RS-A", "AS1:AS-A:AS2", ":AS-A")
  text = "{source}::{name}"
  expect cut_source(text) is some((front, back)) and front == source and back == name
  expect plain_name(text) == name
}

test "any other text has no source" {
  text = each(
    "",
    "AS-A",
    "AS1:AS-A",
    "::AS-A",
    "RIPE::",
    "RIPE:AS-A",
    "RIPE::AS1",
    "AS-A::B",
    "RIPE::AS-A^+",
    "RIPE::RADB::AS-A",
    "RIPE::AS-A::",
    "RIPE::::AS-A",
    "AS1:RIPE::AS-A",
    "RIPE.NET::AS-A",
    "RIPE ::AS-A",
    "RÍPE::AS-A",
    "2001::/32",
  )

  expect cut_source(text) is none and plain_name(text) == text
}

test "the plain name decides a member's kind, even if its source looks like a set" {
  source = each("RIPE", "AS-A", "RS-A")
  expect Member.parse("{source}::AS-B", each(SetKind.all)) == :set("{source}::AS-B")
  expect Member.parse("{source}::RS-B", :route_set) == :set("{source}::RS-B")
  expect Member.parse("{source}::RS-B", :as_set) == :unsupported("{source}::RS-B")
}
