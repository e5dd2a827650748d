// The package's fakes stand in for both the mirror and the file.
with prefixfilter

test "a customer's filter is saved, and their missing set reported" {
  Mirror.add_set("RIPE", "AS-EXAMPLE", ["AS64500", "AS-CLOSED"])
  Mirror.add_route("RIPE", "192.0.2.0/24", "AS64500")
  expect save_filter("AS-EXAMPLE", ["RIPE"])
    == ["AS-EXAMPLE lists AS-CLOSED, which isn't registered"]
  expect Output.text is some(text) and text.contains("AS-EXAMPLE permit 192.0.2.0/24\n")
}

test "an unknown set leaves the old filter alone" {
  Mirror.add_route("RIPE", "192.0.2.0/24", "AS64500")
  expect save_filter("AS-EXAMPEL", ["RIPE"]) fails prefixfilter.UnknownSet { .. }
  expect Output.text is none
}
