import ./entry { range }

test "entries are sets, AS numbers and ranges, in either case, and may repeat" {
  policy = Policy.new(["as-a", "AS1:rs-B", "as3", "2001:DB8::/32^+", "10.0.0.0/8", "AS-A", "AS3"])
  expect policy.sets.keys() == ["AS-A", "AS1:RS-B"] and policy.origins.keys() == [3]
  expect policy.ranges.entries == [range("2001:db8::/32^+"), range("10.0.0.0/8")]
}

test "a source in an entry is ignored" {
  policy = Policy.new(["arin::as-a", "RIPE::AS-A", "RIPE::AS1:RS-B", "RIPE::RADB::AS-C"])
  expect policy.sets.keys() == ["AS-A", "AS1:RS-B", "RIPE::RADB::AS-C"]
  entry = each("RIPE::AS1", "RIPE::10.0.0.0/8", "RIPE::")
  expect Policy.new([entry]) fails BadPolicyEntry { entry }
}

test "an entry is one member, and a bad one is named as it was given" {
  entry = each("upstream", " AS1", "AS1\n", "AS1,AS2", "AS-A AS-B", "rs-a^+", "10.0.0.0")
  expect Policy.new([entry]) fails BadPolicyEntry { entry }
}

expect "{BadPolicyEntry { entry: "AS1\r" }}"
  == "the policy's entry \"AS1\u{fffd}\" isn't a set's name, an AS number, a prefix or a range"
