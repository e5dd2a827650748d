// Expands a customer's sets under the operator's policy.

import prefixfilter { BadPolicyEntry, Policy }

test "a policy fails, naming its first bad entry" {
  entry = each("10.0.0.1/8", "10.0.0.0/8^7", "AS3^+", "AS4294967296", "UPSTREAM", "")
  expect Policy.new(["AS3", entry, "junk"]) fails BadPolicyEntry { entry }
}
