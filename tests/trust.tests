// Which set counts, when several sources or dumps have one of the same name.

import prefixfilter { Mirror }
import ./helpers { listed, load_with_stranger, skipped }

with prefixfilter

test "the caller's order says which source's set counts" {
  Mirror.add_set("RIPE", "AS-A", [])
  Mirror.add_set("RADB", "AS-A", ["AS-B"])
  Mirror.add_set("RADB", "AS-B", [])
  expect prefixfilter.load(["RIPE", "RADB"]).expand("AS-A").sets == ["AS-A"]
  expect prefixfilter.load(["RADB", "RIPE"]).expand("AS-A").sets == ["AS-A", "AS-B"]
}

test "dumps are read in order of name, however they're listed" {
  Mirror.put("RIPE", "b.db", "as-set: AS-A\n")
  Mirror.put("RIPE", "a.db", "as-set: AS-A\n")
  expect skipped(prefixfilter.load(["RIPE"])) == ["RIPE/b.db:1"]
}

test "an old copy of a dump counts, and its set wins if its name sorts first" {
  Mirror.put("RIPE", "a-2026.db", "as-set: AS-A\nmembers: AS2")
  registry = load_with_stranger("as-set: AS-A / members: AS1")
  expect listed(registry.expand("AS-A").filter) == "198.51.100.0/24"
  expect skipped(registry) == ["RIPE/a.db:1"]
}
