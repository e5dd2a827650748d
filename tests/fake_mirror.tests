// Importers mix text that they put with objects that they add one by one.

import prefixfilter { Mirror, UnknownSet }

with prefixfilter

// Returns the set's entries, and expects that nothing is wrong with it or with the mirror.
fn entries(set: Str) -> List<Text> {
  registry = prefixfilter.load(["RIPE"])
  expansion = registry.expand(set)
  expect registry.skipped.is_empty() and expansion.problems.is_empty()
  (expansion.filter.ipv4 + expansion.filter.ipv6).map(entry => "{entry}")
}

test "text in objects.db and an added route leave each other alone, in either order" {
  is_route_first = each(false, true)
  if is_route_first { Mirror.add_route("RIPE", "192.0.2.0/24", "AS1") }
  Mirror.put("RIPE", "objects.db", "as-set: AS-A\nmembers: AS1")
  if not is_route_first { Mirror.add_route("RIPE", "192.0.2.0/24", "AS1") }
  expect entries("AS-A") == ["192.0.2.0/24"]

  Mirror.put("RIPE", "objects.db", "as-set: AS-B\nmembers: AS1")
  expect entries("AS-A") fails UnknownSet { name: "AS-A" }
  expect entries("AS-B") == ["192.0.2.0/24"]
}
