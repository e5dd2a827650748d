import ./entry { range }
import /tests/helpers { cidr }

const registered = "10.1.0.0/16 11.0.0.0/16 10.0.0.0/8 a00::/16 10.255.255.255/32 9.255.0.0/16"

fn found(entries: Str) -> Text {
  index = RouteIndex.of(registered.words().map(text => Route { prefix: cidr(text), origin: 1 }))
  index.matching(entries.words().map(range)).map(route => "{route.prefix}").join(" ")
}

test "a plain prefix finds only itself" {
  expect found("10.0.0.0/8") == "10.0.0.0/8"
  expect found("10.0.0.0/16") == ""
}

test "a range finds what's inside it, up to its last address" {
  expect found("10.0.0.0/8^+") == "10.0.0.0/8 10.1.0.0/16 10.255.255.255/32"
  expect found("10.0.0.0/8^16-24") == "10.1.0.0/16"
  expect found("::/0^+") == "a00::/16"
}

test "ranges that overlap find each prefix once" {
  expect found("11.0.0.0/8^16 10.0.0.0/7^16 10.0.0.0/8^8-16 10.1.0.0/16")
    == "10.0.0.0/8 10.1.0.0/16 11.0.0.0/16"
}

test "a prefix is found with each of its origins" {
  routes: List<Route> = [
    Route { prefix: cidr("10.0.0.0/8"), origin: 2 },
    Route { prefix: cidr("11.0.0.0/8"), origin: 3 },
    Route { prefix: cidr("10.0.0.0/8"), origin: 1 },
  ]

  expect RouteIndex.of(routes).matching([range("10.0.0.0/8")]) == [routes[0], routes[2]]
}

expect RouteIndex.of([]).matching([range("0.0.0.0/0^+")]).is_empty()
