// Asks large filters about a million routes, as an operator does with a full table.

import prefixfilter { Family, Filter, Prefix }
import random
import u128 { U128 }

const time_limit = 10s

data Unexpected { what: Text }

// Adds prefixes of this length at random addresses, until there are `total` different ones.
fn scatter(edit table: Set<Prefix>, edit rng: random.Rng, family: Family, length: Int, total: Int) {
  while table.size < total {
    address = U128 { high: rng.next(), low: rng.next() }
    table.add(Prefix.around(family, address, length) else panic("too long"))
  }
}

// Builds a filter of one route in every `step`, and asks it about them all.
fn check_filter(name: Str, routes: [Prefix], step: Int) {
  start = Clock.monotonic()
  filter = Filter.of(List.filled_by(routes.size / step, at => routes[at * step]))
  for at, route in routes {
    if filter.permits(route) != (at % step == 0) {
      fail Unexpected { what: "{name}, 1 in {step}: the wrong answer for {route}" }
    }

    if (at + 1) % 1000 == 0 and Clock.monotonic() - start > time_limit {
      fail Unexpected { what: "{name}, 1 in {step}: only {at + 1} answers in {time_limit}" }
    }
  }

  Console.print("{name}, 1 in {step}: {Clock.monotonic() - start}")
}

fn main() {
  var rng = random.new(1), table = Set<Prefix>()
  scatter(edit table, edit rng, :ipv4, 24, total: 800_000)
  scatter(edit table, edit rng, :ipv6, 48, total: 1_000_000)
  routes = table.keys()
  for step in [10, 1] { check_filter("/24s and /48s", routes, step) }
}
