// Asks large filters about a million routes, as an operator does with a full table. Customers
// choose what's in a filter, so no shape of one may be slow.

import prefixfilter { Family, Filter, Prefix }
import random
import u128 { U128 }

const time_limit = 10s

// A crowded table has the same first 8 bits in every IPv4 address, and 100 in every IPv6 one, so
// its prefixes nest deeply and merge into ranges.
table Shape   | ipv4_lengths: (Int, Int) | ipv6_lengths: (Int, Int) | is_crowded: Bool {
  one_length  | (24, 24)                 | (48, 48)                 | false
  internet    | (8, 24)                  | (16, 48)                 | false
  all_lengths | (0, 32)                  | (0, 128)                 | false
  crowded     | (0, 32)                  | (0, 128)                 | true
}

fn Shape.draw(self, edit rng: random.Rng, family: Family) -> Prefix {
  ((shortest, longest), shared_bits) = match family {
    :ipv4 => (@ipv4_lengths, 8)
    :ipv6 => (@ipv6_lengths, 100)
  }

  var address = U128 { high: rng.next(), low: rng.next() }
  if @is_crowded { address = address.shr(shared_bits).bit_not() }
  length = shortest + rng.below(longest - shortest + 1)
  Prefix.around(family, address, length) else panic("too long")
}

// Returns a million different prefixes, of which 800,000 are IPv4.
fn Shape.routes(self) -> List<Prefix> {
  var rng = random.new(1), routes = Set<Prefix>()
  while routes.size < 800_000 { routes.add(@draw(edit rng, :ipv4)) }
  while routes.size < 1_000_000 { routes.add(@draw(edit rng, :ipv6)) }
  routes.keys()
}

data Unexpected { what: Text }

// Builds a filter of one route in every `step`, and asks it about them all.
fn check_filter(name: Str, routes: [Prefix], step: Int) {
  start = Clock.monotonic()
  filter = Filter.of(List.filled_by(routes.size / step, at => routes[at * step]))
  for at, route in routes {
    if filter.permits(route) != (at % step == 0) {
      fail Unexpected { what: "{name}, 1 in {step}: the wrong answer for {route}" }
    }

    if (at + 1) % 1000 == 0 and Clock.monotonic() - start > time_limit {
      fail Unexpected { what: "{name}, 1 in {step}: only {at + 1} answers in {time_limit}" }
    }
  }

  Console.print("{name}, 1 in {step}: {Clock.monotonic() - start}")
}

fn main() {
  for shape in Shape.all {
    routes = shape.routes()
    for step in [10, 1] { check_filter(shape.name, routes, step) }
  }
}
