// Decides which of a customer's prefixes get in, and why the others don't.

part of policy

pub type Reason =
  | range(Entry)  // This is the policy's first prefix or range that matches.
  | origin(u32)   // None matches, and this is the lowest origin of the named route objects.

pub data Refusal { prefix: Prefix, reason: Reason }

pub Refusal is Shown {
  fn text(self) -> Text {
    match @reason {
      :range(entry) => "{@prefix} is refused, since the policy bars {entry}"
      :origin(number) => "{@prefix} is refused, since the policy bars AS{number}"
    }
  }
}

internal spec fn Policy.bars(self, route: Route) -> Bool {
  @origins.has(route.origin) or @has_range_for(route.prefix)
}

internal spec fn Policy.has_range_for(self, prefix: Prefix) -> Bool {
  any entry in @ranges.entries { entry.matches(prefix) }
}

// Whether this is the reason to give for a refused prefix, if `routes` are the named route objects.
internal spec fn Policy.explains(self, refusal: Refusal, routes: [Route]) -> Bool {
  match refusal.reason {
    :range(entry) => is_first_match(@ranges.entries, refusal.prefix, entry)
    :origin(lowest) => not @has_range_for(refusal.prefix)
      and routes.has(Route { prefix: refusal.prefix, origin: lowest })
      and every route in routes {
        if route.prefix == refusal.prefix { lowest <= route.origin }
      }
  }
}

// Whether they're IPv4 first, then by address, then shortest first, with no prefix twice.
pub spec fn are_in_order(refused: [Refusal]) -> Bool {
  every i in 0..refused.size {
    every j in 0..i {
      (earlier, later) = (refused[j].prefix, refused[i].prefix)
      if earlier.family != later.family {
        earlier.family == :ipv4
      } else {
        earlier.address < later.address
          or earlier.address == later.address and earlier.length < later.length
      }
    }
  }
}

// Splits the prefixes of these route objects into those that get in and those that are refused.
internal fn Policy.judge(self, routes: [Route]) -> (List<Prefix>, List<Refusal>) {
  claim every prefix: Prefix {
    result.0.has(prefix) == any route in routes { route.prefix == prefix and not @bars(route) }
  }

  claim every prefix: Prefix {
    (any refusal in result.1 { refusal.prefix == prefix })
      == (not result.0.has(prefix) and any route in routes { route.prefix == prefix })
  }

  claim every refusal in result.1 { @explains(refusal, routes) }
  claim result.0.all_distinct(prefix => prefix) and are_in_order(result.1)

  var admitted = List<Prefix>(), reasons = Map<Prefix, Reason>()
  for at, route in routes {
    invariant every prefix: Prefix {
      admitted.has(prefix)
        == any earlier in routes[..at] { earlier.prefix == prefix and not @bars(earlier) }
    }

    invariant every prefix: Prefix {
      reasons.has(prefix)
        == any earlier in routes[..at] { earlier.prefix == prefix and @bars(earlier) }
    }

    invariant every prefix: Prefix {
      if reasons.get(prefix) is some(reason) and not admitted.has(prefix) {
        @explains(Refusal { prefix, reason }, routes[..at])
      }
    }

    if @ranges.first_match(route.prefix) is some(entry) {
      reasons[route.prefix] = :range(entry)
    } else if not @origins.has(route.origin) {
      admitted.push(route.prefix)
    } else if not (reasons.get(route.prefix) is some(:origin(lowest)) and lowest < route.origin) {
      reasons[route.prefix] = :origin(route.origin)
    }
  }

  // One route object that isn't barred is enough, however many others are.
  spec barred = reasons
  for at, prefix in admitted {
    invariant every other: Prefix {
      reasons.get(other) == if admitted[..at].has(other) { none } else { barred.get(other) }
    }

    reasons.swap_remove(prefix)
  }

  (without_repeats(admitted), in_order(reasons))
}

// This is faster than a Set, since `Filter.of` also sorts `by_length`, and then finds that done.
fn without_repeats(take prefixes: List<Prefix>) -> List<Prefix> {
  claim every prefix: Prefix { result.has(prefix) == (old prefixes).has(prefix) }
  claim result.all_distinct(prefix => prefix)

  prefixes.sort_by(prefix => prefix.by_length())
  prefixes.dedup()
  prefixes
}

fn in_order(reasons: Map<Prefix, Reason>) -> List<Refusal> {
  claim every refusal: Refusal {
    result.has(refusal) == (reasons.get(refusal.prefix) == refusal.reason)
  }

  claim are_in_order(result)

  var refused = reasons.map((prefix, reason) => Refusal { prefix, reason })
  refused.sort_by(refusal => refusal.prefix.by_address())
  refused
}
