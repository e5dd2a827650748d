// Expands a customer's top set into a filter.

part of registry

// `sets` is the plain names of the top set and those below it, nearest first. The filter is built
// whatever the `problems`, so show them to someone who can get the sets mended. `refused` is the
// prefixes that the policy kept out: IPv4 first, then by address, then shortest first.
pub data Expansion {
  filter: Filter,
  sets: List<Text>,
  problems: List<Problem>,
  refused: List<Refusal> = [],
}

pub data UnknownSet { name: Text }

pub UnknownSet is Shown {
  fn text(self) -> Text {
    claim is_printable(result)

    printable("no source has a set named {@name}")
  }
}

// The source that was named, or else the first with this set, has it only in skipped objects, and
// `place` is the first of them.
pub data DamagedSet { name: Text, place: Place }

pub DamagedSet is Shown {
  fn text(self) -> Text {
    claim is_printable(result)

    printable("{@name} is damaged at {@place}")
  }
}

pub data ExcludedSet { name: Text }

pub ExcludedSet is Shown {
  fn text(self) -> Text {
    claim is_printable(result)

    printable("the policy excludes {@name}")
  }
}

// Builds the filter for an as-set or a route-set, such as AS-CUST or RIPE::AS-CUST. An unknown,
// unavailable, damaged or excluded set fails, since an empty filter would drop all of the
// customer's routes. So does one that's over a cap, since cutting it down would drop some.
pub fn Registry.expand(self, top_set: Str, policy: Policy = Policy.empty()) -> Expansion
    fails UnknownSet | UnavailableSet | DamagedSet | ExcludedSet | OverCap uses nothing {
  spec asked = top_set.upper_ascii()

  claim if policy.excludes(plain_name(asked)) {
    fails ExcludedSet { name: asked }
  } else if @look_up(asked) is :damaged(place) {
    fails DamagedSet { name: asked, place }
  } else if @look_up(asked) is :unavailable(set) {
    fails UnavailableSet(failure) and failure == set
  } else if @look_up(asked) is :unknown {
    fails UnknownSet { name: asked }
  } else {
    any sets: List<Text>, admitted: List<Prefix> {
      @reaches_exactly(plain_name(asked), policy, sets)
        and @admits_exactly(sets, policy, admitted)
        and if policy.is_over_cap(admitted, :ipv4) or policy.is_over_cap(admitted, :ipv6) {
          fails OverCap(over) and policy.is_exceeded_as(admitted, over)
        } else {
          succeeds
        }
    }
  }

  claim if succeeds { @reaches_exactly(plain_name(asked), policy, result.sets) }
  claim if succeeds {
    every prefix: Prefix {
      result.filter.permits(prefix) == @admits(result.sets, policy, prefix)
    }
  }

  // No way of writing a name lets in an excluded set, or one that's registered with a source in
  // its name.
  claim if succeeds {
    every set in result.sets { not policy.excludes(plain_name(set)) and not has_source(set) }
  }

  // Each prefix that the sets name is either let in or listed as refused, and never both.
  claim if succeeds {
    every prefix: Prefix {
      (any refusal in result.refused { refusal.prefix == prefix })
        == (not result.filter.permits(prefix)
          and any route: Route { route.prefix == prefix and @registers(result.sets, route) })
    }
  }

  claim if succeeds {
    are_in_order(result.refused) and any named: List<Route> {
      (every route: Route { named.has(route) == @registers(result.sets, route) })
        and every refusal in result.refused { policy.explains(refusal, named) }
    }
  }

  // However the filter's entries are merged, a router takes nothing in a barred range, and no more
  // routes than a cap.
  claim if succeeds {
    every prefix: Prefix {
      if result.filter.permits(prefix) { not policy.has_range_for(prefix) }
    }
  }

  claim if succeeds {
    every family: Family, taken: List<Prefix> {
      if taken.all_distinct(prefix => prefix)
          and (every prefix in taken { prefix.family == family and result.filter.permits(prefix) })
          and policy.cap(family) is some(cap) {
        taken.size <= cap
      }
    }
  }

  claim if succeeds { @reports_members(result.sets, policy, result.problems) }
  claim terminates

  written = top_set.upper_ascii()
  top = plain_name(written)
  if policy.excludes(top) { fail ExcludedSet { name: written } }
  match @look_up(written) {
    :damaged(place) => fail DamagedSet { name: written, place }
    :unavailable(set) => fail set
    :unknown => fail UnknownSet { name: written }
    :found => {}
  }

  (sets, links) = @sets_under(top, policy)
  (admitted, refused) = policy.judge(@routes_of_sets(sets))
  policy.check_caps(admitted)
  prove every family: Family, taken: List<Prefix> {
    if taken.all_distinct(prefix => prefix)
        and every prefix in taken { prefix.family == family and admitted.has(prefix) } {
      taken.size <= admitted.count(prefix => prefix.family == family)
    }
  } by {
    no_more_than_counted(taken, admitted, family)
  }

  problems = cycles_among(sets, links) + @member_problems(sets, policy)
  Expansion { filter: Filter.of(admitted), sets, problems, refused }
}

// Whether the sets name a route object for this prefix that the policy doesn't bar.
spec fn Registry.admits(self, sets: [Text], policy: Policy, prefix: Prefix) -> Bool {
  any route: Route {
    route.prefix == prefix and @registers(sets, route) and not policy.bars(route)
  }
}

// Whether `prefixes` is those that get in, each listed once.
spec fn Registry.admits_exactly(self, sets: [Text], policy: Policy, prefixes: [Prefix]) -> Bool {
  prefixes.all_distinct(prefix => prefix)
    and every prefix: Prefix { prefixes.has(prefix) == @admits(sets, policy, prefix) }
}

spec fn Registry.registers(self, sets: [Text], route: Route) -> Bool {
  any set in sets {
    any member in @members(set) { @names(member, route) }
  }
}

// Large sets list the same AS or range many times over, so each is looked up only once. A member
// that's a set names no route itself.
fn Registry.routes_of_sets(self, sets: [Text]) -> List<Route> {
  claim every route: Route { result.has(route) == @registers(sets, route) }

  var listed = Set<Member>()
  for at, set in sets {
    invariant every member: Member {
      listed.has(member)
        == (member is not :set(_) and any earlier in sets[..at] { @members(earlier).has(member) })
    }

    for member in @members(set) {
      if member is not :set(_) { listed.add(member) }
    }
  }

  @routes_of_members(listed.keys())
}
