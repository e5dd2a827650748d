// Combines several sources into one registry.

part of registry

// Routes count from every source. A set comes from the first source that has one of its name, so
// that nobody can add to it by registering that name in a less trusted one.
pub fn combine(take sources: List<Source>) -> Registry {
  claim is_made_of(result, sources)

  var sets = Map<Text, List<Member>>(), origins = Map<u32, List<Prefix>>()
  var prefixes = List<Prefix>(), skipped = List<Place>()
  for at, source in take sources {
    invariant are_sets_of(sets, (old sources)[..at])

    // What the earlier sources gave an AS number outlasts the later ones.
    invariant are_origins_of(origins, (old sources)[..at])
    invariant every prefix: Prefix {
      prefixes.has(prefix) == has_prefix((old sources)[..at], prefix)
    }

    invariant skipped == (old sources)[..at].flat_map(earlier => earlier.skipped)

    add_sets(edit sets, source)
    add_origins(edit origins, source)
    add_prefixes(edit prefixes, source)
    skipped.extend(source.skipped)
  }

  Registry { sets, origins, routes: RouteIndex.of(prefixes), skipped }
}

// Whether the registry has all that these sources do, and nothing else.
pub spec fn is_made_of(registry: Registry, sources: [Source]) -> Bool {
  are_sets_of(registry.sets, sources)
    and are_origins_of(registry.origins, sources)
    and (every prefix: Prefix { registry.routes.has(prefix) == has_prefix(sources, prefix) })
    and registry.skipped == sources.flat_map(source => source.skipped)
}

// Whether these are the sources' sets, each with the members that it has in the first of them.
spec fn are_sets_of(sets: Map<Text, List<Member>>, sources: [Source]) -> Bool {
  (every name: Text {
    sets.has(name) == any source in sources { source.has_set(name) }
  })
    and every name: Text {
      every i, source in sources {
        if source.has_set(name) and every j in 0..i { not sources[j].has_set(name) } {
          every member: Member { sets[name].has(member) == source.has_member(name, member) }
        }
      }
    }
}

// Whether each of the registry's sets is from the first source whose dumps give a set that name.
pub spec fn heeds_trust(registry: Registry, sources: [Source]) -> Bool {
  every name: Text {
    every i, source in sources {
      is_first = source.mentions_set(name) and every j in 0..i { not sources[j].mentions_set(name) }
      if is_first and registry.sets.has(name) {
        source.has_set(name) and every member: Member {
          registry.sets[name].has(member) == source.has_member(name, member)
        }
      }
    }
  }
}

// Whether these are the sources' AS numbers, each with its routes from all of them.
spec fn are_origins_of(origins: Map<u32, List<Prefix>>, sources: [Source]) -> Bool {
  (every number: u32 {
    origins.has(number) == any source in sources { source.has_as(number) }
  })
    and every route: Route {
      has_route(origins, route) == any source in sources { source.routes.has(route) }
    }
}

// Whether a set that lists the route's origin gets its prefix.
pub spec fn has_route_object(registry: Registry, route: Route) -> Bool {
  registry.names(:origin(route.origin), route.prefix)
}

spec fn has_route(origins: Map<u32, List<Prefix>>, route: Route) -> Bool {
  origins.get(route.origin) is some(prefixes) and prefixes.has(route.prefix)
}

spec fn has_prefix(sources: [Source], prefix: Prefix) -> Bool {
  any source in sources {
    any route in source.routes { route.prefix == prefix }
  }
}

fn add_sets(edit sets: Map<Text, List<Member>>, source: Source) {
  claim every name: Text {
    sets.has(name) == ((old sets).has(name) or source.has_set(name))
  }

  claim every name: Text {
    if (old sets).has(name) { sets.get(name) == (old sets).get(name) }
  }

  claim every name: Text {
    if not (old sets).has(name) and source.has_set(name) {
      every member: Member { sets[name].has(member) == source.has_member(name, member) }
    }
  }

  for name, members in source.sets() {
    if not sets.has(name) { sets[name] = members }
  }
}

fn add_origins(edit origins: Map<u32, List<Prefix>>, source: Source) {
  claim every number: u32 {
    origins.has(number) == ((old origins).has(number) or source.has_as(number))
  }

  claim every route: Route {
    has_route(origins, route) == (has_route(old origins, route) or source.routes.has(route))
  }

  for at, number in source.as_numbers {
    invariant every other: u32 {
      origins.has(other) == ((old origins).has(other) or source.as_numbers[..at].has(other))
    }

    invariant every route: Route { has_route(origins, route) == has_route(old origins, route) }

    if not origins.has(number) { origins[number] = [] }
  }

  spec before = origins
  for at, route in source.routes {
    invariant every number: u32 {
      origins.has(number)
        == (before.has(number) or any earlier in source.routes[..at] { earlier.origin == number })
    }

    invariant every other: Route {
      has_route(origins, other) == (has_route(before, other) or source.routes[..at].has(other))
    }

    origins.get_or_insert(route.origin, []).push(route.prefix)
  }
}

fn add_prefixes(edit prefixes: List<Prefix>, source: Source) {
  claim every prefix: Prefix {
    prefixes.has(prefix)
      == ((old prefixes).has(prefix) or any route in source.routes { route.prefix == prefix })
  }

  for route in source.routes { prefixes.push(route.prefix) }
}
