// Combines several sources into one registry.

part of registry

// Routes count from every source. A set comes from the first source that has one of its name, even
// a damaged one, so that nobody can take it over by registering that name in a less trusted source.
pub fn combine(take sources: List<Source>) -> Registry {
  claim is_made_of(result, sources)
  claim if every source in sources { holds_its_dumps(source) } { heeds_trust(result, sources) } by {
    trust_is_heeded(result, sources)
  }

  claim keeps_to_sources(result, sources) by { sources_are_kept_to(result, sources) }
  claim answers_as(result, sources) by { names_are_answered(result, sources) }

  names: List<Text> = sources.map(source => source.name.upper_ascii())
  var sets = Map<Text, Namesakes>()
  var origins = Map<u32, List<Prefix>>(), routes = List<Route>(), skipped = List<Place>()
  for at, source in take sources {
    // Each name has its holdings from the earlier sources, in their order.
    invariant are_sets_of(sets, (old sources)[..at])

    // What the earlier sources gave an AS number outlasts the later ones.
    invariant are_origins_of(origins, (old sources)[..at])
    invariant every route: Route {
      routes.has(route) == is_registered((old sources)[..at], route)
    }

    invariant skipped == (old sources)[..at].flat_map(earlier => earlier.skipped)

    spec before = sets
    add_sets(edit sets, source, rank: at)
    prove every name: Text {
      are_holdings_of(holdings_in(sets, name), name, (old sources)[..at + 1])
    } by {
      one_more_source(holdings_in(before, name), holdings_in(sets, name), name, old sources, at)
    }

    add_origins(edit origins, source)
    routes.extend(source.routes)
    skipped.extend(source.skipped)
  }

  Registry { sources: names, sets, origins, routes: RouteIndex.of(routes), skipped }
}

// This is where the order of trust is kept: a source's holdings go after those of earlier sources.
fn add_sets(edit sets: Map<Text, Namesakes>, source: Source, rank: Size) {
  claim every name: Text {
    adds_source(holdings_in(old sets, name), holdings_in(sets, name), name, source, rank)
  }

  // Each list of members is moved out, since copying them all would slow the load.
  var own = source.sets()
  spec unmoved = own
  for name, edit members in own {
    invariant every other: Text {
      holdings_in(sets, other)
        == if not _rest.has(other) and unmoved.get(other) is some(listed) {
          holdings_in(old sets, other) + [Holding { rank, contents: :members(listed) }]
        } else {
          holdings_in(old sets, other)
        }
    }

    add_holding(edit sets, name, Holding { rank, contents: :members(replace(edit members, [])) })
  }

  spec before = sets
  for name, place in source.skipped_sets {
    invariant every other: Text {
      is_new = not _rest.has(other) and not unmoved.has(other)
      holdings_in(sets, other)
        == if is_new and source.skipped_sets.get(other) is some(first) {
          holdings_in(before, other) + [Holding { rank, contents: :damaged(first) }]
        } else {
          holdings_in(before, other)
        }
    }

    if not own.has(name) {
      add_holding(edit sets, name, Holding { rank, contents: :damaged(place) })
    }
  }
}

fn add_holding(edit sets: Map<Text, Namesakes>, name: Str, take holding: Holding) {
  claim every other: Text {
    holdings_in(sets, other)
      == if other == name {
        holdings_in(old sets, other) + [old holding]
      } else {
        holdings_in(old sets, other)
      }
  }

  if edit sets.get(name) is some(namesakes) {
    namesakes.later.push(holding)
  } else {
    sets[name] = Namesakes { first: holding }
  }
}

fn add_origins(edit origins: Map<u32, List<Prefix>>, source: Source) {
  claim every number: u32 {
    origins.has(number) == ((old origins).has(number) or source.has_as(number))
  }

  claim every route: Route {
    has_route(origins, route) == (has_route(old origins, route) or source.routes.has(route))
  }

  for at, number in source.as_numbers {
    invariant every other: u32 {
      origins.has(other) == ((old origins).has(other) or source.as_numbers[..at].has(other))
    }

    invariant every route: Route { has_route(origins, route) == has_route(old origins, route) }

    if not origins.has(number) { origins[number] = [] }
  }

  spec before = origins
  for at, route in source.routes {
    invariant every number: u32 {
      origins.has(number)
        == (before.has(number) or any earlier in source.routes[..at] { earlier.origin == number })
    }

    invariant every other: Route {
      has_route(origins, other) == (has_route(before, other) or source.routes[..at].has(other))
    }

    origins.get_or_insert(route.origin, []).push(route.prefix)
  }
}
