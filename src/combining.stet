// Combines several sources into one registry.

part of registry

// Routes count from every source. A set comes from the first source that has one of its name, even
// a damaged one, so that nobody can take it over by registering that name in a less trusted source.
pub fn combine(take sources: List<Source>) -> Registry {
  claim is_made_of(result, sources)
  claim if every source in sources { holds_its_dumps(source) } { heeds_trust(result, sources) } by {
    trust_is_heeded(result, sources)
  }

  claim keeps_to_sources(result, sources) by { sources_are_kept_to(result, sources) }
  claim answers_as(result, sources) by { names_are_answered(result, sources) }

  names: List<Text> = sources.map(source => source.name.upper_ascii())
  var sets = Map<Text, Namesakes>()
  var origins = Map<u32, List<Prefix>>(), routes = List<Route>(), skipped = List<Place>()
  for at, source in take sources {
    invariant are_sets_of(sets, (old sources)[..at])

    // What the earlier sources gave an AS number outlasts the later ones.
    invariant are_origins_of(origins, (old sources)[..at])
    invariant every route: Route {
      routes.has(route) == is_registered((old sources)[..at], route)
    }

    invariant skipped == (old sources)[..at].flat_map(earlier => earlier.skipped)

    spec before = sets
    add_sets(edit sets, source, rank: at)
    prove every name: Text {
      are_holdings_of(holdings_in(sets, name), name, (old sources)[..at + 1])
    } by {
      one_more_source(holdings_in(before, name), holdings_in(sets, name), name, old sources, at)
    }

    add_origins(edit origins, source)
    routes.extend(source.routes)
    skipped.extend(source.skipped)
  }

  Registry { sources: names, sets, origins, routes: RouteIndex.of(routes), skipped }
}

// Whether the registry has all that these sources do, and nothing else.
pub spec fn is_made_of(registry: Registry, sources: [Source]) -> Bool {
  registry.sources.size == sources.size
    and (every rank, source in sources { is_named(source, registry.sources[rank]) })
    and are_sets_of(registry.sets, sources)
    and are_origins_of(registry.origins, sources)
    and (every route: Route { registry.routes.has(route) == is_registered(sources, route) })
    and registry.skipped == sources.flat_map(source => source.skipped)
}

spec fn are_sets_of(sets: Map<Text, Namesakes>, sources: [Source]) -> Bool {
  every name: Text { are_holdings_of(holdings_in(sets, name), name, sources) }
}

spec fn holdings_in(sets: Map<Text, Namesakes>, name: Text) -> [Holding] {
  if sets.get(name) is some(namesakes) { [namesakes.first] + namesakes.later } else { [] }
}

// Whether there's a holding for each source that knows the name, in their order, and no other.
spec fn are_holdings_of(holdings: [Holding], name: Text, sources: [Source]) -> Bool {
  (every it in holdings {
    it.rank < sources.size and is_as_in(sources[it.rank], name, it.contents)
  })
    and (every rank, source in sources {
      if source.knows_set(name) {
        any it in holdings { it.rank == rank }
      }
    })
    and every i in 0..holdings.size {
      every j in 0..i { holdings[j].rank < holdings[i].rank }
    }
}

spec fn is_as_in(source: Source, name: Text, contents: Contents) -> Bool {
  match contents {
    :members(members) => source.has_set(name)
      and every member: Member { members.has(member) == source.has_member(name, member) }
    :damaged(place) => is_damaged_in(source, name, place)
  }
}

// Whether each name, with a source or without, gets the answer that these sources call for, and
// each set has the members that it has in the first of them that knows its name.
pub spec fn answers_as(registry: Registry, sources: [Source]) -> Bool {
  (every written: Text { is_answer(sources, written, registry.look_up(written)) })
    and every name: Text { is_from_first(registry, sources, name) }
}

spec fn is_from_first(registry: Registry, sources: [Source], name: Text) -> Bool {
  every i, first in sources {
    if is_first_with(sources, i, name) {
      registry.has_set(name) == first.has_set(name) and every member: Member {
        registry.members(name).has(member) == first.has_member(name, member)
      }
    }
  }
}

proof fn names_are_answered(registry: Registry, sources: [Source]) {
  require is_made_of(registry, sources)
  claim answers_as(registry, sources)

  prove every written: Text { is_answer(sources, written, registry.look_up(written)) } by {
    if cut_source(written) is some((named, name)) {
      a_source_is_answered(registry, sources, named, name)
    } else {
      the_first_decides(registry, sources, written)
    }
  }

  prove every name: Text { is_from_first(registry, sources, name) } by {
    the_first_decides(registry, sources, name)
  }
}

proof fn the_first_decides(registry: Registry, sources: [Source], name: Text) {
  require are_holdings_of(holdings_in(registry.sets, name), name, sources)
  claim is_from_first(registry, sources, name)
  claim if cut_source(name) is none { is_plain_answer(sources, name, registry.look_up(name)) }

  if registry.sets.get(name) is some(namesakes) {
    prove holdings_in(registry.sets, name)[0] == namesakes.first
    prove is_first_with(sources, namesakes.first.rank, name)
  }
}

proof fn a_source_is_answered(registry: Registry, sources: [Source], named: Text, name: Text) {
  require registry.sources.size == sources.size
  require every rank, source in sources { is_named(source, registry.sources[rank]) }
  require are_holdings_of(holdings_in(registry.sets, name), name, sources)
  claim is_sourced_answer(sources, named, name, registry.look_up_in(named, name))

  if registry.sets.get(name) is some(namesakes) {
    holdings = holdings_in(registry.sets, name)
    prove holdings[0] == namesakes.first
    prove every i, it in namesakes.later { holdings[i + 1] == it }
    prove is_first_with(sources, namesakes.first.rank, name)
  }
}

// Whether each of the registry's sets is from the first source whose dumps give a set that name.
pub spec fn heeds_trust(registry: Registry, sources: [Source]) -> Bool {
  every name: Text {
    every i, source in sources {
      is_first = source.mentions_set(name) and every j in 0..i { not sources[j].mentions_set(name) }
      if is_first and registry.has_set(name) {
        source.has_set(name) and every member: Member {
          registry.members(name).has(member) == source.has_member(name, member)
        }
      }
    }
  }
}

proof fn trust_is_heeded(registry: Registry, sources: [Source]) {
  require is_made_of(registry, sources), every source in sources { holds_its_dumps(source) }
  claim heeds_trust(registry, sources)

  names_are_answered(registry, sources)
  prove every i in 0..sources.size {
    every name: Text { sources[i].knows_set(name) == sources[i].mentions_set(name) }
  } by {
    no_set_is_overlooked(sources[i])
  }
}

// Whether a name with a source only ever finds a set that a source of that name has, with just the
// members that it has there.
pub spec fn keeps_to_sources(registry: Registry, sources: [Source]) -> Bool {
  every written: Text {
    if cut_source(written) is some((named, name)) and registry.look_up(written) is :found {
      any source in sources {
        source.name.upper_ascii() == named and source.has_set(name) and every member: Member {
          registry.members(name).has(member) == source.has_member(name, member)
        }
      }
    }
  }
}

proof fn sources_are_kept_to(registry: Registry, sources: [Source]) {
  require is_made_of(registry, sources)
  claim keeps_to_sources(registry, sources)

  names_are_answered(registry, sources)
}

// Whether these are the sources' AS numbers, each with its routes from all of them.
spec fn are_origins_of(origins: Map<u32, List<Prefix>>, sources: [Source]) -> Bool {
  (every number: u32 {
    origins.has(number) == any source in sources { source.has_as(number) }
  })
    and every route: Route {
      has_route(origins, route) == any source in sources { source.routes.has(route) }
    }
}

// Whether a set that lists the route's origin gets its prefix.
pub spec fn has_route_object(registry: Registry, route: Route) -> Bool {
  registry.names(:origin(route.origin), route)
}

spec fn has_route(origins: Map<u32, List<Prefix>>, route: Route) -> Bool {
  origins.get(route.origin) is some(prefixes) and prefixes.has(route.prefix)
}

spec fn is_registered(sources: [Source], route: Route) -> Bool {
  any source in sources { source.routes.has(route) }
}

// This is where the order of trust is kept: a source's holdings go after those of earlier sources.
fn add_sets(edit sets: Map<Text, Namesakes>, source: Source, rank: Size) {
  claim every name: Text {
    adds_source(holdings_in(old sets, name), holdings_in(sets, name), name, source, rank)
  }

  // Each list of members is moved out, since copying them all would slow the load.
  var own = source.sets()
  spec unmoved = own
  for name, edit members in own {
    invariant every other: Text {
      holdings_in(sets, other)
        == if not _rest.has(other) and unmoved.get(other) is some(listed) {
          holdings_in(old sets, other) + [Holding { rank, contents: :members(listed) }]
        } else {
          holdings_in(old sets, other)
        }
    }

    add_holding(edit sets, name, Holding { rank, contents: :members(replace(edit members, [])) })
  }

  spec before = sets
  for name, place in source.skipped_sets {
    invariant every other: Text {
      is_new = not _rest.has(other) and not unmoved.has(other)
      holdings_in(sets, other)
        == if is_new and source.skipped_sets.get(other) is some(first) {
          holdings_in(before, other) + [Holding { rank, contents: :damaged(first) }]
        } else {
          holdings_in(before, other)
        }
    }

    if not own.has(name) {
      add_holding(edit sets, name, Holding { rank, contents: :damaged(place) })
    }
  }
}

fn add_holding(edit sets: Map<Text, Namesakes>, name: Str, take holding: Holding) {
  claim every other: Text {
    holdings_in(sets, other)
      == if other == name {
        holdings_in(old sets, other) + [old holding]
      } else {
        holdings_in(old sets, other)
      }
  }

  if edit sets.get(name) is some(namesakes) {
    namesakes.later.push(holding)
  } else {
    sets[name] = Namesakes { first: holding }
  }
}

// Whether `after` is `before`, and then whatever the source has under this name.
spec fn adds_source(
  before: [Holding],
  after: [Holding],
  name: Text,
  source: Source,
  rank: Int,
) -> Bool {
  if source.knows_set(name) {
    after.last() is some(last)
      and after == before + [last]
      and last.rank == rank
      and is_as_in(source, name, last.contents)
  } else {
    after == before
  }
}

proof fn one_more_source(
  before: [Holding],
  after: [Holding],
  name: Text,
  sources: [Source],
  rank: Int,
) {
  require 0 <= rank < sources.size, are_holdings_of(before, name, sources[..rank])
  require adds_source(before, after, name, sources[rank], rank)
  claim are_holdings_of(after, name, sources[..rank + 1])
}

fn add_origins(edit origins: Map<u32, List<Prefix>>, source: Source) {
  claim every number: u32 {
    origins.has(number) == ((old origins).has(number) or source.has_as(number))
  }

  claim every route: Route {
    has_route(origins, route) == (has_route(old origins, route) or source.routes.has(route))
  }

  for at, number in source.as_numbers {
    invariant every other: u32 {
      origins.has(other) == ((old origins).has(other) or source.as_numbers[..at].has(other))
    }

    invariant every route: Route { has_route(origins, route) == has_route(old origins, route) }

    if not origins.has(number) { origins[number] = [] }
  }

  spec before = origins
  for at, route in source.routes {
    invariant every number: u32 {
      origins.has(number)
        == (before.has(number) or any earlier in source.routes[..at] { earlier.origin == number })
    }

    invariant every other: Route {
      has_route(origins, other) == (has_route(before, other) or source.routes[..at].has(other))
    }

    origins.get_or_insert(route.origin, []).push(route.prefix)
  }
}
