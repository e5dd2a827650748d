// Says what a registry holds and answers, given the sources that it's made of. Only claims use
// this.

part of registry

// Whether the registry has all that these sources do, and nothing else.
pub spec fn is_made_of(registry: Registry, sources: [Source]) -> Bool {
  registry.sources.size == sources.size
    and (every rank, source in sources { is_named(source, registry.sources[rank]) })
    and are_sets_of(registry.sets, sources)
    and are_origins_of(registry.origins, sources)
    and (every route: Route { registry.routes.has(route) == is_registered(sources, route) })
    and registry.skipped == sources.flat_map(source => source.skipped)
}

spec fn are_sets_of(sets: Map<Text, Namesakes>, sources: [Source]) -> Bool {
  every name: Text { are_holdings_of(holdings_in(sets, name), name, sources) }
}

spec fn holdings_in(sets: Map<Text, Namesakes>, name: Text) -> [Holding] {
  if sets.get(name) is some(namesakes) { [namesakes.first] + namesakes.later } else { [] }
}

// Whether there's a holding for each source that knows the name, in their order, and no other.
spec fn are_holdings_of(holdings: [Holding], name: Text, sources: [Source]) -> Bool {
  (every it in holdings {
    it.rank < sources.size and is_as_in(sources[it.rank], name, it.contents)
  })
    and (every rank, source in sources {
      if source.knows_set(name) {
        any it in holdings { it.rank == rank }
      }
    })
    and every i in 0..holdings.size {
      every j in 0..i { holdings[j].rank < holdings[i].rank }
    }
}

spec fn is_as_in(source: Source, name: Text, contents: Contents) -> Bool {
  match contents {
    :members(members) => source.has_set(name)
      and every member: Member { members.has(member) == source.has_member(name, member) }
    :damaged(place) => is_damaged_in(source, name, place)
  }
}

// Whether these are the sources' AS numbers, each with its routes from all of them.
spec fn are_origins_of(origins: Map<u32, List<Prefix>>, sources: [Source]) -> Bool {
  (every number: u32 {
    origins.has(number) == any source in sources { source.has_as(number) }
  })
    and every route: Route {
      has_route(origins, route) == any source in sources { source.routes.has(route) }
    }
}

// Whether a set that lists the route's origin gets its prefix.
pub spec fn has_route_object(registry: Registry, route: Route) -> Bool {
  registry.names(:origin(route.origin), route)
}

spec fn has_route(origins: Map<u32, List<Prefix>>, route: Route) -> Bool {
  origins.get(route.origin) is some(prefixes) and prefixes.has(route.prefix)
}

spec fn is_registered(sources: [Source], route: Route) -> Bool {
  any source in sources { source.routes.has(route) }
}

// Whether each of the registry's sets is from the first source whose dumps give a set that name.
pub spec fn heeds_trust(registry: Registry, sources: [Source]) -> Bool {
  every name: Text {
    every i, source in sources {
      is_first = source.mentions_set(name) and every j in 0..i { not sources[j].mentions_set(name) }
      if is_first and registry.has_set(name) {
        source.has_set(name) and every member: Member {
          registry.members(name).has(member) == source.has_member(name, member)
        }
      }
    }
  }
}

// Whether a name with a source only ever finds a set that a source of that name has, with just the
// members that it has there.
pub spec fn keeps_to_sources(registry: Registry, sources: [Source]) -> Bool {
  every written: Text {
    if cut_source(written) is some((named, name)) and registry.look_up(written) is :found {
      any source in sources {
        source.name.upper_ascii() == named and source.has_set(name) and every member: Member {
          registry.members(name).has(member) == source.has_member(name, member)
        }
      }
    }
  }
}

// Whether each name, with a source or without, gets the answer that these sources call for, and
// each set has the members that it has in the first of them that knows its name.
pub spec fn answers_as(registry: Registry, sources: [Source]) -> Bool {
  (every written: Text { is_answer(sources, written, registry.look_up(written)) })
    and every name: Text { is_from_first(registry, sources, name) }
}

spec fn is_from_first(registry: Registry, sources: [Source], name: Text) -> Bool {
  every i, first in sources {
    if is_first_with(sources, i, name) {
      registry.has_set(name) == first.has_set(name) and every member: Member {
        registry.members(name).has(member) == first.has_member(name, member)
      }
    }
  }
}

// Whether this is what to say of the name, if these sources were loaded. Only one answer fits.
spec fn is_answer(sources: [Source], written: Text, answer: Lookup) -> Bool {
  if cut_source(written) is some((named, name)) {
    is_sourced_answer(sources, named, name, answer)
  } else {
    is_plain_answer(sources, written, answer)
  }
}

spec fn is_plain_answer(sources: [Source], name: Text, answer: Lookup) -> Bool {
  match answer {
    :found => any i, first in sources { is_first_with(sources, i, name) and first.has_set(name) }
    :unknown => every source in sources { not source.knows_set(name) }
    :damaged(place) => any i, first in sources {
      is_first_with(sources, i, name) and is_damaged_in(first, name, place)
    }
    :unavailable(_) => false
  }
}

spec fn is_sourced_answer(sources: [Source], named: Text, name: Text, answer: Lookup) -> Bool {
  match answer {
    :found => any i, own in sources {
      is_named(own, named) and own.has_set(name) and is_first_with(sources, i, name)
    }
    :unknown => false
    :damaged(place) => any i, own in sources {
      speaks_for(sources, i, named, name) and is_damaged_in(own, name, place)
    }
    :unavailable(set) => set.source == named and set.name == name and match set.reason {
      :not_loaded => every source in sources { not is_named(source, named) }
      :absent => (any source in sources { is_named(source, named) })
        and every source in sources { not (is_named(source, named) and source.knows_set(name)) }
      :outranked(other) => other != named
        and (any i, own in sources { speaks_for(sources, i, named, name) and own.has_set(name) })
        and any i, first in sources { is_named(first, other) and is_first_with(sources, i, name) }
    }
  }
}

spec fn is_named(source: Source, named: Text) -> Bool { source.name.upper_ascii() == named }

// A set is damaged only if its source doesn't also have it well-formed.
spec fn is_damaged_in(source: Source, name: Text, place: Place) -> Bool {
  not source.has_set(name) and source.skipped_sets.get(name) == place
}

spec fn is_first_with(sources: [Source], at: Int, name: Text) -> Bool {
  0 <= at < sources.size
    and sources[at].knows_set(name)
    and every i in 0..at { not sources[i].knows_set(name) }
}

// Several sources have one name if it was loaded twice, or from folders that differ only in case.
spec fn speaks_for(sources: [Source], at: Int, named: Text, name: Text) -> Bool {
  0 <= at < sources.size
    and is_named(sources[at], named)
    and sources[at].knows_set(name)
    and every i in 0..at {
      not (is_named(sources[i], named) and sources[i].knows_set(name))
    }
}
