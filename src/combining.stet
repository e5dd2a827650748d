// Combines several sources into one registry.

part of registry

// Routes count from every source. A set comes from the first source that has one of its name, even
// a damaged one, so that nobody can take it over by registering that name in a less trusted source.
pub fn combine(take sources: List<Source>) -> Registry {
  claim is_made_of(result, sources)
  claim if every source in sources { holds_its_dumps(source) } { heeds_trust(result, sources) } by {
    trust_is_heeded(result, sources)
  }

  claim keeps_to_sources(result, sources) by { sources_are_kept_to(result, sources) }

  var sets = Map<Text, List<Member>>(), damaged = Map<Text, Place>()
  var catalogs = List<Catalog>()
  var origins = Map<u32, List<Prefix>>(), routes = List<Route>(), skipped = List<Place>()
  for at, source in take sources {
    invariant are_sets_of(sets, damaged, (old sources)[..at])
    invariant are_catalogs_of(catalogs, (old sources)[..at])

    // What the earlier sources gave an AS number outlasts the later ones.
    invariant are_origins_of(origins, (old sources)[..at])
    invariant every route: Route {
      routes.has(route) == is_registered((old sources)[..at], route)
    }

    invariant skipped == (old sources)[..at].flat_map(earlier => earlier.skipped)

    add_sets(edit sets, edit damaged, source)
    catalogs.push(catalog_of(source))
    add_origins(edit origins, source)
    routes.extend(source.routes)
    skipped.extend(source.skipped)
  }

  Registry { sets, damaged, catalogs, origins, routes: RouteIndex.of(routes), skipped }
}

// Whether the registry has all that these sources do, and nothing else.
pub spec fn is_made_of(registry: Registry, sources: [Source]) -> Bool {
  are_sets_of(registry.sets, registry.damaged, sources)
    and are_catalogs_of(registry.catalogs, sources)
    and are_origins_of(registry.origins, sources)
    and (every route: Route { registry.routes.has(route) == is_registered(sources, route) })
    and registry.skipped == sources.flat_map(source => source.skipped)
}

// Whether these are the sources' sets, each as it is in the first of them that knows its name.
spec fn are_sets_of(
  sets: Map<Text, List<Member>>,
  damaged: Map<Text, Place>,
  sources: [Source],
) -> Bool {
  (every name: Text {
    (sets.has(name) or damaged.has(name)) == any source in sources { source.knows_set(name) }
  })
    and (every name: Text { not (sets.has(name) and damaged.has(name)) })
    and every name: Text {
      every i, source in sources {
        if source.knows_set(name) and every j in 0..i { not sources[j].knows_set(name) } {
          is_as_in(source, name, sets.get(name), damaged.get(name))
        }
      }
    }
}

// A set is damaged only if its source doesn't also have it well-formed.
spec fn is_as_in(source: Source, name: Text, members: List<Member>?, damage: Place?) -> Bool {
  if source.has_set(name) {
    damage is none
      and members is some(found)
      and every member: Member { found.has(member) == source.has_member(name, member) }
  } else {
    members is none and damage == source.skipped_sets.get(name)
  }
}

spec fn are_catalogs_of(catalogs: [Catalog], sources: [Source]) -> Bool {
  catalogs.size == sources.size
    and every i, source in sources { is_catalog_of(catalogs[i], source) }
}

spec fn is_catalog_of(catalog: Catalog, source: Source) -> Bool {
  catalog.source == source.name.upper_ascii() and every name: Text {
    catalog.sets.has(name) == source.has_set(name)
      and catalog.skipped_sets.get(name) == source.skipped_sets.get(name)
  }
}

// Whether each of the registry's sets is from the first source whose dumps give a set that name.
pub spec fn heeds_trust(registry: Registry, sources: [Source]) -> Bool {
  every name: Text {
    every i, source in sources {
      is_first = source.mentions_set(name) and every j in 0..i { not sources[j].mentions_set(name) }
      if is_first and registry.sets.has(name) {
        source.has_set(name) and every member: Member {
          registry.sets[name].has(member) == source.has_member(name, member)
        }
      }
    }
  }
}

proof fn trust_is_heeded(registry: Registry, sources: [Source]) {
  require is_made_of(registry, sources), every source in sources { holds_its_dumps(source) }
  claim heeds_trust(registry, sources)

  prove every i in 0..sources.size {
    every name: Text { sources[i].knows_set(name) == sources[i].mentions_set(name) }
  } by {
    no_set_is_overlooked(sources[i])
  }
}

// Whether a name with a source only ever finds a set that a source of that name has, with just the
// members that it has there.
pub spec fn keeps_to_sources(registry: Registry, sources: [Source]) -> Bool {
  every written: Text {
    if cut_source(written) is some((named, name)) and registry.look_up(written) is :found {
      any source in sources {
        source.name.upper_ascii() == named and source.has_set(name) and every member: Member {
          registry.members(name).has(member) == source.has_member(name, member)
        }
      }
    }
  }
}

proof fn sources_are_kept_to(registry: Registry, sources: [Source]) {
  require is_made_of(registry, sources)
  claim keeps_to_sources(registry, sources)

  prove every name: Text {
    every i in 0..sources.size {
      if registry.catalogs[i].sets.has(name) and is_first_with(registry.catalogs, i, name) {
        is_as_in(sources[i], name, registry.sets.get(name), registry.damaged.get(name))
      }
    }
  }

  prove every named: Text, name: Text {
    if registry.look_up_in(named, name) is :found {
      any source in sources {
        source.name.upper_ascii() == named and source.has_set(name) and every member: Member {
          registry.members(name).has(member) == source.has_member(name, member)
        }
      }
    }
  }
}

// Whether these are the sources' AS numbers, each with its routes from all of them.
spec fn are_origins_of(origins: Map<u32, List<Prefix>>, sources: [Source]) -> Bool {
  (every number: u32 {
    origins.has(number) == any source in sources { source.has_as(number) }
  })
    and every route: Route {
      has_route(origins, route) == any source in sources { source.routes.has(route) }
    }
}

// Whether a set that lists the route's origin gets its prefix.
pub spec fn has_route_object(registry: Registry, route: Route) -> Bool {
  registry.names(:origin(route.origin), route)
}

spec fn has_route(origins: Map<u32, List<Prefix>>, route: Route) -> Bool {
  origins.get(route.origin) is some(prefixes) and prefixes.has(route.prefix)
}

spec fn is_registered(sources: [Source], route: Route) -> Bool {
  any source in sources { source.routes.has(route) }
}

fn add_sets(edit sets: Map<Text, List<Member>>, edit damaged: Map<Text, Place>, source: Source) {
  claim every name: Text {
    if (old sets).has(name) or (old damaged).has(name) {
      sets.get(name) == (old sets).get(name) and damaged.get(name) == (old damaged).get(name)
    } else {
      is_as_in(source, name, sets.get(name), damaged.get(name))
    }
  }

  // Each list of members is moved out, since copying them all would slow the load.
  var unplaced = source.sets()
  spec own = unplaced
  for name, edit members in unplaced {
    invariant every other: Text {
      is_new = not _rest.has(other) and not (old sets).has(other) and not damaged.has(other)
      sets.get(other) == if is_new { own.get(other) } else { (old sets).get(other) }
    }

    if not sets.has(name) and not damaged.has(name) { sets[name] = replace(edit members, []) }
  }

  for name, place in source.skipped_sets {
    invariant every other: Text {
      is_new = not _rest.has(other) and not sets.has(other) and not (old damaged).has(other)
      damaged.get(other)
        == if is_new { source.skipped_sets.get(other) } else { (old damaged).get(other) }
    }

    if not sets.has(name) and not damaged.has(name) { damaged[name] = place }
  }
}

fn catalog_of(source: Source) -> Catalog {
  claim is_catalog_of(result, source)

  Catalog {
    source: source.name.upper_ascii(),
    sets: source.set_names(),
    skipped_sets: source.skipped_sets,
  }
}

fn add_origins(edit origins: Map<u32, List<Prefix>>, source: Source) {
  claim every number: u32 {
    origins.has(number) == ((old origins).has(number) or source.has_as(number))
  }

  claim every route: Route {
    has_route(origins, route) == (has_route(old origins, route) or source.routes.has(route))
  }

  for at, number in source.as_numbers {
    invariant every other: u32 {
      origins.has(other) == ((old origins).has(other) or source.as_numbers[..at].has(other))
    }

    invariant every route: Route { has_route(origins, route) == has_route(old origins, route) }

    if not origins.has(number) { origins[number] = [] }
  }

  spec before = origins
  for at, route in source.routes {
    invariant every number: u32 {
      origins.has(number)
        == (before.has(number) or any earlier in source.routes[..at] { earlier.origin == number })
    }

    invariant every other: Route {
      has_route(origins, other) == (has_route(before, other) or source.routes[..at].has(other))
    }

    origins.get_or_insert(route.origin, []).push(route.prefix)
  }
}
