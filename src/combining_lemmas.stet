// Helps to prove that a registry keeps to its sources and their order of trust.

part of registry

// Whether `after` is `before`, and then whatever the source has under this name.
spec fn adds_source(
  before: [Holding],
  after: [Holding],
  name: Text,
  source: Source,
  rank: Int,
) -> Bool {
  if source.knows_set(name) {
    after.last() is some(last)
      and after == before + [last]
      and last.rank == rank
      and is_as_in(source, name, last.contents)
  } else {
    after == before
  }
}

proof fn one_more_source(
  before: [Holding],
  after: [Holding],
  name: Text,
  sources: [Source],
  rank: Int,
) {
  require 0 <= rank < sources.size, are_holdings_of(before, name, sources[..rank])
  require adds_source(before, after, name, sources[rank], rank)
  claim are_holdings_of(after, name, sources[..rank + 1])
}

proof fn names_are_answered(registry: Registry, sources: [Source]) {
  require is_made_of(registry, sources)
  claim answers_as(registry, sources)

  prove every written: Text { is_answer(sources, written, registry.look_up(written)) } by {
    if cut_source(written) is some((named, name)) {
      a_source_is_answered(registry, sources, named, name)
    } else {
      the_first_decides(registry, sources, written)
    }
  }

  prove every name: Text { is_from_first(registry, sources, name) } by {
    the_first_decides(registry, sources, name)
  }
}

proof fn the_first_decides(registry: Registry, sources: [Source], name: Text) {
  require are_holdings_of(holdings_in(registry.sets, name), name, sources)
  claim is_from_first(registry, sources, name)
  claim if cut_source(name) is none { is_plain_answer(sources, name, registry.look_up(name)) }
}

proof fn a_source_is_answered(registry: Registry, sources: [Source], named: Text, name: Text) {
  require registry.sources.size == sources.size
  require every rank, source in sources { is_named(source, registry.sources[rank]) }
  require are_holdings_of(holdings_in(registry.sets, name), name, sources)
  claim is_sourced_answer(sources, named, name, registry.look_up_in(named, name))

  if registry.sets.get(name) is some(namesakes) {
    holdings = holdings_in(registry.sets, name)
    prove holdings[0] == namesakes.first
    prove every i, it in namesakes.later { holdings[i + 1] == it }
    prove is_first_with(sources, namesakes.first.rank, name)
  }
}

proof fn trust_is_heeded(registry: Registry, sources: [Source]) {
  require is_made_of(registry, sources), every source in sources { holds_its_dumps(source) }
  claim heeds_trust(registry, sources)

  names_are_answered(registry, sources)
  prove every i in 0..sources.size {
    every name: Text { sources[i].knows_set(name) == sources[i].mentions_set(name) }
  } by {
    no_set_is_overlooked(sources[i])
  }
}

proof fn sources_are_kept_to(registry: Registry, sources: [Source]) {
  require is_made_of(registry, sources)
  claim keeps_to_sources(registry, sources)

  names_are_answered(registry, sources)
}
