// Finds the set that a name stands for, whether it's plain or has its source in front.

part of registry

// The set can't be taken from the source that was named, and no other takes its place.
pub data UnavailableSet { source: Text, name: Text, reason: Unavailability }

pub type Unavailability =
  | not_loaded       // The source wasn't loaded.
  | absent           // It hasn't got the set.
  | outranked(Text)  // It has, but this more trusted source is the first with a set of that name.

pub UnavailableSet is Shown {
  fn text(self) -> Text {
    claim is_printable(result)

    printable("{@source}::{@name} is unavailable, since {@why()}")
  }
}

fn UnavailableSet.why(self) -> Text {
  match @reason {
    :not_loaded => "{@source} wasn't loaded"
    :absent => "{@source} has no set named {@name}"
    :outranked(first) => "{first} is more trusted and also has a set named {@name}"
  }
}

// The names that one source gives to sets. `source` is in upper case.
type Catalog { source: Text, sets: Set<Text>, skipped_sets: Map<Text, Place> }

fn Catalog.knows(self, name: Str) -> Bool { @sets.has(name) or @skipped_sets.has(name) }

// A name that's found stands for the registry's set with its plain name.
type Lookup = found | unknown | damaged(Place) | unavailable(UnavailableSet)

fn Registry.look_up(self, written: Str) -> Lookup {
  claim result
    == if cut_source(written) is some((source, name)) {
      @look_up_in(source, name)
    } else if @damaged.get(written) is some(place) {
      :damaged(place)
    } else if @sets.has(written) {
      :found
    } else {
      :unknown
    }

  claim if result is :found { @sets.has(plain_name(written)) }

  if cut_source(written) is some((source, name)) { return @look_up_in(source, name) }
  if @damaged.get(written) is some(place) { return :damaged(place) }
  if @has_set(written) { :found } else { :unknown }
}

// Returns the name to follow for a member, or none if its source rules that out. A plain name isn't
// looked up here, so that following one costs nothing extra.
fn Registry.name_to_follow(self, written: Str) -> Str? {
  from written
  claim every name: Text {
    (result == name and @sets.has(name)) == @stands_for(written, name)
  }

  (source, name) = cut_source(written) else return written
  if @look_up_in(source, name) is :found { name } else { none }
}

spec fn Registry.stands_for(self, written: Str, set: Str) -> Bool {
  @look_up(written) is :found and plain_name(written) == set
}

// Naming a source doesn't get around the order of trust. If it did, anyone who can edit a set
// could bring in a namesake of a more trusted source's set.
fn Registry.look_up_in(self, source: Str, name: Str) -> Lookup {
  claim is_answer(@catalogs, source, name, result)

  own = @catalogs.first_where(it => it.source == source and it.knows(name)) else {
    is_loaded = @catalogs.any(it => it.source == source)
    return unavailable(source, name, if is_loaded { :absent } else { :not_loaded })
  }

  if not own.sets.has(name) { return :damaged(own.skipped_sets[name]) }
  if @catalogs.first_where(it => it.knows(name)) is some(first) and first.source != source {
    return unavailable(source, name, :outranked(first.source))
  }

  :found
}

fn unavailable(source: Str, name: Str, reason: Unavailability) -> Lookup {
  :unavailable(UnavailableSet { source, name, reason })
}

// Whether this is what to say of that source's set. Only one answer fits.
spec fn is_answer(catalogs: [Catalog], source: Str, name: Str, answer: Lookup) -> Bool {
  match answer {
    :found => any i, own in catalogs {
      own.source == source and own.sets.has(name) and is_first_with(catalogs, i, name)
    }
    :unknown => false
    :damaged(place) => any i, own in catalogs {
      speaks_for(catalogs, i, source, name)
        and not own.sets.has(name)
        and own.skipped_sets.get(name) == place
    }
    :unavailable(set) => set.source == source and set.name == name and match set.reason {
      :not_loaded => every catalog in catalogs { catalog.source != source }
      :absent => (any catalog in catalogs { catalog.source == source })
        and every catalog in catalogs { not (catalog.source == source and catalog.knows(name)) }
      :outranked(other) => other != source
        and (any i, own in catalogs {
          speaks_for(catalogs, i, source, name) and own.sets.has(name)
        })
        and any i, first in catalogs { first.source == other and is_first_with(catalogs, i, name) }
    }
  }
}

spec fn is_first_with(catalogs: [Catalog], at: Int, name: Str) -> Bool {
  0 <= at < catalogs.size
    and catalogs[at].knows(name)
    and every i in 0..at { not catalogs[i].knows(name) }
}

// A source has several catalogs if it was loaded twice, or from folders that differ only in case.
spec fn speaks_for(catalogs: [Catalog], at: Int, source: Str, name: Str) -> Bool {
  0 <= at < catalogs.size
    and catalogs[at].source == source
    and catalogs[at].knows(name)
    and every i in 0..at {
      not (catalogs[i].source == source and catalogs[i].knows(name))
    }
}
