// Finds the set that a name stands for, whether it's plain or has its source in front.

part of registry

// The set can't be taken from the source that was named, and no other takes its place.
pub data UnavailableSet { source: Text, name: Text, reason: Unavailability }

pub type Unavailability =
  | not_loaded       // The source wasn't loaded.
  | absent           // It hasn't got the set.
  | outranked(Text)  // It has, but this more trusted source is the first with a set of that name.

pub UnavailableSet is Shown {
  fn text(self) -> Text {
    claim is_printable(result)

    printable("{@source}::{@name} is unavailable, since {@why()}")
  }
}

fn UnavailableSet.why(self) -> Text {
  match @reason {
    :not_loaded => "{@source} wasn't loaded"
    :absent => "{@source} has no set named {@name}"
    :outranked(first) => "{first} is more trusted and also has a set named {@name}"
  }
}

// A name that's found stands for the registry's set with its plain name.
type Lookup = found | unknown | damaged(Place) | unavailable(UnavailableSet)

fn Registry.look_up(self, written: Str) -> Lookup {
  claim if result is :found { @has_set(plain_name(written)) }

  if cut_source(written) is some((source, name)) { return @look_up_in(source, name) }
  namesakes = @sets.get(written) else return :unknown
  namesakes.look_up_first()
}

fn Namesakes.look_up_first(self) -> Lookup {
  if @first.contents is :damaged(place) { :damaged(place) } else { :found }
}

spec fn Registry.stands_for(self, written: Str, set: Str) -> Bool {
  @look_up(written) is :found and plain_name(written) == set
}

// Naming a source doesn't get around the order of trust. If it did, anyone who can edit a set
// could bring in a namesake of a more trusted source's set.
fn Registry.look_up_in(self, source: Str, name: Str) -> Lookup {
  claim never panics

  if @sets.get(name) is some(namesakes) {
    first_source = @sources[namesakes.first.rank]
    if first_source == source { return namesakes.look_up_first() }
    if namesakes.later.first_where(it => @sources[it.rank] == source) is some(own) {
      if own.contents is :damaged(place) { return :damaged(place) }
      return unavailable(source, name, :outranked(first_source))
    }
  }

  unavailable(source, name, if @sources.has(source) { :absent } else { :not_loaded })
}

fn unavailable(source: Str, name: Str, reason: Unavailability) -> Lookup {
  :unavailable(UnavailableSet { source, name, reason })
}
