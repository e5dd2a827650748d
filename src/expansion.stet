// Expands a customer's top set into a filter.

part of registry

// `sets` is the top set and those below it, nearest first. The filter is built whatever the
// `problems`, so show them to someone who can get the sets mended.
pub data Expansion { filter: Filter, sets: List<Text>, problems: List<Problem> }

pub data UnknownSet { name: Text }

pub UnknownSet is Shown {
  fn text(self) -> Text { "no source has a set named {@name}" }
}

// Builds the filter for an as-set or a route-set. An unknown set fails, and doesn't give an empty
// filter, since a slip in its name would then drop all of the customer's routes.
pub fn Registry.expand(self, top_set: Str) -> Expansion fails UnknownSet uses nothing {
  claim fails == not @has_set(top_set.upper_ascii())
  claim if succeeds { @reaches_exactly(top_set.upper_ascii(), result.sets) }
  claim if succeeds {
    every route: Prefix {
      result.filter.permits(route) == @registers(result.sets, route)
    }
  }

  claim if succeeds { @reports_members(result.sets, result.problems) }
  claim terminates

  top = top_set.upper_ascii()
  if not @has_set(top) { fail UnknownSet { name: top } }
  sets = @sets_under(top)
  problems = @cycles(sets).map(cycle => Problem.cycle(cycle)) + @member_problems(sets)
  Expansion { filter: Filter.of(@prefixes_in(sets)), sets, problems }
}

spec fn Registry.registers(self, sets: [Text], route: Prefix) -> Bool {
  any set in sets {
    any member in @members(set) { @names(member, route) }
  }
}

// Large sets list the same AS or range many times over, so each is looked up only once.
fn Registry.prefixes_in(self, sets: [Text]) -> List<Prefix> {
  claim every route: Prefix { result.has(route) == @registers(sets, route) }

  var listed = Set<Member>()
  for at, set in sets {
    invariant every member: Member {
      listed.has(member) == any earlier in sets[..at] { @members(earlier).has(member) }
    }

    listed.extend(@members(set))
  }

  @prefixes_of(listed.keys())
}
