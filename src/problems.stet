// Finds what's wrong with the sets under a customer's top set.

part of registry

// A set, and one of the members that it lists.
pub data Listing { set: Text, member: Member }

pub type Problem =
  | cycle(List<Text>)     // These sets all reach each other, or this one set lists itself.
  | missing(Listing)      // No source has the set, the AS number, or a route object in the range.
  | unsupported(Listing)  // The member is malformed, or isn't of a kind that the set may list.
  // Its named source, or else its first, has it only in a skipped object.
  | damaged(Listing, Place)
  | excluded(Listing)  // The policy names the member, which is a set.
  // The member can't be taken from the source that it names.
  | unavailable(Listing, UnavailableSet)

pub Problem is Shown {
  fn text(self) -> Text {
    claim is_printable(result)

    printable(match self {
      :cycle([set]) => "{set} lists itself"
      :cycle(sets) => "{sets.join(", ")} refer to each other in a cycle"
      :missing(listing) => "{listing.set} lists {listing.member}, which isn't registered"
      :damaged(listing, place) =>
        "{listing.set} lists {listing.member}, which is damaged at {place}"
      :excluded(listing) => "{listing.set} lists {listing.member}, which the policy excludes"
      :unavailable(listing, set) =>
        "{listing.set} lists {listing.member}, which is unavailable, since {set.why()}"
      :unsupported(listing) => "{listing.set} lists {listing.member}, which can't be expanded"
    })
  }
}

// Cycles that share a set are reported as one, since a tangle of sets can have exponentially many.
fn cycles_among(sets: [Text], links: Graph) -> List<Problem> {
  claim every problem in result { problem is :cycle(_) }

  var groups = Map<Int, List<Text>>()
  for position, cycle in links.cycles() {
    if cycle is some(group) { groups.get_or_insert(group, []).push(sets[position]) }
  }

  groups.values().map(cycle => Problem.cycle(cycle))
}

fn Registry.member_problems(self, sets: [Text], policy: Policy) -> List<Problem> {
  claim @reports_members(sets, policy, result)

  sets.flat_map(set => {
    @members(set).filter_map(member => @problem_with(Listing { set, member }, policy))
  })
}

fn Registry.problem_with(self, listing: Listing, policy: Policy) -> Problem? {
  claim every problem: Problem {
    (result == problem) == @is_reported_as(listing, policy, problem)
  }

  // What's reported as missing never lets a route in.
  claim if result is some(:missing(_)) {
    every route: Route { not @names(listing.member, route) }
  }

  match listing.member {
    :set(written) if policy.excludes(plain_name(written)) => :excluded(listing)
    :set(written) => match @look_up(written) {
      :damaged(place) => :damaged(listing, place)
      :unavailable(set) => :unavailable(listing, set)
      :unknown => :missing(listing)
      :found => none
    }
    :origin(number) => if @origins.has(number) { none } else { :missing(listing) }
    :routes(entry) => if @routes.has_match(entry) { none } else { :missing(listing) }
    :unsupported(_) => :unsupported(listing)
  }
}

// Whether this is the problem that the listing has. An excluded member has no other.
spec fn Registry.is_reported_as(self, listing: Listing, policy: Policy, problem: Problem) -> Bool {
  is_excluded = listing.member is :set(name) and policy.excludes(plain_name(name))
  match problem {
    :cycle(_) => false
    :excluded(it) => it == listing and is_excluded
    :missing(it) => it == listing and not is_excluded and @lacks(listing.member)
    :unsupported(it) => it == listing and listing.member is :unsupported(_)
    :damaged(it, place) => it == listing
      and not is_excluded
      and listing.member is :set(name)
      and @look_up(name) == :damaged(place)
    :unavailable(it, set) => it == listing
      and not is_excluded
      and listing.member is :set(name)
      and @look_up(name) == :unavailable(set)
  }
}

// Whether `problems`, apart from any cycles, is exactly those of the members that `sets` list.
spec fn Registry.reports_members(self, sets: [Text], policy: Policy, problems: [Problem]) -> Bool {
  every problem: Problem {
    (problems.has(problem) and problem is not :cycle(_)) == any set in sets {
      any member in @members(set) { @is_reported_as(Listing { set, member }, policy, problem) }
    }
  }
}

spec fn Registry.lacks(self, member: Member) -> Bool {
  member is :set(name) and not has_source(name) and not @sets.has(name)
    or member is :origin(number) and not @origins.has(number)
    or member is :routes(_) and every route: Route { not @names(member, route) }
}
