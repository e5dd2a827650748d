// Holds a mirror's sets and routes, and answers what each member of a set stands for.

part combining, combining_lemmas, combining_spec, expansion, lookup, problems

import graph { Graph }
import ./entry { Entry }
import ./filter { Filter }
import ./member { Member, cut_source, has_source, plain_name }
import ./message { is_printable, printable }
import ./policy { OverCap, Policy, Refusal, are_in_order, no_more_than_counted }
import ./prefix { Family, Prefix }
import ./route_index { RouteIndex }
import ./source { Place, Route, Source, holds_its_dumps, no_set_is_overlooked }

// The sets and routes of a mirror. Load it once, and use it for every customer.
pub type Registry {
  // The sources' names, in upper case, with the most trusted first.
  sources: List<Text>,
  sets: Map<Text, Namesakes>,
  // The routes are kept twice, for speed: by origin for AS numbers, and by prefix for ranges.
  origins: Map<u32, List<Prefix>>,
  routes: RouteIndex,
  // The objects that were skipped as malformed or repeated.
  pub readonly skipped: List<Place>,
}
  claim every name: Text {
    every holding in holdings_in(@sets, name) { holding.rank < @sources.size }
  }

// What the sources have under one name, with the most trusted first. Only `first` is ever expanded.
// It's kept out of the list for speed, since most names have no other.
type Namesakes { first: Holding, later: List<Holding> = [] }

// What one source has under a set's name. `rank` is that source's position in `sources`.
type Holding { rank: Size, contents: Contents }

// A set is damaged if its source has it only in skipped objects, and the place is the first one's.
type Contents = members(List<Member>) | damaged(Place)

spec fn Registry.has_set(self, name: Str) -> Bool {
  @sets.get(name) is some(namesakes) and namesakes.first.contents is :members(_)
}

// A set that's unknown or damaged has no members.
fn Registry.members(self, set: Str) -> [Member] {
  from self

  // The claims about expansion see a set through this function, so it has to hide nothing.
  claim every member: Member {
    result.has(member)
      == (@sets.has(set) and @sets[set].first.contents is :members(members) and members.has(member))
  }

  namesakes = @sets.get(set) else return []
  if namesakes.first.contents is :members(members) { members } else { [] }
}

// Whether this member itself, and not by way of another set, names the route object.
spec fn Registry.names(self, member: Member, route: Route) -> Bool {
  match member {
    :origin(number) => route.origin == number and has_route(@origins, route)
    :routes(entry) => @routes.has(route) and entry.matches(route.prefix)
    :set(_) | :unsupported(_) => false
  }
}

// Ranges are looked up together, since thousands of them can name the same routes. A route that's
// named by both its origin and a range is returned twice.
fn Registry.routes_of_members(self, members: [Member]) -> List<Route> {
  claim every route: Route {
    result.has(route) == any member in members { @names(member, route) }
  }

  var routes = List<Route>(), ranges = List<Entry>()
  for at, member in members {
    invariant every route: Route {
      (routes.has(route)
          or @routes.has(route) and any entry in ranges { entry.matches(route.prefix) })
        == any earlier in members[..at] { @names(earlier, route) }
    }

    match member {
      :origin(origin) => if @origins.get(origin) is some(own) {
        routes.append(own.map(prefix => Route { prefix, origin }))
      }
      :routes(entry) => ranges.push(entry)
      :set(_) | :unsupported(_) => {}
    }
  }

  routes + @routes.matching(ranges)
}

// Whether `sets` is exactly the sets that `top` reaches without entering an excluded one, itself
// included, each listed once.
spec fn Registry.reaches_exactly(self, top: Str, policy: Policy, sets: [Text]) -> Bool {
  @descends_from(top, sets) and every set in sets {
    not policy.excludes(set) and @has_member_sets_in(set, policy, sets)
  }
}

// Whether `sets` starts with `top`, and each later one is new and is listed by an earlier one.
spec fn Registry.descends_from(self, top: Str, sets: [Text]) -> Bool {
  sets.size > 0
    and sets[0] == top
    and (every set in sets { @has_set(set) })
    and (every i in 0..sets.size {
      every j in 0..i { sets[i] != sets[j] }
    })
    and every i in 1..sets.size {
      any j in 0..i { @lists(sets[j], sets[i]) }
    }
}

spec fn Registry.lists(self, parent: Str, child: Str) -> Bool {
  any member in @members(parent) { member is :set(written) and @stands_for(written, child) }
}

spec fn Registry.has_member_sets_in(self, parent: Str, policy: Policy, sets: [Text]) -> Bool {
  every member in @members(parent) {
    if member is :set(written) and @enters(written, policy) { sets.has(plain_name(written)) }
  }
}

spec fn Registry.enters(self, written: Str, policy: Policy) -> Bool {
  @look_up(written) is :found and not policy.excludes(plain_name(written))
}

// Returns the plain names of `top` and the sets below it, nearest first, and a graph of which lists
// which, by their positions. It doesn't recurse, so any depth is fine.
fn Registry.sets_under(self, top: Str, policy: Policy) -> (List<Text>, Graph) {
  proved require @has_set(top), not policy.excludes(top)
  claim @reaches_exactly(top, policy, result.0)
  claim terminates

  var found: List<Text> = [top], positions = Map<Text, Size>(), links = Graph.new(), done = 0
  positions[top] = 0
  while done < found.size {
    decreases @sets.size - done
    invariant 0 <= done <= found.size and @descends_from(top, found)
    invariant are_positions_in(positions, found)
    invariant every set in found { not policy.excludes(set) }
    invariant every i in 0..done { @has_member_sets_in(found[i], policy, found) }

    // No set is found twice, so the loop runs at most once for each in the registry.
    proof pigeonhole(found, name => name, @sets.keys())
    spec earlier = found
    members = @members(copy found[done])
    for at, member in members {
      invariant earlier.is_prefix_of(found) and @descends_from(top, found)
      invariant are_positions_in(positions, found)
      invariant every set in found { not policy.excludes(set) }
      invariant every passed in members[..at] {
        if passed is :set(written) and @enters(written, policy) { found.has(plain_name(written)) }
      }

      :set(written) = member else continue
      name = plain_name(written)
      if @look_up(written) is not :found or policy.excludes(name) { continue }
      position = positions.get_or_insert(name, found.size)
      links.add(position)
      if position == found.size {
        prove @lists(found[done], name)
        found.push(name)
      }
    }

    links.end_node()
    done += 1
  }

  (found, links)
}

spec fn are_positions_in(positions: Map<Text, Size>, sets: [Text]) -> Bool {
  every name: Text {
    positions.has(name) == sets.has(name)
      and if positions.get(name) is some(position) { position < sets.size }
  }
}
