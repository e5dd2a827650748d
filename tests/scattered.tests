// Scatters objects of every kind over several sources and files, and compares what's reported with
// a slow model. It shares nothing with the code or its claims, so it would notice a slip in both.

import prefixfilter { Mirror, Policy }
import ./helpers { cidr }

with prefixfilter

type Pair = Int where 0 <= it < 2
type Trio = Int where 0 <= it < 3

// The first two AS numbers have the same low 16 bits.
const as_names: List<Text> = ["AS1", "AS65537", "AS4200000000"]
const blocks: List<Text> = ["10.0.0.0/24", "10.0.1.0/24", "2001:db8::/32"]
const set_names: List<Text> = ["RS-TOP", "AS-A", "AS1:AS-B"]

// The source S3 is never loaded.
type SourceNumber = Int where 0 <= it < 4

type Item = set(Trio) | sourced(SourceNumber, Trio) | origin(Trio) | block(Trio) | absent_set

type Damage =
  | after_a_person
  | after_a_tail
  | before_a_route
  | extra_word
  | wrong_class
  | joined(Trio)

// The Pair of a route or an aut-num is its maintainer, and that of a set is the one that it trusts.
type Body =
  | route(Trio, Trio, Pair)
  | aut_num(Trio, Pair)
  | set(Trio, List<Item>, Pair?)
  | damaged_set(Trio, Damage)
  | malformed

data Placed { source: Trio, file: Trio, body: Body }

fn Item.written(self) -> Text {
  match self {
    :set(set) => set_names[set]
    :sourced(source, set) => "S{source}::{set_names[set]}"
    :origin(origin) => as_names[origin]
    :block(block) => blocks[block]
    :absent_set => "AS-GONE"
  }
}

fn Item.plain(self) -> Item {
  if self is :sourced(_, set) { :set(set) } else { self }
}

fn class_of(set: Trio) -> Str {
  if set == 0 { "route-set" } else { "as-set" }
}

fn damaged(set: Trio, damage: Damage) -> Text {
  name = set_names[set].lower_ascii()
  rest = "members: {as_names.join(", ")}\nmbrs-by-ref: ANY"
  whole = "{class_of(set)}: {name}\n{rest}"
  match damage {
    :after_a_person => "person: X\n{whole}"
    :after_a_tail => "source: X\n{whole}"
    :before_a_route => "{whole}\nroute: {blocks[0]}\norigin: AS1"
    :extra_word => "{class_of(set)}: junk,\n {name}\n{rest}"
    :wrong_class => "{if set == 0 { "AS-SET" } else { "ROUTE-SET" }}: {name}\n{rest}"
    :joined(other) => "{whole}\n{class_of(other)}: {set_names[other]}\n{rest}"
  }
}

// Every route and aut-num asks to join every set.
fn Body.written(self) -> Text {
  joins = "member-of: {set_names.join(", ")}\nmnt-by: MNT-"
  match self {
    :route(block, origin, maintainer) => {
      class = if block == 2 { "route6" } else { "route" }
      "{class}: {blocks[block]}\norigin: {as_names[origin]}\n{joins}{maintainer}"
    }
    :aut_num(origin, maintainer) => "aut-num: {as_names[origin]}\n{joins}{maintainer}"
    :set(set, items, trusted) => {
      members = items.map(item => item.written().lower_ascii()).join(", # A comment\n  ")
      by_ref = if trusted is some(maintainer) { "\nmbrs-by-ref: MNT-{maintainer}" } else { "" }
      "{class_of(set)}: {set_names[set]}\nmembers: {members}{by_ref}"
    }
    :damaged_set(set, damage) => damaged(set, damage)
    :malformed => "route: 10.0.0.1/24\norigin: AS1"
  }
}

fn Body.defines(self, set: Int) -> Bool { self is :set(defined, _, _) and defined == set }

fn Body.damages(self, set: Int) -> Bool {
  self is :damaged_set(first, damage) and (first == set or damage is :joined(next) and next == set)
}

data Skipped { object: Placed, place: Text }

// Writes the objects, which are in the order that they'll be read. Returns the unusable ones.
fn put_in_mirror(objects: [Placed]) -> List<Skipped> {
  var skipped = List<Skipped>()
  for source in 0..3 {
    var defined = Set<Int>()
    for file in 0..3 {
      var dump = "% A header\n\n"
      for object in objects.filter(it => it.source == source and it.file == file) {
        if object.body is :malformed | :damaged_set(_, _)
            or object.body is :set(set, _, _) and not defined.add(set) {
          skipped.push(Skipped { object, place: "S{source}/{file}.db:{dump.count("\n") + 1}" })
        }

        dump.add("{object.body.written()}\n\n")
      }

      Mirror.put("S{source}", "{file}.db", dump)
    }
  }

  skipped
}

// Returns none if no source has the set, or the first that does only has it damaged.
fn members_of(objects: [Placed], set: Int) -> List<Item>? {
  deciding = try objects.first_where(it => it.body.defines(set) or it.body.damages(set))
  first = try objects.first_where(it => it.source == deciding.source and it.body.defines(set))
  :set(_, listed, trusted) = first.body else panic("it's a set")
  var members = listed
  for object in objects.filter(it => it.source == first.source) {
    match object.body {
      :route(block, _, maintainer) if set == 0 and trusted == maintainer =>
        members.push(:block(block))
      :aut_num(origin, maintainer) if set > 0 and trusted == maintainer =>
        members.push(:origin(origin))
      else => {}
    }
  }

  Set.of(members).keys()
}

fn damaged_at(objects: [Placed], skipped: [Skipped], item: Item) -> Text? {
  :set(set) = item.plain() else return none
  if members_of(objects.filter(it => may_come_from(item, it.source)), set) is not none {
    return none
  }

  skipped.first_where(
    it => may_come_from(item, it.object.source) and it.object.body.damages(set)
  )?.place
}

fn may_come_from(item: Item, source: Int) -> Bool {
  item is not :sourced(_, _) or item is :sourced(named, _) and named == source
}

// Returns why the item isn't the set that its plain name is, if it has a source.
fn why_unavailable(objects: [Placed], item: Item) -> prefixfilter.Unavailability? {
  :sourced(source, set) = item else return none
  if source == 3 { return :not_loaded }
  holders = objects.filter(it => it.body.defines(set) or it.body.damages(set)).map(it => it.source)
  if not holders.any(it => it == source) { return :absent }
  if holders[0] < source { :outranked("S{holders[0]}") } else { none }
}

fn excludes(policy: [Item], item: Item) -> Bool {
  item.plain() is :set(_) | :absent_set and policy.any(entry => entry.plain() == item.plain())
}

fn is_allowed(set: Int, item: Item) -> Bool {
  set == 0 or item is not :block(_) and item.plain() != :set(0)
}

// Whether one set leads to another that exists, in at least one step and at most `steps`, without
// entering one that the policy names.
fn reaches(objects: [Placed], policy: [Item], from: Int, to: Int, steps: Int = 3) -> Bool {
  steps > 0
    and members_of(objects, to) is not none
    and (members_of(objects, from) else []).any(item => {
      is_allowed(from, item)
        and not excludes(policy, item)
        and why_unavailable(objects, item) is none
        and item.plain() is :set(next)
        and (next == to or reaches(objects, policy, next, to, steps - 1))
    })
}

fn lets_in(objects: [Placed], policy: [Item], item: Item, wanted: Trio) -> Bool {
  objects.any(it => {
    it.body is :route(block, origin, _)
      and block == wanted
      and (item == :origin(origin) or item == :block(block))
      and not policy.has(:origin(origin))
      and not policy.has(:block(block))
  })
}

fn exists(objects: [Placed], item: Item) -> Bool {
  objects.any(it => match it.body {
    :route(block, origin, _) => item == :origin(origin) or item == :block(block)
    :aut_num(origin, _) => item == :origin(origin)
    :set(set, _, _) => item.plain() == :set(set)
    :damaged_set(_, _) | :malformed => false
  })
}

fn problems_in(objects: [Placed], policy: [Item], skipped: [Skipped], sets: [Int]) -> List<Text> {
  var problems = List<Text>()
  for set in sets {
    cycle = sets.filter(
      other => reaches(objects, policy, set, other) and reaches(objects, policy, other, set)
    )
    if not cycle.is_empty() {
      problems.push_unique(cycle.map(it => set_names[it]).sorted().join(" "))
    }

    for item in members_of(objects, set) else [] {
      listing = "{set_names[set]} lists {item.written()}"
      if not is_allowed(set, item) {
        problems.push("{listing.upper_ascii()} unsupported")
      } else if excludes(policy, item) {
        problems.push("{listing} excluded")
      } else if damaged_at(objects, skipped, item) is some(place) {
        problems.push("{listing} damaged at {place}")
      } else if why_unavailable(objects, item) is some(reason) {
        problems.push("{listing} unavailable: {reason}")
      } else if not exists(objects, item) {
        problems.push("{listing.upper_ascii()} missing")
      }
    }
  }

  problems
}

fn summary(problem: prefixfilter.Problem) -> Text {
  match problem {
    :cycle(sets) => sets.sorted().join(" ")
    :missing(it) => "{it.set} lists {it.member}".upper_ascii() + " missing"
    :unsupported(it) => "{it.set} lists {it.member}".upper_ascii() + " unsupported"
    :damaged(it, place) => "{it.set} lists {it.member} damaged at {place}"
    :excluded(it) => "{it.set} lists {it.member} excluded"
    :unavailable(it, set) => "{it.set} lists {it.member} unavailable: {set.reason}"
  }
}

test "a scattered mirror gives the model's filters, problems and skipped objects" (
  drawn: List<Placed>,
  entries: [Item; 2],
) {
  objects = drawn.sorted_by(it => (it.source, it.file))
  skipped = put_in_mirror(objects)
  registry = prefixfilter.load(["S0", "S1", "S2"])
  expect registry.skipped.map(place => "{place}") == skipped.map(it => it.place)

  compare_expansions(registry, objects, skipped, policy: [])
  compare_expansions(registry, objects, skipped, policy: entries)
}

// Returns each set, with each way to write it.
fn top_sets() -> List<(Int, Item)> {
  var tops = List<(Int, Item)>()
  for set in 0..3 {
    tops.push((set, :set(set)))
    for source in 0..4 { tops.push((set, :sourced(source, set))) }
  }

  tops
}

fn compare_expansions(
  registry: prefixfilter.Registry,
  objects: [Placed],
  skipped: [Skipped],
  policy: [Item],
) {
  written = policy.map(item => item.written().lower_ascii())
  parsed = Policy.new(written.map(entry => entry[..]))
  all: List<Int> = [0, 1, 2]
  for (top, asked) in top_sets() {
    name = asked.written()
    if excludes(policy, asked) {
      expect registry.expand(name, parsed) fails prefixfilter.ExcludedSet { .. }
      continue
    }

    if damaged_at(objects, skipped, asked) is some(place) {
      _ = registry.expand(name, parsed) catch prefixfilter.DamagedSet(e) {
        expect "{e}" == "{name} is damaged at {place}"
        continue
      }

      panic("a damaged set was expanded")
    }

    if why_unavailable(objects, asked) is some(reason) {
      expect registry.expand(name, parsed) fails prefixfilter.UnavailableSet { reason, .. }
      continue
    }

    if members_of(objects, top) is none {
      expect registry.expand(name, parsed) fails prefixfilter.UnknownSet { .. }
      continue
    }

    expansion = registry.expand(name, parsed)
    sets = all.filter(set => set == top or reaches(objects, policy, top, set))
    expect expansion.sets.sorted() == sets.map(set => set_names[set]).sorted()
    expect expansion.problems.map(summary).sorted()
      == problems_in(objects, policy, skipped, sets).sorted()

    items =
      sets.flat_map(set => (members_of(objects, set) else []).filter(it => is_allowed(set, it)))
    for block in 0..3 {
      route = cidr(blocks[block])
      is_named = items.any(item => lets_in(objects, [], item, block))
      gets_in = items.any(item => lets_in(objects, policy, item, block))
      expect expansion.filter.permits(route) == gets_in
      expect expansion.refused.count(it => it.prefix == route) == Int(is_named and not gets_in)
    }
  }
}
