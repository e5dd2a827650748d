// Collects the sets and routes of one source, such as RIPE or RADB, from its dumps.

part objects, source_lemmas

import ./entry { Entry }
import ./member {
  Member, SetKind, kind_of_set, names_set, parse_as_number, spells_as, spells_member,
}
import ./message { is_printable, printable }
import ./prefix { Prefix, spells_prefix }
import ./rpsl { NotRpsl, Object, Paragraph }

pub data Route { prefix: Prefix, origin: u32 }

// Where an object or a line is in the mirror.
pub data Place { source: Text, file: Text, line_number: Int }

pub Place is Shown {
  fn text(self) -> Text {
    claim is_printable(result)

    printable("{@source}/{@file}:{@line_number}")
  }
}

// A set as it's written. It accepts the applicants that one of `trusted_maintainers` maintains.
type SetObject { members: List<Member>, trusted_maintainers: Set<Text> }

// A route object or an aut-num that asks to be in a set, with `member-of`. It may ask to be in
// thousands, so they all share one copy of its maintainers.
type Applicant { member: Member, maintainers: Frozen<Set<Text>> }

pub type Source {
  pub readonly name: Text,
  pub readonly dumps: ProofOnly<List<Dump>> = proof_only([]),
  set_objects: Map<Text, SetObject> = Map(),
  applicants: Map<Text, List<Applicant>> = Map(),
  pub readonly routes: List<Route> = [],
  pub readonly as_numbers: List<u32> = [],
  pub readonly skipped: List<Place> = [],
  // Each name that a skipped object gives to a set, and where the first such object is.
  pub readonly skipped_sets: Map<Text, Place> = Map(),
}

pub fn Source.new(name: Str) -> Source {
  claim result.name == name and result.dumps.size == 0 and holds_its_dumps(result)

  Source { name }
}

// Registries hold some old objects that are malformed. Those register nothing, so they're listed in
// `skipped`, where failing would keep every other customer from getting a filter.
pub fn Source.add_dump(edit self, file: Str, dump: [u8]) fails NotRpsl {
  proved require holds_its_dumps(self)
  claim fails == (rpsl.objects_in(dump) is none)
  claim @name == old @name
  claim if succeeds { @dumps == old @dumps + [Dump { file, bytes: dump }] }

  claim if succeeds { holds_its_dumps(self) }
  claim if succeeds {
    every route: Route {
      @routes.has(route) == ((old @routes).has(route) or has_route_object(dump, route))
    }
  }

  spec earlier = @dumps.flat_map(it => it.objects())
  spec added = Dump { file, bytes: dump }.objects()
  var reader = rpsl.Reader.new(dump)
  loop {
    invariant @name == old @name and identical(@dumps, old @dumps)
    invariant reader.objects() == rpsl.objects_in(dump)
    invariant if reader.objects() is not none {
      reader.count <= added.size and @holds(earlier + added[..reader.count])
    }

    spec done = earlier + added.first_items(reader.count)
    if not reader.advance() { break }
    spec before = self
    @add_or_skip(file, reader.object)
    prove if reader.objects() is not none { @holds(earlier + added[..reader.count]) } by {
      prove earlier + added[..reader.count]
        == done + [Filed { file, object: reader.object.written() }]
      one_more_object(before, self, done, Filed { file, object: reader.object.written() })
    }
  }

  prove @holds(earlier + added)
  @dumps = proof_only(@dumps + [Dump { file, bytes: dump }])
  prove @dumps.flat_map(it => it.objects()) == earlier + added
}

fn Source.add_or_skip(edit self, file: Str, object: Object) {
  claim @name == old @name and identical(@dumps, old @dumps)
  claim adds(old self, self, object.written())
  claim adds_skipped(old self, self, Filed { file, object: object.written() })
  claim adds_skipped_sets(old self, self, Filed { file, object: object.written() })

  if @add_object(object) { return }
  place = Place { source: @name, file, line_number: object.line_number }
  @skipped.push(place)
  for name in object.items("as-set") + object.items("route-set") {
    if not @skipped_sets.has(name) { @skipped_sets[name] = place }
  }
}

// Returns false if the object can't be used, and a filter might have depended on it.
fn Source.add_object(edit self, object: Object) -> Bool {
  claim @name == old @name and identical(@dumps, old @dumps) and @skipped == old @skipped
  claim identical(@skipped_sets, old @skipped_sets)
  claim adds(old self, self, object.written())
  claim result == not (old self).would_skip(object.written())

  if not object.has_one_class() { return false }
  if object.has_class("route") or object.has_class("route6") {
    route = parse_route(object) else return false
    @routes.push(route)
    add_applicant(edit @applicants, object, :routes(Entry.exactly(route.prefix)), :route_set)
  } else if object.has_class("aut-num") {
    number = as_number(object, "aut-num") else return false
    @as_numbers.push(number)
    add_applicant(edit @applicants, object, :origin(number), :as_set)
  } else if SetKind.all.first_where(kind => object.has_class(kind.class)) is some(kind) {
    return add_set(edit @set_objects, object, kind)
  }

  true
}

fn add_set(edit sets: Map<Text, SetObject>, object: Object, kind: SetKind) -> Bool {
  proved require object.written().has_one_class(), object.written().has_class(kind.class)
  claim adds_set(old sets, sets, object.written())
  claim result == any name: Text { defines(object.written(), name) and not (old sets).has(name) }

  name = object.only_item(kind.class) else return false
  if kind_of_set(name) != kind or sets.has(name) { return false }
  sets[name] = parse_set(object, kind)
  true
}

fn parse_set(object: Object, kind: SetKind) -> SetObject {
  proved require object.written().has_class(kind.class)
  claim result.is_written_as(object.written())

  items = object.items("members") + object.items("mp-members")
  SetObject {
    members: items.map(item => Member.parse(item, kind)),
    trusted_maintainers: Set.of(object.items("mbrs-by-ref")),
  }
}

fn add_applicant(
  edit applicants: Map<Text, List<Applicant>>,
  object: Object,
  joining: Member,
  kind: SetKind,
) {
  spec written = object.written()

  claim every name: Text, member: Member, maintainer: Text {
    has_applicant(applicants, name, member, maintainer)
      == (has_applicant(old applicants, name, member, maintainer)
        or written.items("member-of").has(name)
          and names_set(name, kind)
          and member == joining
          and (maintainer == "ANY" or written.items("mnt-by").has(maintainer)))
  }

  wanted = object.items("member-of").filter(name => kind_of_set(name) == kind)
  if wanted.is_empty() { return }
  names = Set.of(wanted).keys()
  maintainers = Frozen.of(Set.of(object.items("mnt-by")))
  for at, set in names {
    invariant every name: Text, member: Member, maintainer: Text {
      has_applicant(applicants, name, member, maintainer)
        == (has_applicant(old applicants, name, member, maintainer)
          or names[..at].has(name)
            and member == joining
            and (maintainer == "ANY" or written.items("mnt-by").has(maintainer)))
    }

    applicants.get_or_insert(set, []).push(Applicant { member: joining, maintainers })
  }
}

// Whether this AS number has an aut-num or a route object.
pub spec fn Source.has_as(self, number: u32) -> Bool {
  @as_numbers.has(number) or any route in @routes { route.origin == number }
}

pub spec fn Source.has_set(self, name: Str) -> Bool { @set_objects.has(name) }

// Whether it has a set of this name, either well-formed or damaged.
pub spec fn Source.knows_set(self, name: Str) -> Bool { @has_set(name) or @skipped_sets.has(name) }

// Whether this source's set lists the member, or the member asks to join and the set lets it.
pub spec fn Source.has_member(self, name: Str, member: Member) -> Bool {
  @set_objects.get(name) is some(set)
    and (set.members.has(member)
      or @applicants.get(name) is some(applicants) and set.accepts_member(member, applicants))
}

spec fn SetObject.accepts_member(self, member: Member, applicants: [Applicant]) -> Bool {
  any applicant in applicants { applicant.member == member and @trusts(applicant) }
}

spec fn SetObject.trusts(self, applicant: Applicant) -> Bool {
  any name in @trusted_maintainers { name == "ANY" or applicant.maintainers.has(name) }
}

// Returns each set's members, once each: those that it lists, and the applicants that it accepts.
// Applicants never cross sources, since a maintainer's name in another may belong to someone else.
pub fn Source.sets(self) -> Map<Text, List<Member>> {
  claim every name: Text { result.has(name) == @has_set(name) }
  claim every name, members in result {
    every member: Member { members.has(member) == @has_member(name, member) }
  }

  var sets = Map<Text, List<Member>>()
  for name, set in @set_objects {
    sets[name] = set.members_with(if @applicants.get(name) is some(found) { found[..] } else { [] })
  }

  sets
}

fn SetObject.members_with(self, applicants: [Applicant]) -> List<Member> {
  claim every member: Member {
    result.has(member) == (@members.has(member) or @accepts_member(member, applicants))
  }

  var members = Set.of(@members)
  for at, applicant in applicants {
    invariant every member: Member {
      members.has(member) == (@members.has(member) or @accepts_member(member, applicants[..at]))
    }

    if @accepts(applicant) { members.add(applicant.member) }
  }

  members.keys()
}

fn SetObject.accepts(self, applicant: Applicant) -> Bool {
  claim result == @trusts(applicant)

  @trusted_maintainers.has("ANY") or @trusted_maintainers.has_any(applicant.maintainers)
}

fn parse_route(object: Object) -> Route? {
  proved require object.written().has_one_class()
  proved require object.written().has_class("route") or object.written().has_class("route6")
  claim every route: Route { (result == route) == registers(object.written(), route) }

  is_ipv6 = object.has_class("route6")
  prefix = try Prefix.parse(try object.only_item(if is_ipv6 { "route6" } else { "route" }))
  if is_ipv6 != (prefix.family == :ipv6) { return none }
  Route { prefix, origin: try as_number(object, "origin") }
}

fn as_number(object: Object, attribute: Str) -> u32? {
  claim every number: u32 {
    (result == number) == (object.written().items(attribute) is [item] and spells_as(item, number))
  }

  parse_as_number(try object.only_item(attribute))
}
