// Collects the sets and routes of one source, such as RIPE or RADB, from its dumps.

import ./entry { Entry }
import ./member { Member, SetKind, kind_of_set, parse_as_number }
import ./prefix { Prefix }
import ./rpsl { NotRpsl, Object }

pub data Route { prefix: Prefix, origin: u32 }

// Where an object or a line is in the mirror.
pub data Place { source: Text, file: Text, line_number: Int }

pub Place is Shown {
  fn text(self) -> Text { "{@source}/{@file}:{@line_number}" }
}

// A set as it's written. It admits the applicants that one of `trusted_maintainers` maintains.
type SetObject { members: List<Member>, trusted_maintainers: Set<Text> }

// A route object or an aut-num that asks to be in a set, with `member-of`.
type Applicant { member: Member, maintainers: List<Text> }

pub type Source {
  name: Text,
  set_objects: Map<Text, SetObject> = Map(),
  applicants: Map<Text, List<Applicant>> = Map(),
  pub readonly routes: List<Route> = [],
  pub readonly as_numbers: List<u32> = [],
  pub readonly skipped: List<Place> = [],
}

pub fn Source.new(name: Str) -> Source { Source { name } }

// Registries hold some old objects that are malformed. Those register nothing, so they're listed in
// `skipped`, where failing would keep every other customer from getting a filter.
pub fn Source.add_dump(edit self, file: Str, dump: [u8]) fails NotRpsl {
  var reader = rpsl.Reader.new(dump)
  while reader.advance() {
    if not @add_object(reader.object) {
      @skipped.push(Place { source: @name, file, line_number: reader.object.line_number })
    }
  }
}

// Returns false if the object is of a class that filters depend on, but can't be used.
fn Source.add_object(edit self, object: Object) -> Bool {
  if object.has_class("route") or object.has_class("route6") {
    route = parse_route(object) else return false
    @routes.push(route)
    @add_applicant(object, :routes(Entry.exactly(route.prefix)), :route_set)
  } else if object.has_class("aut-num") {
    number = as_number(object, "aut-num") else return false
    @as_numbers.push(number)
    @add_applicant(object, :origin(number), :as_set)
  } else if SetKind.all.first_where(kind => object.has_class(kind.class)) is some(kind) {
    return @add_set(object, kind)
  }

  true
}

fn Source.add_set(edit self, object: Object, kind: SetKind) -> Bool {
  name = object.only_item(kind.class) else return false
  if kind_of_set(name) != kind or @set_objects.has(name) { return false }
  items = object.items("members") + object.items("mp-members")
  @set_objects[name] = SetObject {
    members: items.map(item => Member.parse(item, kind)),
    trusted_maintainers: Set.of(object.items("mbrs-by-ref")),
  }

  true
}

fn Source.add_applicant(edit self, object: Object, member: Member, kind: SetKind) {
  names = object.items("member-of").filter(name => kind_of_set(name) == kind)
  for name in names {
    @applicants.get_or_insert(name, [])
      .push(Applicant { member, maintainers: object.items("mnt-by") })
  }
}

// Whether this AS number has an aut-num or a route object.
pub spec fn Source.has_as(self, number: u32) -> Bool {
  @as_numbers.has(number) or any route in @routes { route.origin == number }
}

pub spec fn Source.has_set(self, name: Str) -> Bool { @set_objects.has(name) }

// Whether this source's set lists the member, or the member asks to join and the set lets it.
pub spec fn Source.has_member(self, name: Str, member: Member) -> Bool {
  @set_objects.get(name) is some(set)
    and (set.members.has(member)
      or @applicants.get(name) is some(applicants) and set.lets_in(member, applicants))
}

spec fn SetObject.lets_in(self, member: Member, applicants: [Applicant]) -> Bool {
  any applicant in applicants { applicant.member == member and @trusts(applicant) }
}

spec fn SetObject.trusts(self, applicant: Applicant) -> Bool {
  any name in @trusted_maintainers { name == "ANY" or applicant.maintainers.has(name) }
}

// Returns each set's members, once each: those that it lists, and the applicants that it admits.
// Applicants never cross sources, since a maintainer's name in another may belong to someone else.
pub fn Source.sets(self) -> Map<Text, List<Member>> {
  claim every name: Text { result.has(name) == @has_set(name) }
  claim every name, members in result {
    every member: Member { members.has(member) == @has_member(name, member) }
  }

  var sets = Map<Text, List<Member>>()
  for name, set in @set_objects {
    sets[name] = set.members_with(if @applicants.get(name) is some(found) { found[..] } else { [] })
  }

  sets
}

fn SetObject.members_with(self, applicants: [Applicant]) -> List<Member> {
  claim every member: Member {
    result.has(member) == (@members.has(member) or @lets_in(member, applicants))
  }

  var members = Set.of(@members)
  for at, applicant in applicants {
    invariant every member: Member {
      members.has(member) == (@members.has(member) or @lets_in(member, applicants[..at]))
    }

    if @admits(applicant) { members.add(applicant.member) }
  }

  members.keys()
}

fn SetObject.admits(self, applicant: Applicant) -> Bool {
  claim result == @trusts(applicant)

  @trusted_maintainers.has("ANY")
    or applicant.maintainers.any(name => @trusted_maintainers.has(name))
}

fn parse_route(object: Object) -> Route? {
  is_ipv6 = object.has_class("route6")
  prefix = try Prefix.parse(try object.only_item(if is_ipv6 { "route6" } else { "route" }))
  if is_ipv6 != (prefix.family == :ipv6) { return none }
  Route { prefix, origin: try as_number(object, "origin") }
}

fn as_number(object: Object, attribute: Str) -> u32? {
  parse_as_number(try object.only_item(attribute))
}
