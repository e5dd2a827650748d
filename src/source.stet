// Collects the sets and routes of one source, such as RIPE or RADB, from its dumps.

import ./member { Member, SetKind, kind_of_set, parse_as_number }
import ./prefix { Prefix }
import ./rpsl { NotRpsl, Object }

pub data Route { prefix: Prefix, origin: u32 }

// Where an object or a line is in the mirror.
pub data Place { source: Text, file: Text, line_number: Int }

pub Place is Shown {
  fn text(self) -> Text { "{@source}/{@file}:{@line_number}" }
}

pub type Source {
  name: Text,
  pub readonly sets: Map<Text, List<Member>> = Map(),
  pub readonly routes: List<Route> = [],
  pub readonly as_numbers: List<u32> = [],
  pub readonly skipped: List<Place> = [],
}

pub fn Source.new(name: Str) -> Source { Source { name } }

// Registries hold some old objects that are malformed. Those register nothing, so they're listed in
// `skipped`, where failing would keep every other customer from getting a filter.
pub fn Source.add_dump(edit self, file: Str, dump: [u8]) fails NotRpsl {
  rpsl.each_object(dump, object => {
    if not @add_object(object) {
      @skipped.push(Place { source: @name, file, line_number: object.line_number })
    }
  })
}

// Returns false if the object is of a class that filters depend on, but can't be used.
fn Source.add_object(edit self, object: Object) -> Bool {
  if object.has_class("route") or object.has_class("route6") {
    @routes.push(parse_route(object) else return false)
  } else if object.has_class("aut-num") {
    @as_numbers.push(as_number(object, "aut-num") else return false)
  } else if SetKind.all.first_where(kind => object.has_class(kind.class)) is some(kind) {
    return @add_set(object, kind)
  }

  true
}

fn Source.add_set(edit self, object: Object, kind: SetKind) -> Bool {
  name = object.only_item(kind.class) else return false
  if kind_of_set(name) != kind or @sets.has(name) { return false }
  items = object.items("members") + object.items("mp-members")
  @sets[name] = Set.of(items.map(item => Member.parse(item, kind))).keys()
  true
}

fn parse_route(object: Object) -> Route? {
  is_ipv6 = object.has_class("route6")
  prefix = try Prefix.parse(try object.only_item(if is_ipv6 { "route6" } else { "route" }))
  if is_ipv6 != (prefix.family == :ipv6) { return none }
  Route { prefix, origin: try as_number(object, "origin") }
}

fn as_number(object: Object, attribute: Str) -> u32? {
  parse_as_number(try object.only_item(attribute))
}
