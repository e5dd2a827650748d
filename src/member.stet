// What a set can list. All text here is in upper case.

import ./entry { Entry }

pub table SetKind | class: Str  | name_start: Str {
  as_set          | "as-set"    | "AS-"
  route_set       | "route-set" | "RS-"
}

pub type Member =
  | set(Text)          // whatever that set names
  | origin(u32)        // the route objects with this AS number as their origin
  | routes(Entry)      // the route objects that this prefix or range matches
  | unsupported(Text)  // nothing

pub Member is Shown {
  fn text(self) -> Text {
    match self {
      :set(name) | :unsupported(name) => name
      :origin(number) => "AS{number}"
      :routes(entry) => "{entry}"
    }
  }
}

const name_characters = ascii_set_where(c => c is 'A'..='Z' | '0'..='9' | '-' | '_' | ':')

// Returns the kind of set that has a name like AS-CUSTOMERS or AS64500:RS-ROUTES.
pub fn kind_of_set(name: Str) -> SetKind? {
  if name.skip(0, name_characters) < name.size { return none }
  for part in name.split(':') {
    for kind in SetKind.all {
      if part.starts_with(kind.name_start) { return kind }
    }
  }

  none
}

pub fn parse_as_number(text: Str) -> u32? { u32.of(try (try text.strip_prefix("AS")).to_u64()) }

// Reads one item of a set's members. An as-set may list only AS numbers and other as-sets.
internal fn Member.parse(text: Str, listed_in: SetKind) -> Member {
  if parse_as_number(text) is some(number) { return :origin(number) }
  if kind_of_set(text) is some(kind) and (kind == :as_set or listed_in == :route_set) {
    return :set(text)
  }

  if listed_in == :route_set and Entry.parse(text) is some(entry) { return :routes(entry) }
  :unsupported(text)
}
