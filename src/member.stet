// What a set can list. All text here is in upper case.

import ./entry { Entry, spells_entry }
import ./message { is_printable, printable }

pub table SetKind | class: Str  | name_start: Str {
  as_set          | "as-set"    | "AS-"
  route_set       | "route-set" | "RS-"
}

pub type Member =
  | set(Text)          // whatever that set names, written with or without its source
  | origin(u32)        // the route objects with this AS number as their origin
  | routes(Entry)      // the route objects that this prefix or range matches
  | unsupported(Text)  // nothing

pub Member is Shown {
  fn text(self) -> Text {
    claim is_printable(result)

    printable(match self {
      :set(name) | :unsupported(name) => name
      :origin(number) => "AS{number}"
      :routes(entry) => "{entry}"
    })
  }
}

const name_characters = ascii_set_where(c => c is 'A'..='Z' | '0'..='9' | '-' | '_' | ':')

// Whether this is a name for that kind of set. Its first part that starts with AS- or RS- decides.
pub spec fn names_set(name: [u8], kind: SetKind) -> Bool {
  (every c in name {
    'A' <= c <= 'Z' or '0' <= c <= '9' or c == '-' or c == '_' or c == ':'
  }) and first_kind(name.parts(':')) == kind
}

spec fn first_kind(parts: [[u8]]) -> SetKind? {
  first = try parts.first()
  if first.starts_with("AS-") { return :as_set }
  if first.starts_with("RS-") { return :route_set }
  first_kind(parts[1..])
}

// Returns the kind of set that has a name like AS-CUSTOMERS or AS64500:RS-ROUTES.
pub fn kind_of_set(name: Str) -> SetKind? {
  claim every kind: SetKind { (result == kind) == names_set(name, kind) }

  if name.skip(0, name_characters) < name.size { return none }
  for part in name.split(':') {
    invariant first_kind(_rest.remaining()) == first_kind(name.parts(':'))

    for kind in SetKind.all {
      if part.starts_with(kind.name_start) { return kind }
    }
  }

  none
}

const source_characters = ascii_set_where(c => c is 'A'..='Z' | '0'..='9' | '-' | '_')

// Whether the text is a source, then `::`, then a set's name with no `::` in it.
pub spec fn has_source(text: [u8]) -> Bool {
  colon = text.find_or_end(':')
  0 < colon < text.size - 1
    and (every c in text[..colon] { 'A' <= c <= 'Z' or '0' <= c <= '9' or c == '-' or c == '_' })
    and text[colon + 1] == ':'
    and (any kind: SetKind { names_set(text[colon + 2..], kind) })
    and not text[colon + 2..].contains("::")
}

spec fn without_source(text: [u8]) -> [u8] {
  if has_source(text) { text[text.find_or_end(':') + 2..] } else { text }
}

// Splits a name such as RIPE::AS-CUSTOMERS into its source and its plain name.
pub fn cut_source(text: Str) -> (Str, Str)? {
  claim (result is not none) == has_source(text)
  claim if result is some((source, name)) {
    source.bytes == text.bytes[..text.bytes.find_or_end(':')] and name.bytes == without_source(text)
  }

  (source, rest) = text.cut(':')
  name = try (try rest).strip_prefix(":")
  if source.is_empty() or source.skip(0, source_characters) < source.size { return none }
  if kind_of_set(name) is none or name.contains("::") { return none }
  (source, name)
}

pub fn plain_name(text: Str) -> Str {
  claim result.bytes == without_source(text)
  claim not has_source(result) by { a_source_needs_two_colons(result) }

  if cut_source(text) is some((_, name)) { name } else { text }
}

proof fn a_source_needs_two_colons(text: [u8]) {
  claim if has_source(text) { text.contains("::") }

  prove if has_source(text) { appears_at(text, "::", text.find_or_end(':')) }
}

// Whether the text is AS and then this number, in decimal.
pub spec fn spells_as(text: [u8], number: u32) -> Bool {
  text.size > 2
    and text[0] == 'A'
    and text[1] == 'S'
    and (every digit in text[2..] { '0' <= digit <= '9' })
    and value_of_digits(text[2..], 10) == number
}

pub fn parse_as_number(text: Str) -> u32? {
  claim every number: u32 { (result == number) == spells_as(text, number) }

  u32.of(try (try text.strip_prefix("AS")).to_u64())
}

// Whether the text stands for this member, when it's listed in that kind of set.
pub spec fn spells_member(text: [u8], listed_in: SetKind, member: Member) -> Bool {
  plain = without_source(text)
  is_set = names_set(plain, :as_set) or listed_in == :route_set and names_set(plain, :route_set)
  match member {
    :origin(number) => spells_as(text, number)
    :set(name) => name == text and is_set
    :routes(entry) => listed_in == :route_set and spells_entry(text, entry)
    :unsupported(name) => name == text
      and not is_set
      and (every number: u32 { not spells_as(text, number) })
      and (listed_in == :as_set or every entry: Entry { not spells_entry(text, entry) })
  }
}

// Reads one item of a set's members. An as-set may list only AS numbers and other as-sets.
internal fn Member.parse(text: Str, listed_in: SetKind) -> Member {
  claim every member: Member { (result == member) == spells_member(text, listed_in, member) }

  if parse_as_number(text) is some(number) { return :origin(number) }
  if kind_of_set(plain_name(text)) is some(kind) and (kind == :as_set or listed_in == :route_set) {
    return :set(text)
  }

  if listed_in == :route_set and Entry.parse(text) is some(entry) { return :routes(entry) }
  :unsupported(text)
}
