// A prefix with a range of lengths, which is one line of a filter.

import ./prefix { Length, Prefix, join_halves, spells_prefix }

// Stands for every prefix inside `prefix` whose length is from `min_length` to `max_length`.
pub type Entry {
  pub readonly prefix: Prefix,
  pub readonly min_length: Length,
  pub readonly max_length: Length,
}
  claim @prefix.length <= @min_length <= @max_length <= @prefix.family.max_length

pub Entry is Equal

// An entry prints as RPSL writes it, such as 192.0.2.0/24 or 192.0.2.0/24^25-26.
pub Entry is Shown {
  fn text(self) -> Text {
    if @max_length == @prefix.length { return "{@prefix}" }
    "{@prefix}^{@min_length}-{@max_length}"
  }
}

pub fn Entry.exactly(prefix: Prefix) -> Entry {
  claim every other: Prefix { result.matches(other) == (other == prefix) }

  Entry { prefix, min_length: prefix.length, max_length: prefix.length }
}

// Whether the text is this entry's prefix, and then an operator that gives its lengths.
pub spec fn spells_entry(text: [u8], entry: Entry) -> Bool {
  (block, operator) = text.cut('^')
  (own, longest) = (entry.prefix.length, entry.prefix.family.max_length)
  spells_prefix(block, entry.prefix) and match operator {
    none => entry.min_length == own and entry.max_length == own
    some(range) if range == "-" => entry.min_length == own + 1 and entry.max_length == longest
    some(range) if range == "+" => entry.min_length == own and entry.max_length == longest
    some(range) => {
      (low, high) = range.cut('-')
      spells_length(low, entry.min_length) and spells_length(high else low, entry.max_length)
    }
  }
}

spec fn spells_length(text: [u8], length: Length) -> Bool {
  text.size > 0
    and (every digit in text { '0' <= digit <= '9' })
    and value_of_digits(text, 10) == length
}

// Reads a prefix with an optional range operator from RFC 2622: ^- for its more specifics, ^+ for
// those and itself, ^n for those of length n, and ^n-m for those of lengths n to m.
pub fn Entry.parse(text: Str) -> Entry? {
  claim every entry: Entry { (result == entry) == spells_entry(text, entry) }

  (block, operator) = text.cut('^')
  prefix = try Prefix.parse(block)
  longest = prefix.family.max_length
  match operator else return Entry.exactly(prefix) {
    "-" => Entry.ranging(prefix, prefix.length + 1, longest)
    "+" => Entry.ranging(prefix, prefix.length, longest)
    range => {
      (low, high) = range.cut('-')
      Entry.ranging(prefix, try parse_length(low), try parse_length(high else low))
    }
  }
}

fn parse_length(text: Str) -> Length? {
  claim every length: Length { (result == length) == spells_length(text, length) }

  Length.of(try Int.of(try text.to_u64()))
}

fn Entry.ranging(prefix: Prefix, min_length: Int, max_length: Int) -> Entry? {
  if not (prefix.length <= min_length <= max_length <= prefix.family.max_length) { return none }
  Entry { prefix, min_length, max_length }
}

pub fn Entry.matches(self, route: Prefix) -> Bool {
  @prefix.contains(route) and @min_length <= route.length <= @max_length
}

// Returns one entry that does the work of both, if `second` carries on where `first` stops: either
// the same lengths in the other half of a block, or the next lengths in the same prefix.
pub fn merge(first: Entry, second: Entry) -> Entry? {
  claim if result is some(both) {
    every route: Prefix {
      both.matches(route) == (first.matches(route) or second.matches(route))
    }
  }

  claim if result is some(both) {
    both.prefix.family == first.prefix.family and both.prefix.address == first.prefix.address
  }

  if first.prefix == second.prefix and second.min_length == first.max_length + 1 {
    return Entry { ..first, max_length: second.max_length }
  }

  if first.min_length != second.min_length or first.max_length != second.max_length { return none }
  Entry { ..first, prefix: try join_halves(first.prefix, second.prefix) }
}
