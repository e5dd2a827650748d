// Finds the first of many ranges that matches a prefix, without trying each in turn.

import ./entry { Entry }
import ./prefix { Length, Prefix }

pub type RangeList {
  pub readonly entries: List<Entry> = [],
  // For a block and a length, the position of the first entry that's that block with that length.
  positions: Map<(Prefix, Length), Size> = Map(),
  block_lengths: Set<Length> = Set(),
}
  claim every entry in @entries { @block_lengths.has(entry.prefix.length) }
  claim every block: Prefix, length: Length {
    @positions.get((block, length)) == @entries.find_where(entry => spans(entry, block, length))
  }

spec fn spans(entry: Entry, block: Prefix, length: Int) -> Bool {
  entry.prefix == block and entry.min_length <= length <= entry.max_length
}

pub fn RangeList.new() -> RangeList { RangeList {} }

pub fn RangeList.push(edit self, entry: Entry) {
  claim @entries == old @entries + [entry]

  for length in entry.min_length..entry.max_length + 1 {
    _ = @positions.get_or_insert((entry.prefix, length), @entries.size)
  }

  @block_lengths.add(entry.prefix.length)
  @entries.push(entry)
}

// Only one block of each length holds the route, so this takes at most 129 lookups.
pub fn RangeList.first_match(self, route: Prefix) -> Entry? {
  claim (result is none) == every entry in @entries { not entry.matches(route) }
  claim if result is some(found) { is_first_match(@entries, route, found) }

  var first = @entries.size
  for length in @block_lengths {
    if length <= route.length
        and Prefix.around(route.family, route.address, length) is some(block)
        and @positions.get((block, route.length)) is some(position) {
      first = min(first, position)
    }
  }

  @entries.get(first)
}

pub spec fn is_first_match(entries: [Entry], route: Prefix, found: Entry) -> Bool {
  any at, entry in entries {
    entry == found and entry.matches(route) and every i in 0..at { not entries[i].matches(route) }
  }
}
