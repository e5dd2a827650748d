// Finds the first of many ranges that matches a prefix, without trying each in turn.

import ./entry { Entry }
import ./prefix { Length, Prefix }

pub type RangeList {
  pub readonly entries: List<Entry> = [],
  // For a block and a length, the position of the first entry that's that block with that length.
  positions: Map<(Prefix, Length), Size> = Map(),
  block_lengths: Set<Length> = Set(),
}
  claim every entry in @entries { @block_lengths.has(entry.prefix.length) }
  claim every block: Prefix, length: Length {
    if @positions.get((block, length)) is some(at) {
      at < @entries.size and spans(@entries[at], block, length)
    }
  }

  claim every at, entry in @entries {
    every length: Length {
      if spans(entry, entry.prefix, length) {
        @positions.get((entry.prefix, length)) is some(first) and first <= at
      }
    }
  }

spec fn spans(entry: Entry, block: Prefix, length: Int) -> Bool {
  entry.prefix == block and entry.min_length <= length <= entry.max_length
}

pub fn RangeList.new() -> RangeList { RangeList {} }

pub fn RangeList.push(edit self, entry: Entry) {
  claim @entries == old @entries + [entry]

  for length in entry.min_length..entry.max_length + 1 {
    invariant @entries == old @entries and identical(@block_lengths, old @block_lengths)
    invariant every block: Prefix, other: Length {
      is_new =
        not (old @positions).has((block, other)) and spans(entry, block, other) and other < length
      @positions.get((block, other))
        == if is_new { @entries.size } else { (old @positions).get((block, other)) }
    }

    _ = @positions.get_or_insert((entry.prefix, length), @entries.size)
  }

  @block_lengths.add(entry.prefix.length)
  @entries.push(entry)
}

// Only one block of each length holds the route, so this takes at most 129 lookups.
pub fn RangeList.first_match(self, route: Prefix) -> Entry? {
  claim (result is none) == every entry in @entries { not entry.matches(route) }
  claim if result is some(found) { is_first_match(@entries, route, found) }

  var first = @entries.size
  for length in @block_lengths {
    invariant 0 <= first <= @entries.size
    invariant if first < @entries.size { @entries[first].matches(route) }
    invariant every at in 0..first {
      if @entries[at].matches(route) { _rest.has(@entries[at].prefix.length) }
    }

    if length <= route.length
        and Prefix.around(route.family, route.address, length) is some(block)
        and @positions.get((block, route.length)) is some(position) {
      first = min(first, position)
    }
  }

  @entries.get(first)
}

pub spec fn is_first_match(entries: [Entry], route: Prefix, found: Entry) -> Bool {
  any at, entry in entries {
    entry == found and entry.matches(route) and every i in 0..at { not entries[i].matches(route) }
  }
}
