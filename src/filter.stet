// Aggregates prefixes into a filter.

part commands

import ./entry { Entry, merge }
import ./message { is_printable, printable }
import ./prefix { Family, Prefix }

// A prefix list for each family, in order of address.
pub type Filter { pub readonly ipv4: List<Entry>, pub readonly ipv6: List<Entry> }
  claim every entry in @ipv4 { entry.prefix.family == :ipv4 }
  claim every entry in @ipv6 { entry.prefix.family == :ipv6 }
  claim are_in_order(@ipv4) and are_in_order(@ipv6)

pub Filter is Equal

// Returns a filter that permits exactly these prefixes, which may be in any order and may repeat.
pub fn Filter.of(prefixes: [Prefix]) -> Filter {
  claim every route: Prefix { result.permits(route) == prefixes.has(route) }
  claim terminates

  entries = aggregate(prefixes)
  Filter {
    ipv4: entries.filter(entry => entry.prefix.family == :ipv4),
    ipv6: entries.filter(entry => entry.prefix.family == :ipv6),
  }
}

pub fn Filter.entries(self, family: Family) -> [Entry] {
  match family {
    :ipv4 => @ipv4
    :ipv6 => @ipv6
  }
}

// Whether a router with this filter would accept the route.
pub fn Filter.permits(self, route: Prefix) -> Bool {
  claim result == (covers(@ipv4, route) or covers(@ipv6, route))
  claim terminates

  // Only a block around the route can match it. Each starts no later than the longer ones, so the
  // search only moves back through the list, and skips a block that no entry can be.
  entries = @entries(route.family)
  var end = entries.size
  for length in reverse 0..route.length + 1 {
    invariant 0 <= end <= entries.size
    invariant every at, entry in entries {
      if entry.matches(route) { at < end and entry.prefix.length < length }
    }

    start = route.start_at(length)
    if end > 0 and entries[end - 1].prefix.address > start {
      end = entries.partition_point(entry => entry.prefix.address <= start)
    }

    while end > 0 and entries[end - 1].prefix.address == start {
      decreases end
      invariant 0 <= end <= entries.size
      invariant every at in 0..end { entries[at].prefix.address <= start }
      invariant every at, entry in entries {
        if entry.matches(route) { at < end }
      }

      if entries[end - 1].matches(route) { return true }
      end -= 1
    }
  }

  false
}

// The two sorts decide the list's order and how short it gets, but not what it matches.
fn aggregate(prefixes: [Prefix]) -> List<Entry> {
  claim every route: Prefix { covers(result, route) == prefixes.has(route) }
  claim are_in_order(result)

  // First, neighbors of one length become the largest blocks that they fill.
  var singles = prefixes.map(Entry.exactly)
  singles.sort_by(entry => entry.prefix.by_length())
  prove every route: Prefix { covers(singles, route) == prefixes.has(route) }
  singles.dedup()
  var blocks = merge_runs(singles)

  // Then a block that's filled at several consecutive lengths becomes one entry.
  blocks.sort_by(entry => (entry.prefix.by_address(), entry.min_length))
  merge_runs(blocks)
}

// Merges each entry into those just before it, for as long as they fit together.
fn merge_runs(entries: [Entry]) -> List<Entry> {
  claim every route: Prefix { covers(result, route) == covers(entries, route) }
  claim if are_in_order(entries) { are_in_order(result) }

  var merged = List<Entry>()
  for at, entry in entries {
    invariant if are_in_order(entries) {
      are_in_order(merged) and every later in entries[at..] { can_follow(merged, later) }
    }

    push_merging(edit merged, entry)
  }

  merged
}

fn push_merging(edit merged: List<Entry>, entry: Entry) {
  claim every route: Prefix {
    covers(merged, route) == (covers(old merged, route) or entry.matches(route))
  }

  claim if are_in_order(old merged) and can_follow(old merged, entry) {
    are_in_order(merged) and can_follow(merged, entry)
  }

  var newest = entry
  while merged.last() is some(previous) and merge(previous, newest) is some(both) {
    invariant every route: Prefix {
      (covers(merged, route) or newest.matches(route))
        == (covers(old merged, route) or entry.matches(route))
    }

    newest = both
    _ = merged.pop()
  }

  merged.push(newest)
}

spec fn covers(entries: [Entry], route: Prefix) -> Bool {
  any entry in entries { entry.matches(route) }
}

// Whether they're IPv4 first, and then by address.
spec fn are_in_order(entries: [Entry]) -> Bool {
  every i in 0..entries.size {
    every j in 0..i { starts_by(entries[j], entries[i]) }
  }
}

spec fn can_follow(entries: [Entry], next: Entry) -> Bool {
  every entry in entries { starts_by(entry, next) }
}

spec fn starts_by(first: Entry, second: Entry) -> Bool {
  (Int(first.prefix.family), first.prefix.address)
    <= (Int(second.prefix.family), second.prefix.address)
}
