// Aggregates prefixes into a filter.

part commands

import ./entry { Entry, merge }
import ./prefix { Family, Prefix }

// A prefix list for each family, in order of address.
pub type Filter { pub readonly ipv4: List<Entry>, pub readonly ipv6: List<Entry> }
  claim every entry in @ipv4 { entry.prefix.family == :ipv4 }
  claim every entry in @ipv6 { entry.prefix.family == :ipv6 }

pub Filter is Equal

// Returns a filter that permits exactly these prefixes, which may be in any order and may repeat.
pub fn Filter.of(prefixes: [Prefix]) -> Filter {
  claim every route: Prefix { result.permits(route) == prefixes.has(route) }
  claim terminates

  entries = aggregate(prefixes)
  Filter {
    ipv4: entries.filter(entry => entry.prefix.family == :ipv4),
    ipv6: entries.filter(entry => entry.prefix.family == :ipv6),
  }
}

pub fn Filter.entries(self, family: Family) -> [Entry] {
  match family {
    :ipv4 => @ipv4
    :ipv6 => @ipv6
  }
}

// Whether a router with this filter would accept the route. It tries each entry in turn.
pub fn Filter.permits(self, route: Prefix) -> Bool {
  @entries(route.family).any(entry => entry.matches(route))
}

// The two sorts decide how short the list gets, but not what it matches.
fn aggregate(prefixes: [Prefix]) -> List<Entry> {
  claim every route: Prefix { covers(result, route) == prefixes.has(route) }

  // First, neighbors of one length become the largest blocks that they fill.
  var singles = prefixes.map(Entry.exactly)
  singles.sort_by(entry => (Int(entry.prefix.family), entry.min_length, entry.prefix.address))
  prove every route: Prefix { covers(singles, route) == prefixes.has(route) }
  singles.dedup()
  var blocks = merge_runs(singles)

  // Then a block that's filled at several consecutive lengths becomes one entry.
  blocks.sort_by(entry => {
    (Int(entry.prefix.family), entry.prefix.address, entry.prefix.length, entry.min_length)
  })

  merge_runs(blocks)
}

// Merges each entry into those just before it, for as long as they fit together.
fn merge_runs(entries: [Entry]) -> List<Entry> {
  claim every route: Prefix { covers(result, route) == covers(entries, route) }

  var merged = List<Entry>()
  for entry in entries { push_merging(edit merged, entry) }

  merged
}

fn push_merging(edit merged: List<Entry>, entry: Entry) {
  claim every route: Prefix {
    covers(merged, route) == (covers(old merged, route) or entry.matches(route))
  }

  var newest = entry
  while merged.last() is some(previous) and merge(previous, newest) is some(both) {
    invariant every route: Prefix {
      (covers(merged, route) or newest.matches(route))
        == (covers(old merged, route) or entry.matches(route))
    }

    newest = both
    _ = merged.pop()
  }

  merged.push(newest)
}

spec fn covers(entries: [Entry], route: Prefix) -> Bool {
  any entry in entries { entry.matches(route) }
}
