// The operator's limits on what a customer can register.

part caps, refusals

import ./entry { Entry }
import ./member { Member, plain_name, spells_member }
import ./message { is_printable, printable }
import ./prefix { Family, Prefix }
import ./range_list { RangeList, is_first_match }
import ./source { Route }

pub type Policy {
  sets: Set<Text> = Set(),
  origins: Set<u32> = Set(),
  ranges: RangeList = RangeList.new(),
  ipv4_cap: Size? = none,
  ipv6_cap: Size? = none,
}

// `entry` is as the caller gave it.
pub data BadPolicyEntry { entry: Text }

pub BadPolicyEntry is Shown {
  fn text(self) -> Text {
    claim is_printable(result)

    printable(
      "the policy's entry \"{@entry}\" isn't a set's name, an AS number, a prefix or a range"
    )
  }
}

// The policy that limits nothing.
pub fn Policy.empty() -> Policy {
  claim result.is_written_as([]) and result.cap(:ipv4) is none and result.cap(:ipv6) is none

  Policy {}
}

// Each entry is written like a route-set's member, in either case. A set's name excludes that set,
// whatever source is in front of it, and an AS number, a prefix or a range bars the route objects
// that it names. A cap is the most prefixes of its family that may get in.
pub fn Policy.new(entries: [Str], ipv4_cap: Size? = none, ipv6_cap: Size? = none) -> Policy
    fails BadPolicyEntry {
  claim fails == any entry in entries { is_bad(entry) }
  claim every at, entry in entries {
    if is_bad(entry) and every i in 0..at { not is_bad(entries[i]) } {
      fails BadPolicyEntry { entry }
    }
  }

  claim if succeeds { result.is_written_as(entries.map(read_entry)) }
  claim if succeeds {
    result.cap(:ipv4) == ipv4_cap and result.cap(:ipv6) == ipv6_cap
  }

  var policy = Policy { ipv4_cap, ipv6_cap }
  for entry in entries {
    match read_entry(entry) {
      :set(name) => policy.sets.add(plain_name(name))
      :origin(number) => policy.origins.add(number)
      :routes(range) => policy.ranges.push(range)
      :unsupported(_) => fail BadPolicyEntry { entry }
    }
  }

  policy
}

// `set` is a plain name.
internal fn Policy.excludes(self, set: Str) -> Bool {
  claim result == @sets.has(set)

  @sets.has(set)
}

fn read_entry(entry: Str) -> Member {
  claim spells_member(entry.upper_ascii(), :route_set, result)

  Member.parse(entry.upper_ascii(), :route_set)
}

spec fn is_bad(entry: Str) -> Bool { read_entry(entry) is :unsupported(_) }

// Whether the policy has just these entries, with the ranges in this order.
spec fn Policy.is_written_as(self, entries: [Member]) -> Bool {
  (every name: Text {
    @sets.has(name)
      == any entry in entries { entry is :set(written) and plain_name(written) == name }
  })
    and (every number: u32 { @origins.has(number) == entries.has(:origin(number)) })
    and @ranges.entries
      == entries.filter_map(entry => if entry is :routes(range) { range } else { none })
}
