// Limits how many prefixes a customer gets in.

part of policy

// `count` is how many prefixes of the family would have got in, before merging.
pub data OverCap { family: Family, count: Size, cap: Size }

pub OverCap is Shown {
  fn text(self) -> Text {
    family = match @family {
      :ipv4 => "IPv4"
      :ipv6 => "IPv6"
    }

    "{@count.with_noun("{family} prefix", "{family} prefixes")} would get in, over the cap of {@cap}"
  }
}

internal fn Policy.cap(self, family: Family) -> Size? {
  match family {
    :ipv4 => @ipv4_cap
    :ipv6 => @ipv6_cap
  }
}

internal spec fn Policy.is_over_cap(self, prefixes: [Prefix], family: Family) -> Bool {
  @cap(family) is some(cap) and prefixes.count(prefix => prefix.family == family) > cap
}

// Whether this is the failure to give for these prefixes. If both families are over, it's for IPv4.
internal spec fn Policy.is_exceeded_as(self, prefixes: [Prefix], over: OverCap) -> Bool {
  over.count == prefixes.count(prefix => prefix.family == over.family)
    and @cap(over.family) == over.cap
    and over.count > over.cap
    and (over.family == :ipv4 or not @is_over_cap(prefixes, :ipv4))
}

internal fn Policy.check_caps(self, admitted: [Prefix]) fails OverCap {
  claim fails == (@is_over_cap(admitted, :ipv4) or @is_over_cap(admitted, :ipv6))
  claim if fails OverCap(over) { @is_exceeded_as(admitted, over) }

  for family in Family.all {
    cap = @cap(family) else continue
    count = admitted.count(prefix => prefix.family == family)
    if count > cap { fail OverCap { family, count, cap } }
  }
}

// A router can't be made to take more routes than are counted.
internal proof fn no_more_than_counted(taken: [Prefix], admitted: [Prefix], family: Family) {
  require taken.all_distinct(prefix => prefix)
  require every prefix in taken { prefix.family == family and admitted.has(prefix) }
  claim taken.size <= admitted.count(prefix => prefix.family == family)

  pigeonhole(taken, prefix => prefix, admitted.filter(prefix => prefix.family == family))
}
