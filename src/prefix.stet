// IPv4 and IPv6 prefixes, and how they nest.

import addr
import u128 { U128 }

pub table Family | max_length: Length {
  ipv4           | 32
  ipv6           | 128
}

// A number of leading bits.
pub type Length = Int where 0 <= it <= 128

// A block of addresses, such as 192.0.2.0/24. An IPv4 address takes the top 32 bits of `address`,
// so that both families share the same masks.
pub type Prefix {
  pub readonly family: Family,
  pub readonly address: U128,
  pub readonly length: Length,
}
  claim @length <= @family.max_length
  claim @address.bit_and(mask(@length)) == @address

pub Prefix is Equal

pub Prefix is Shown {
  fn text(self) -> Text {
    claim spells_prefix(result, self)

    first: addr.Addr = match @family {
      :ipv4 => :v4(u32(@address.high >> 32))
      :ipv6 => :v6(@address.high, @address.low)
    }

    proof a_prefix_starts_a_network(self, first)
    proof a_network_reads_back(first, @length)
    "{first}/{@length}"
  }
}

// The two orders of prefixes, as keys to sort by. Both put IPv4 first.
internal type LengthOrder = (Int, Int, U128)
internal type AddressOrder = (Int, U128, Int)

// By length and then address, so that the prefixes of one length in a block are next to each other.
internal fn Prefix.by_length(self) -> LengthOrder { length_order(@family, @length, @address) }

// Where an address falls in that order, among the prefixes of this length.
internal fn length_order(family: Family, length: Length, address: U128) -> LengthOrder {
  (Int(family), length, address)
}

// By address and then length, so that a block comes just before what's inside it.
internal fn Prefix.by_address(self) -> AddressOrder { (Int(@family), @address, @length) }

// The mask that keeps the first `length` bits of an address.
fn mask(length: Length) -> U128 { u128.max_value.shl(128 - length) }

// Returns the prefix of this length that holds `address`, or none if the family has no such length.
pub fn Prefix.around(family: Family, address: U128, length: Length) -> Prefix? {
  if length > family.max_length { return none }
  Prefix { family, address: address.bit_and(mask(length)), length }
}

// Whether the text is this prefix, as std's grammar for networks reads it.
pub spec fn spells_prefix(text: [u8], prefix: Prefix) -> Bool {
  text.has('/')
    and addr.parsed_cidr(text) is some((first, length))
    and addr.is_network_start(first, length)
    and prefix.length == length
    and match first {
      :v4(bits) => prefix.family == :ipv4
        and prefix.address.high == Int(bits) << 32
        and prefix.address.low == 0
      :v6(high, low) =>
        prefix.family == :ipv6 and prefix.address.high == high and prefix.address.low == low
    }
}

// Reads a prefix such as 192.0.2.0/24 or 2001:db8::/32. Returns none if it has no length, or has
// bits set after it, since 10.1.0.0/8 could be a slip for a far smaller block.
pub fn Prefix.parse(text: Str) -> Prefix? {
  claim every prefix: Prefix { (result == prefix) == spells_prefix(text, prefix) }

  // There's a Prefix for every network, so a slip in a family's maximum can't lose routes.
  claim (result is not none)
    == (text.has('/')
      and addr.parsed_cidr(text) is some((first, length))
      and addr.is_network_start(first, length))

  if not text.has('/') { return none }
  net = try addr.parse_net(text)
  proof masking_keeps_a_network(net.first, net.prefix_length)
  match net.first {
    :v4(bits) => Prefix.around(:ipv4, U128 { high: u64(bits) << 32 }, net.prefix_length)
    :v6(high, low) => Prefix.around(:ipv6, U128 { high, low }, net.prefix_length)
  }
}

// Returns the first address of the block of this length that's around the prefix.
internal fn Prefix.start_at(self, length: Length) -> U128 {
  claim every block: Prefix {
    if block.contains(self) and block.length == length { block.address == result }
  }

  claim every block: Prefix {
    if block.contains(self) and block.length <= length { block.address <= result }
  } by {
    a_shorter_mask_keeps_less(@address, block.length, length)
  }

  @address.bit_and(mask(length))
}

pub fn Prefix.last_address(self) -> U128 { @address.bit_or(mask(@length).bit_not()) }

// Whether `other` is this prefix or a more specific one.
pub fn Prefix.contains(self, other: Prefix) -> Bool {
  claim result
    == (other.family == @family
      and other.length >= @length
      and other.address.shr(128 - @length) == @address.shr(128 - @length))

  claim result
    == (other.family == @family
      and other.length >= @length
      and @address <= other.address <= @last_address())

  proof masking_compares_leading_bits(other.address, @address, @length)
  proof masking_tests_a_span(other.address, @address, @length)
  other.family == @family
    and other.length >= @length
    and other.address.bit_and(mask(@length)) == @address
}

// Returns the prefix whose lower and upper halves these are, if there is one.
pub fn join_halves(lower: Prefix, upper: Prefix) -> Prefix? {
  claim if result is some(whole) {
    whole.family == lower.family
      and whole.length == lower.length - 1
      and upper.length == lower.length
  }

  claim if result is some(whole) {
    every other: Prefix {
      (whole.contains(other) and other.length > whole.length)
        == (lower.contains(other) or upper.contains(other))
    }
  }

  if lower.family != upper.family or lower.length != upper.length { return none }
  if lower.length == 0 or lower.address == upper.address { return none }
  length = lower.length - 1
  if upper.address.bit_and(mask(length)) != lower.address { return none }
  prove every other: Prefix {
    (other.address.bit_and(mask(length)) == lower.address)
      == (other.address.bit_and(mask(length + 1)) == lower.address
        or other.address.bit_and(mask(length + 1)) == upper.address)
  } by {
    halves_fill_the_whole(other.address, lower.address, upper.address, length)
  }

  Prefix { family: lower.family, address: lower.address, length }
}

// The lemmas below are the facts about masks that the claims above rest on.

proof fn masking_compares_leading_bits(address: U128, first: U128, length: Length) {
  require first.bit_and(mask(length)) == first
  claim (address.bit_and(mask(length)) == first)
    == (address.shr(128 - length) == first.shr(128 - length))

  masking_is_shifting(address, length)
  masking_is_shifting(first, length)
  masking_keeps_leading_bits(address, length)
}

proof fn masking_is_shifting(address: U128, length: Length) {
  claim address.bit_and(mask(length)) == address.shr(128 - length).shl(128 - length)
}

proof fn masking_keeps_leading_bits(address: U128, length: Length) {
  claim address.bit_and(mask(length)).shr(128 - length) == address.shr(128 - length)
}

proof fn masking_tests_a_span(address: U128, first: U128, length: Length) {
  require first.bit_and(mask(length)) == first
  claim (address.bit_and(mask(length)) == first)
    == (first <= address <= first.bit_or(mask(length).bit_not()))
}

proof fn a_shorter_mask_keeps_less(address: U128, shorter: Length, longer: Length) {
  claim if shorter <= longer {
    address.bit_and(mask(shorter)) <= address.bit_and(mask(longer))
  }
}

proof fn halves_fill_the_whole(address: U128, lower: U128, upper: U128, length: Length) {
  require length < 128, lower != upper
  require upper.bit_and(mask(length + 1)) == upper, upper.bit_and(mask(length)) == lower
  claim (address.bit_and(mask(length)) == lower)
      == (address.bit_and(mask(length + 1)) == lower
        or address.bit_and(mask(length + 1)) == upper) by {
    cases length
  }
}

proof fn masking_keeps_a_network(first: addr.Addr, length: Length) {
  require addr.is_network_start(first, length)
  claim if first is :v4(bits) {
    U128 { high: u64(bits) << 32 }.bit_and(mask(length)) == U128 { high: u64(bits) << 32 }
  }

  claim if first is :v6(high, low) {
    U128 { high, low }.bit_and(mask(length)) == U128 { high, low }
  }
}

proof fn a_prefix_starts_a_network(prefix: Prefix, first: addr.Addr) {
  require match first {
    :v4(bits) => prefix.family == :ipv4 and bits == prefix.address.high >> 32
    :v6(high, low) => prefix.family == :ipv6 and prefix.address == U128 { high, low }
  }

  claim addr.is_network_start(first, prefix.length) by { cases prefix.length }
  claim if first is :v4(bits) {
    prefix.address.high == Int(bits) << 32 and prefix.address.low == 0
  } by {
    cases prefix.length
  }
}

proof fn a_network_reads_back(first: addr.Addr, length: Length) {
  spec text = addr.text_of(first) + "/" + signed_decimal(length)

  claim text.has('/') and addr.parsed_cidr(text) == some((first, Int(length)))

  addr.text_round_trip(first)
  prove not addr.text_of(first).has('/')
}
