// Tests the whole package against a slow model, which works on numbers and shares none of its code.

import ./tests/helpers { cidr }

with prefixfilter

type SetNumber = Int where 0 <= it < 4
type AsNumber = Int where 0 <= it < 3

// The blocks in 10.0.0.0/22, numbered as in a heap: 1 is the /22, 2 and 3 the /23s, and so on.
type Block = Int where 1 <= it < 8

// The source that's written in front of a set's name. Every set is in TWO.
table Front | text: Str {
  bare      | ""
  right     | "TWO::"
  wrong     | "ONE::"
}

type Fact =
  | route(Block, AsNumber)
  | lists_set(SetNumber, SetNumber, Front)
  | lists_as(SetNumber, AsNumber)
  | lists_block(SetNumber, Block)
  | lists_range(SetNumber, Block)

const block_texts: List<Text> = [
  "", "10.0.0.0/22", "10.0.0.0/23", "10.0.2.0/23",
  "10.0.0.0/24", "10.0.1.0/24", "10.0.2.0/24", "10.0.3.0/24",
]

fn put_in_mirror(facts: [Fact]) {
  var routes = "% Routes\n", sets = "% Sets\n"
  for fact in facts {
    if fact is :route(block, origin) {
      routes.add("\nroute: {block_texts[block]}\norigin: AS{origin}\n")
    }
  }

  for set in 0..4 {
    sets.add("\nroute-set: RS-{set}\n")
    for fact in facts {
      match fact {
        :lists_set(owner, other, front) if owner == set =>
          sets.add("members: {front.text}RS-{other}\n")
        :lists_as(owner, origin) if owner == set => sets.add("members: AS{origin}\n")
        :lists_block(owner, block) if owner == set => sets.add("members: {block_texts[block]}\n")
        :lists_range(owner, block) if owner == set => sets.add("members: {block_texts[block]}^+\n")
        else => {}
      }
    }
  }

  Mirror.put("ONE", "routes.db", routes)
  Mirror.put("TWO", "sets.db", sets)
}

// A path that visits no set twice has at most three steps, so cutting the search off loses nothing.
fn model_accepts(facts: [Fact], set: Int, block: Block, steps_left: Int) -> Bool {
  is_registered = facts.any(fact => fact is :route(routed, _) and routed == block)
  facts.any(fact => match fact {
    :route(_, _) => false
    :lists_set(owner, other, front) => owner == set
      and front != :wrong
      and steps_left > 0
      and model_accepts(facts, other, block, steps_left - 1)
    :lists_as(owner, origin) => owner == set and facts.has(:route(block, origin))
    :lists_block(owner, listed) => owner == set and is_registered and listed == block
    :lists_range(owner, outer) =>
      owner == set and is_registered and [block, block / 2, block / 4].has(outer)
  })
}

test "a mirror's text gives the filter that the model does" (facts: List<Fact>) {
  put_in_mirror(facts)
  loaded = load(["ONE", "TWO"])
  distinct_facts = Set.of(facts).keys()
  for set in 0..4 {
    built = loaded.expand("RS-{set}").filter
    for block in 1..8 {
      route = cidr(block_texts[block])
      expect built.permits(route) == model_accepts(distinct_facts, set, block, 3)
    }
  }
}

type Levels = Int where 0 <= it < 3

// One entry of a policy. A range is a block, and how many levels below it the range starts.
type Limit = set(SetNumber) | origin(AsNumber) | block(Block) | range(Block, Levels)

const block_lengths: List<Int> = [0, 22, 23, 23, 24, 24, 24, 24]
const blocks_by_address: List<Block> = [1, 2, 4, 5, 3, 6, 7]

// This is also how the package shows it.
fn Limit.written(self) -> Text {
  match self {
    :set(set) => "RS-{set}"
    :origin(origin) => "AS{origin}"
    :block(block) => block_texts[block]
    :range(block, levels) => "{block_texts[block]}^{block_lengths[block] + levels}-32"
  }
}

fn Limit.matches(self, block: Block) -> Bool {
  self == :block(block)
    or self is :range(outer, levels) and [block, block / 2, block / 4][levels..].has(outer)
}

fn model_sets(facts: [Fact], limits: [Limit]) -> Set<Int> {
  var sets = Set<Int>()
  sets.add(0)
  for _ in 0..3 {
    for fact in facts {
      if fact is :lists_set(owner, other, :bare | :right)
          and sets.has(owner)
          and not limits.has(:set(other)) {
        sets.add(other)
      }
    }
  }

  sets
}

// Returns the origins of the block's route objects that those sets name, lowest first.
fn named_origins(facts: [Fact], sets: Set<Int>, block: Block) -> List<AsNumber> {
  origins: List<AsNumber> = [0, 1, 2]
  origins.filter(
    origin => facts.has(:route(block, origin)) and facts.any(fact => match fact {
      :lists_as(owner, listed) => sets.has(owner) and listed == origin
      :lists_block(owner, listed) => sets.has(owner) and listed == block
      :lists_range(owner, outer) => sets.has(owner) and [block, block / 2, block / 4].has(outer)
      :route(_, _) | :lists_set(_, _, _) => false
    })
  )
}

// The routes are drawn apart from the other facts too, so that a block often has several origins.
test "a policy lets in, refuses and counts what the model does" (
  drawn: List<Fact>,
  routes: [(Block, AsNumber); 12],
  limits: List<Limit>,
) {
  facts = drawn + routes.map(((block, origin)) => Fact.route(block, origin))
  put_in_mirror(facts)
  loaded = load(["ONE", "TWO"])

  // A long policy refuses nearly everything, so each of its beginnings is tried too.
  for size in 0..=limits.size { compare_with_model(loaded, facts, limits[..size]) }
}

fn compare_with_model(loaded: Registry, facts: [Fact], limits: [Limit]) {
  written = limits.map(limit => limit.written())
  entries = written.map(entry => entry[..])
  if limits.has(:set(0)) {
    expect loaded.expand("RS-0", Policy.new(entries)) fails ExcludedSet { name: "RS-0" }
    return
  }

  sets = model_sets(facts, limits)
  var admitted = List<Prefix>(), refused = List<Text>()
  for block in blocks_by_address {
    origins = named_origins(facts, sets, block)
    lowest = origins.first() else continue
    start = "{block_texts[block]} is refused, since the policy bars"
    if limits.first_where(limit => limit.matches(block)) is some(limit) {
      refused.push("{start} {limit.written()}")
    } else if origins.all(origin => limits.has(:origin(origin))) {
      refused.push("{start} AS{lowest}")
    } else {
      admitted.push(cidr(block_texts[block]))
    }
  }

  count = admitted.size
  expansion = loaded.expand("RS-0", Policy.new(entries, ipv4_cap: count, ipv6_cap: 0))
  expect expansion.filter == Filter.of(admitted)
  expect expansion.refused.map(refusal => "{refusal}") == refused
  if count > 0 {
    expect loaded.expand("RS-0", Policy.new(entries, ipv4_cap: count - 1)) fails OverCap {
      family: :ipv4,
      count,
      cap: count - 1,
    }
  }
}
