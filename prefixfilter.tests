// Tests the whole package against a slow model, which works on numbers and shares none of its code.

with prefixfilter

type SetNumber = Int where 0 <= it < 4
type AsNumber = Int where 0 <= it < 3

// The blocks in 10.0.0.0/22, numbered as in a heap: 1 is the /22, 2 and 3 the /23s, and so on.
type Block = Int where 1 <= it < 8

type Fact =
  | route(Block, AsNumber)
  | lists_set(SetNumber, SetNumber)
  | lists_as(SetNumber, AsNumber)
  | lists_block(SetNumber, Block)
  | lists_range(SetNumber, Block)

const block_texts: List<Text> = [
  "", "10.0.0.0/22", "10.0.0.0/23", "10.0.2.0/23",
  "10.0.0.0/24", "10.0.1.0/24", "10.0.2.0/24", "10.0.3.0/24",
]

fn put_in_mirror(facts: [Fact]) {
  var routes = "% Routes\n", sets = "% Sets\n"
  for fact in facts {
    if fact is :route(block, origin) {
      routes.add("\nroute: {block_texts[block]}\norigin: AS{origin}\n")
    }
  }

  for set in 0..4 {
    sets.add("\nroute-set: RS-{set}\n")
    for fact in facts {
      match fact {
        :lists_set(owner, other) if owner == set => sets.add("members: RS-{other}\n")
        :lists_as(owner, origin) if owner == set => sets.add("members: AS{origin}\n")
        :lists_block(owner, block) if owner == set => sets.add("members: {block_texts[block]}\n")
        :lists_range(owner, block) if owner == set => sets.add("members: {block_texts[block]}^+\n")
        else => {}
      }
    }
  }

  Mirror.put("ONE", "routes.db", routes)
  Mirror.put("TWO", "sets.db", sets)
}

// A path that visits no set twice has at most three steps, so cutting the search off loses nothing.
fn model_accepts(facts: [Fact], set: Int, block: Block, steps_left: Int) -> Bool {
  is_registered = facts.any(fact => fact is :route(routed, _) and routed == block)
  facts.any(fact => match fact {
    :route(_, _) => false
    :lists_set(owner, other) =>
      owner == set and steps_left > 0 and model_accepts(facts, other, block, steps_left - 1)
    :lists_as(owner, origin) => owner == set and facts.has(:route(block, origin))
    :lists_block(owner, listed) => owner == set and is_registered and listed == block
    :lists_range(owner, outer) =>
      owner == set and is_registered and [block, block / 2, block / 4].has(outer)
  })
}

test "a mirror's text gives the filter that the model does" (facts: List<Fact>) {
  put_in_mirror(facts)
  loaded = load(["ONE", "TWO"])
  distinct_facts = Set.of(facts).keys()
  for set in 0..4 {
    built = loaded.expand("RS-{set}").filter
    for block in 1..8 {
      route = Prefix.parse(block_texts[block]) else panic("not a prefix")
      expect built.permits(route) == model_accepts(distinct_facts, set, block, 3)
    }
  }
}
