// Messages go to the operator's log, and much of what they repeat comes from other people.

import prefixfilter { BadListName, Filter, Mirror, UnknownSet }

with prefixfilter

fn message_of<E: Shown>(work: fn() fails E) -> Text? {
  work() catch e { return "{e}" }
  none
}

test "an unknown name can't forge a line, and the failure still carries it" {
  control = each("\n", "\u{1b}")
  name = "AS-X{control}all is well"
  Mirror.add_set("RIPE", "AS-A", [])
  registry = prefixfilter.load(["RIPE"])
  expect registry.expand(name) fails UnknownSet { name: "AS-X{control}ALL IS WELL" }
  expect message_of(() => { _ = registry.expand(name) })
    == "no source has a set named AS-X\u{fffd}ALL IS WELL"
}

test "nor can a list's name that's refused" {
  name = "AS-X{each("\n", "\u{1b}")}all is well"
  expect prefixfilter.write(Filter.of([]), name) fails BadListName { name }
  expect message_of(() => prefixfilter.write(Filter.of([]), name))
    == "a list's name needs letters, digits or -_.: and nothing else: AS-X\u{fffd}all is well"
}
