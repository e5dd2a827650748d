// Anyone can register an object, so a small one mustn't cost the operator much more than its size.

import prefixfilter { Mirror }
import sim

with prefixfilter

fn numbered(start: Str, count: Int) -> Text {
  List.filled_by(count, number => "{start}{number}").join(", ")
}

fn bytes_to_load(dump: Str) -> Int {
  Mirror.put("RADB", "radb.db", dump)
  sim.bytes_allocated(() => { _ = prefixfilter.load(["RADB"]) })
}

test "a route with a thousand maintainers that asks to join a thousand sets takes little memory" {
  expect bytes_to_load("""
    route: 10.0.0.0/24
    origin: AS1
    member-of: {numbered("RS-", 1000)}
    mnt-by: {numbered("MNT-", 1000)}
    """)
    < 4_000_000
}
