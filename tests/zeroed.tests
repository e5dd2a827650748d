// A crash or an unfinished download can leave a block of zero bytes in a dump.

import prefixfilter { Mirror, Registry }
import ./helpers { failure_of, listed }

with prefixfilter

const ripe = """
  route: 198.51.100.0/24
  descr: Stranger
  origin: AS5

  as-set: AS-CUST
  members: AS1

  route: 192.0.2.0/24
  descr: Customer
  origin: AS1

  """

const radb = "as-set: AS-CUST\nmembers: AS1, AS9\n\nroute: 203.0.113.0/24\norigin: AS9\n"

fn load_with(ripe_dump: Str, radb_dump: Str = radb) -> Registry {
  Mirror.put("RIPE", "ripe.db", ripe_dump)
  Mirror.put("RADB", "radb.db", radb_dump)
  prefixfilter.load(["RIPE", "RADB"])
}

test "a block of zeros that joins a stranger's route to the customer's origin fails the load" {
  expect listed(load_with(ripe).expand("AS-CUST").filter) == "192.0.2.0/24"
  (start, end) = (ripe.cut_text("Stranger").0.size, ripe.cut_text("Customer").0.size)
  zeroed = ripe[..start] + "\u{0}".repeat(end - start) + ripe[end..]
  expect failure_of(() => load_with(zeroed)) == "RIPE/ripe.db:2 isn't RPSL text"
}

test "one zero byte fails the load, even in a comment or an object that filters don't use" {
  expect failure_of(() => load_with(ripe.replace("Customer", "Cust\u{0}omer")))
    == "RIPE/ripe.db:9 isn't RPSL text"
  expect failure_of(() => load_with(ripe, "# a\u{0}b\n{radb}")) == "RADB/radb.db:1 isn't RPSL text"
  Mirror.put("RADB", "z.db", "person: X\nremarks: a\u{0}b\n")
  expect failure_of(() => load_with(ripe)) == "RADB/z.db:2 isn't RPSL text"
}

test "zeros in files that aren't read don't matter, and nor do other odd bytes in a dump" {
  Mirror.put("RIPE", ".partial", "\u{0}\u{0}")
  Mirror.put("RIPE", "RIPE.CURRENTSERIAL", "\u{0}\u{0}")
  Mirror.put("ARIN", "arin.db", "# \u{0}\u{0}")

  // These bytes aren't UTF-8, so they can't be put as text.
  middle = ripe.cut_text("omer").0.size
  Mirror.read.answer_next(:ok(concat([ripe[..middle], [0x01, 0xe9], ripe[middle..]])))
  registry = load_with("")
  expect registry.skipped.is_empty()
  expect listed(registry.expand("AS-CUST").filter) == "192.0.2.0/24"
}
