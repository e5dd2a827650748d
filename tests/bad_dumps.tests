// Which dumps load, and what the failure says. However a transfer or an editor damages a dump, the
// customer must never get someone else's route, and mustn't lose one of their own in silence if the
// damage can be seen.

import prefixfilter { Filter, LoadError, Mirror, Place, Registry }
import ./helpers { failure_of, listed, load_with_stranger, skipped }

with prefixfilter

// Each of the customer's AS numbers and sets has a name that starts with a stranger's.
const whole = """
  % A header

  route:   192.0.2.0/24
  origin:  AS645

  as-set:  AS-SUB
  members: AS645

  as-set:  AS-SUBNET
  remarks: A reseller
  members: AS64501

  route-set:   RS-OTHER
  members:     AS645
  mbrs-by-ref: ANY

  route-set:   RS-TOP
  members:     AS64500,
               AS-SUBNET
  mbrs-by-ref: MNT-A

  aut-num: AS64500

  route:   10.0.0.0/24
  origin:  AS64500

  route6:  2001:db8::/32
  origin:  AS64501

  mntner:  MNT-A
  mnt-by:  MNT-A

  route:     10.0.2.0/24
  origin:    AS64502
  member-of: RS-TOP
  mnt-by:    MNT-A

  route:     198.51.100.0/24
  origin:    AS645001
  member-of: RS-TOP
  mnt-by:    MNT-AB

  EOF

  """

const own_prefixes = "10.0.0.0/24 10.0.2.0/24 2001:db8::/32"

// `with_skipped` and `silently_shorter` both lack some of the customer's routes, or their set.
type Outcome = load_fails | exact | with_skipped | silently_shorter | wider

// In RADB, a stranger has registered the names of the customer's sets.
fn outcome_of(dump: [u8], sources: [Str] = ["RIPE"]) -> Outcome {
  Mirror.put("RIPE", "ripe.db", "")
  Mirror.put(
    "RADB",
    "radb.db",
    "route-set: RS-TOP\nmembers: AS645\n\nas-set: AS-SUBNET\nmembers: AS645",
  )
  Mirror.read.answer_next(:ok(copy dump))
  registry = prefixfilter.load(sources) catch _ { return :load_fails }
  filter = registry.expand("RS-TOP").filter catch _ { Filter.of([]) }
  entries = listed(filter)
  if entries == own_prefixes { return :exact }
  if entries.words().any(entry => not own_prefixes.words().has(entry)) { return :wider }
  if registry.skipped.is_empty() { :silently_shorter } else { :with_skipped }
}

expect outcome_of(whole) == :exact

test "a dump with several faults fails for a zero byte, then a stray line, then a cut" {
  cut_short = "RIPE/a.db doesn't end with a line break, so it may have been cut short"
  (dump, message) = each(
    ("404: Not Found", cut_short),
    ("EOF", cut_short),
    ("stray", "RIPE/a.db:1 isn't RPSL text"),
    ("stray\n\n# a\u{0}b\n", "RIPE/a.db:3 isn't RPSL text"),
  )

  // Putting the dump would add a line break to it.
  Mirror.put("RIPE", "a.db", "")
  Mirror.read.answer_next(:ok(copy dump.bytes))
  expect failure_of(() => prefixfilter.load(["RIPE"])) == message
}

// Cuts, and blank lines that are lost or added.

test "wherever a dump is cut, no stranger gets in, and only a cut between lines can go unseen" {
  kept = whole[..each(1..whole.size)]
  outcome = outcome_of(kept)
  expect outcome != :wider
  expect kept.ends_with("\n") or outcome is :load_fails | :exact
}

fn is_harmless_or_seen(lines: [Str]) -> Bool {
  outcome_of(lines.join("\n"), ["RIPE", "RADB"]) is :exact | :load_fails | :with_skipped
}

test "a lost blank line lets no stranger in, and drops no route in silence" {
  lines = whole.split('\n').list()
  at = each(0..lines.size)
  if lines[at].is_empty() { expect is_harmless_or_seen(lines[..at] + lines[at + 1..]) }
}

test "an added blank line lets no stranger in, and drops no route in silence" {
  lines = whole.split('\n').list()
  at = each(0..lines.size)
  expect is_harmless_or_seen(lines[..at] + [each("", " \t")] + lines[at..])
}

// Line ends.

test "however a dump's lines end, it's read in full or fails the load" {
  line_end = each("\n", "\r\n", "\r\r\n", " \r\n", "\r", "\r\r")
  start = each("", "\u{feff}", "# Another header{line_end}", line_end)
  added = each("", "\n", "\r\n", "\nEOF", "\n\nmntner: MNT-B\n")
  outcome = outcome_of(start + whole.replace("\n", line_end) + added)
  expect outcome == if line_end.has('\n') { :exact } else { :load_fails }
}

test "a dump whose lines end in CR alone isn't taken for one long comment" {
  Mirror.put("RIPE", "ripe.db", "")
  dump = "% A header\r\rroute: 10.0.0.0/8\rorigin: AS1\r"
  Mirror.read.answer_next(:ok(concat([dump, each("", "\n")])))
  expect prefixfilter.load(["RIPE"]) fails LoadError.not_rpsl(Place {
    source: "RIPE",
    file: "ripe.db",
    line_number: 1,
  })
}

test "a CR can't indent a continuation line" {
  Mirror.put("RIPE", "b.db", "as-set: AS-B\nmembers: AS9,\n\rAS1\n")
  place = Place { source: "RIPE", file: "b.db", line_number: 3 }
  expect prefixfilter.load(["RIPE"]) fails LoadError.not_rpsl(place)
}

// Zero bytes, which a crash or an unfinished download can leave.

const ripe = """
  route: 198.51.100.0/24
  descr: Stranger
  origin: AS5

  as-set: AS-CUST
  members: AS1

  route: 192.0.2.0/24
  descr: Customer
  origin: AS1

  """

const radb = "as-set: AS-CUST\nmembers: AS1, AS9\n\nroute: 203.0.113.0/24\norigin: AS9\n"

fn load_with(ripe_dump: Str, radb_dump: Str = radb) -> Registry {
  Mirror.put("RIPE", "ripe.db", ripe_dump)
  Mirror.put("RADB", "radb.db", radb_dump)
  prefixfilter.load(["RIPE", "RADB"])
}

test "a block of zeros that joins a stranger's route to the customer's origin fails the load" {
  expect listed(load_with(ripe).expand("AS-CUST").filter) == "192.0.2.0/24"
  (start, end) = (ripe.cut_text("Stranger").0.size, ripe.cut_text("Customer").0.size)
  zeroed = ripe[..start] + "\u{0}".repeat(end - start) + ripe[end..]
  expect failure_of(() => load_with(zeroed)) == "RIPE/ripe.db:2 isn't RPSL text"
}

test "one zero byte fails the load, even in a comment or an object that filters don't use" {
  expect failure_of(() => load_with(ripe.replace("Customer", "Cust\u{0}omer")))
    == "RIPE/ripe.db:9 isn't RPSL text"
  expect failure_of(() => load_with(ripe, "# a\u{0}b\n{radb}")) == "RADB/radb.db:1 isn't RPSL text"
  Mirror.put("RADB", "z.db", "person: X\nremarks: a\u{0}b\n")
  expect failure_of(() => load_with(ripe)) == "RADB/z.db:2 isn't RPSL text"
}

test "zeros in files that aren't read don't matter, and nor do other odd bytes in a dump" {
  Mirror.put("RIPE", ".partial", "\u{0}\u{0}")
  Mirror.put("RIPE", "RIPE.CURRENTSERIAL", "\u{0}\u{0}")
  Mirror.put("ARIN", "arin.db", "# \u{0}\u{0}")

  // These bytes aren't UTF-8, so they can't be put as text.
  middle = ripe.cut_text("omer").0.size
  Mirror.read.answer_next(:ok(concat([ripe[..middle], [0x01, 0xe9], ripe[middle..]])))
  registry = load_with("")
  expect registry.skipped.is_empty()
  expect listed(registry.expand("AS-CUST").filter) == "192.0.2.0/24"
}

test "wherever a dump is overwritten with zeros, the load fails at the line where they start" {
  start = each(0..whole.size)
  end = min(start + each(1, 40, 4096), whole.size)
  Mirror.put("RIPE", "ripe.db", "")
  Mirror.read.answer_next(:ok(concat([whole[..start], "\u{0}".repeat(end - start), whole[end..]])))
  place = Place { source: "RIPE", file: "ripe.db", line_number: whole[..start].split('\n').count() }
  expect prefixfilter.load(["RIPE"]) fails LoadError.not_rpsl(place)
}

// Files that aren't a registry's dumps at all.

test "a compressed dump beside a plain one fails the load" {
  (file, start) = each(("r.gz", "\u{1f}\u{8b}\u{8}"), ("r.bz2", "BZh91AY&SY"), ("r.zip", "PK\u{3}"))
  Mirror.add_set("RIPE", "AS-A", ["AS1"])
  Mirror.put("RIPE", file, start)
  expect prefixfilter.load(["RIPE"]) fails LoadError.not_rpsl(Place {
    source: "RIPE",
    file,
    line_number: 1,
  })
}

test "a file that isn't RPSL fails the load, and says where" {
  Mirror.put("RIPE", "journal", "%START\n\nDEL 1\n\nroute: 10.0.0.0/8\norigin: AS1\n")
  expect prefixfilter.load(["RIPE"]) fails LoadError.not_rpsl(Place {
    source: "RIPE",
    file: "journal",
    line_number: 3,
  })
}

test "a failed download fails the load, which names the dump" {
  dump = each("404: Not Found", "Error: not found", "")
  expect load_with_stranger(dump) fails LoadError.empty("RIPE/a.db")
}

expect "{LoadError.empty("RIPE/a.db")}" == "RIPE/a.db has no registry data"

test "a comment, EOF or an object of some class is enough for a dump to load" {
  dump = each("# nothing here", "EOF", "person: X", "route: junk")
  registry = load_with_stranger(dump)
  expect skipped(registry) == if dump == "route: junk" { ["RIPE/a.db:1"] } else { [] }
  expect listed(registry.expand("AS-A").filter) == "203.0.113.0/24"
}

// Lines that a download may hold. The last five only look like signs of a registry.
table Line          | written: Str {
  blank             | ""
  spaces            | " \t"
  hash_comment      | "# None"
  indented_comment  | "  # None"
  percent_comment   | "% None"
  eof               | "EOF"
  person            | "Person: X"
  bad_route         | "route: junk"
  deleted           | "*xxte: 10.0.0.0/8"
  status            | "404: Not Found"
  remark            | "Error: route # 100%"
  eof_attribute     | "EOF: too soon"
  longer_class      | "routes: none"
  continued_eof     | " EOF"
  continued_percent | " % done"
}

fn should_load(lines: [Line]) -> Bool {
  var has_sign = false, is_in_object = false
  for line in lines {
    match line {
      :blank | :spaces => is_in_object = false
      :hash_comment | :indented_comment | :percent_comment => has_sign = true
      :eof => (has_sign, is_in_object) = (true, false)
      :person | :bad_route | :deleted =>
        (has_sign, is_in_object) = (has_sign or not is_in_object, true)
      :status | :remark | :eof_attribute | :longer_class => is_in_object = true
      :continued_eof | :continued_percent => if not is_in_object { return false }
    }
  }

  has_sign
}

test "any three lines load exactly if they're RPSL with a sign of registry data" {
  (start, line_end) = each(("", "\n"), ("\u{feff}", "\r\n"))
  lines = [each(Line.all), each(Line.all), each(Line.all)]
  dump = start + lines.map(line => line.written + line_end).join("")
  expect (outcome_of(dump) != :load_fails) == should_load(lines)
}
