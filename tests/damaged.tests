// Damages a good dump in the ways that a transfer or an editor can. The customer must never get
// someone else's route, and mustn't lose one of their own in silence if the damage can be seen.

import prefixfilter { Filter, LoadError, Mirror, Place }
import ./helpers { listed }

with prefixfilter

// Each of the customer's AS numbers and sets has a name that starts with a stranger's.
const whole = """
  % A header

  route:   192.0.2.0/24
  origin:  AS645

  as-set:  AS-SUB
  members: AS645

  as-set:  AS-SUBNET
  remarks: A reseller
  members: AS64501

  route-set:   RS-OTHER
  members:     AS645
  mbrs-by-ref: ANY

  route-set:   RS-TOP
  members:     AS64500,
               AS-SUBNET
  mbrs-by-ref: MNT-A

  aut-num: AS64500

  route:   10.0.0.0/24
  origin:  AS64500

  route6:  2001:db8::/32
  origin:  AS64501

  mntner:  MNT-A
  mnt-by:  MNT-A

  route:     10.0.2.0/24
  origin:    AS64502
  member-of: RS-TOP
  mnt-by:    MNT-A

  route:     198.51.100.0/24
  origin:    AS645001
  member-of: RS-TOP
  mnt-by:    MNT-AB

  EOF

  """

const own_prefixes = "10.0.0.0/24 10.0.2.0/24 2001:db8::/32"

// `with_skipped` and `silently_shorter` both lack some of the customer's routes, or their set.
type Outcome = refused | exact | with_skipped | silently_shorter | wider

// In RADB, a stranger has registered the names of the customer's sets.
fn outcome_of(dump: [u8], sources: [Str] = ["RIPE"]) -> Outcome {
  Mirror.put("RIPE", "ripe.db", "")
  Mirror.put(
    "RADB",
    "radb.db",
    "route-set: RS-TOP\nmembers: AS645\n\nas-set: AS-SUBNET\nmembers: AS645",
  )
  Mirror.read.answer_next(:ok(copy dump))
  registry = prefixfilter.load(sources) catch _ { return :refused }
  filter = registry.expand("RS-TOP").filter catch _ { Filter.of([]) }
  entries = listed(filter)
  if entries == own_prefixes { return :exact }
  if entries.words().any(entry => not own_prefixes.words().has(entry)) { return :wider }
  if registry.skipped.is_empty() { :silently_shorter } else { :with_skipped }
}

expect outcome_of(whole) == :exact

test "wherever a dump is cut, no stranger gets in, and only a cut between lines can go unseen" {
  kept = whole[..each(1..whole.size)]
  outcome = outcome_of(kept)
  expect outcome != :wider
  expect kept.ends_with("\n") or outcome is :refused | :exact
}

test "however a dump's lines end, it's read in full or refused" {
  line_end = each("\n", "\r\n", "\r\r\n", " \r\n", "\r", "\r\r")
  start = each("", "\u{feff}", "# Another header{line_end}", line_end)
  added = each("", "\n", "\r\n", "\nEOF", "\n\nmntner: MNT-B\n")
  outcome = outcome_of(start + whole.replace("\n", line_end) + added)
  expect outcome == if line_end.has('\n') { :exact } else { :refused }
}

test "wherever a dump is overwritten with zeros, the load fails at the line where they start" {
  start = each(0..whole.size)
  end = min(start + each(1, 40, 4096), whole.size)
  Mirror.put("RIPE", "ripe.db", "")
  Mirror.read.answer_next(:ok(concat([whole[..start], "\u{0}".repeat(end - start), whole[end..]])))
  place = Place { source: "RIPE", file: "ripe.db", line_number: whole[..start].split('\n').count() }
  expect prefixfilter.load(["RIPE"]) fails LoadError.not_rpsl(place)
}

fn is_harmless_or_seen(lines: [Str]) -> Bool {
  outcome_of(lines.join("\n"), ["RIPE", "RADB"]) is :exact | :refused | :with_skipped
}

test "a lost blank line lets no stranger in, and drops no route in silence" {
  lines = whole.split('\n').list()
  at = each(0..lines.size)
  if lines[at].is_empty() { expect is_harmless_or_seen(lines[..at] + lines[at + 1..]) }
}

test "an added blank line lets no stranger in, and drops no route in silence" {
  lines = whole.split('\n').list()
  at = each(0..lines.size)
  expect is_harmless_or_seen(lines[..at] + [each("", " \t")] + lines[at..])
}

// Lines that a download may hold. The last five only look like signs of a registry.
table Line          | written: Str {
  blank             | ""
  spaces            | " \t"
  hash_comment      | "# None"
  indented_comment  | "  # None"
  percent_comment   | "% None"
  eof               | "EOF"
  person            | "Person: X"
  bad_route         | "route: junk"
  deleted           | "*xxte: 10.0.0.0/8"
  status            | "404: Not Found"
  remark            | "Error: route # 100%"
  eof_attribute     | "EOF: too soon"
  longer_class      | "routes: none"
  continued_eof     | " EOF"
  continued_percent | " % done"
}

fn should_load(lines: [Line]) -> Bool {
  var has_sign = false, is_in_object = false
  for line in lines {
    match line {
      :blank | :spaces => is_in_object = false
      :hash_comment | :indented_comment | :percent_comment => has_sign = true
      :eof => (has_sign, is_in_object) = (true, false)
      :person | :bad_route | :deleted =>
        (has_sign, is_in_object) = (has_sign or not is_in_object, true)
      :status | :remark | :eof_attribute | :longer_class => is_in_object = true
      :continued_eof | :continued_percent => if not is_in_object { return false }
    }
  }

  has_sign
}

test "any three lines load exactly if they're RPSL with a sign of registry data" {
  (start, line_end) = each(("", "\n"), ("\u{feff}", "\r\n"))
  lines = [each(Line.all), each(Line.all), each(Line.all)]
  dump = start + lines.map(line => line.written + line_end).join("")
  expect (outcome_of(dump) != :refused) == should_load(lines)
}
