// Builds filters on a real disk, from a mirror about the size of the largest registries'.

import grants
import io
import prefixfilter { Expansion, Mirror, MirrorFolder, Output, OutputFile, Policy, Registry }

const as_count = 1 << 16
const routes_per_as = 16  // in each family

// Each AS has its own set, which lists the next, so they form one very long cycle.
fn sets() -> Text {
  var dump = "route-set: RS-ALL\nmp-members: 0.0.0.0/0^+, ::/0^+\n"
  for number in 0..as_count {
    dump.add("\nas-set: AS-{number}\nmembers: AS{number}, AS-{(number + 1) % as_count}\n")
  }

  dump
}

// These form such a cycle too, by names with a source. Each also lists a namesake of one of BIG's.
fn less_trusted_sets() -> Text {
  var dump = ""
  for number in 0..as_count {
    dump.add("as-set: AS-{number}\n\nas-set: AS-VIA-{number}\nmembers: AS{number}, ")
    dump.add("LESS::AS-VIA-{(number + 1) % as_count}, LESS::AS-{number}\n\n")
  }

  dump
}

// The IPv4 routes fill 16.0.0.0/4, and the IPv6 ones have gaps, so that none of them merge.
fn routes() -> Text {
  var dump = ""
  for index in 0..as_count * routes_per_as {
    rest = "descr: A customer\norigin: AS{index % as_count}\nmnt-by: MNT-A\nsource: BIG\n\n"
    dump.add("route: {16 + (index >> 16)}.{(index >> 8) & 255}.{index & 255}.0/24\n{rest}")
    dump.add("route6: 2001:{(index >> 15).hex(1)}:{((index & 0x7fff) * 2).hex(1)}::/48\n{rest}")
  }

  dump
}

data Unexpected { what: Text }

fn check(holds: Bool, what: Str) {
  if not holds { fail Unexpected { what } }
}

fn check_filter(expansion: Expansion) {
  check(expansion.filter.ipv4.map(entry => "{entry}") == ["16.0.0.0/4^24-24"], "the IPv4 list")
  check(expansion.filter.ipv6.size == as_count * routes_per_as, "the IPv6 list")
}

fn check_sources(expansion: Expansion) {
  check_filter(expansion)
  check(expansion.sets.size == as_count, "the sets with a source")
  check(expansion.problems is [:cycle(cycle), ..] and cycle == expansion.sets, "their cycle")
  check(expansion.problems.count(it => it is :unavailable(_, _)) == as_count, "the namesakes")
}

const barred_count = 4096

// Returns a policy of 10,000 entries, which bars all of IPv4 and the first AS numbers. The ranges
// before the last nest at every length around the IPv6 routes, and match none of them.
fn long_policy() -> Policy {
  var entries: List<Text> = List.filled_by(barred_count, number => "AS{number}")
  for number in 0..1000 { entries.push("AS-NOWHERE-{number}") }
  for number in 0..9999 - entries.size {
    block = if number % 49 < 16 { "::" } else { "2001::" }
    entries.push("{block}/{number % 49}^{49 + number % 80}-128")
  }

  entries.push("16.0.0.0/4^+")
  Policy.new(entries.map(entry => entry[..]), ipv4_cap: 0)
}

fn check_refusals(expansion: Expansion) {
  (all, barred) = (as_count * routes_per_as, barred_count * routes_per_as)
  check(expansion.filter.ipv4.is_empty(), "the IPv4 list under a policy")
  check(expansion.filter.ipv6.size == all - barred, "the IPv6 list under a policy")
  check(expansion.refused.count(it => it.reason is :range(_)) == all, "the barred range")
  check(expansion.refused.count(it => it.reason is :origin(_)) == barred, "the barred origins")
}

fn load(folder: Path) -> Registry {
  io.make_folders("{folder}/BIG")
  io.save("{folder}/BIG/sets.db", sets(), durable: false)
  io.save("{folder}/BIG/routes.db", routes(), durable: false)
  io.make_folders("{folder}/LESS")
  io.save("{folder}/LESS/sets.db", less_trusted_sets(), durable: false)
  with Mirror = MirrorFolder.new(grants.readable(folder)) { prefixfilter.load(["BIG", "LESS"]) }
}

fn main() {
  io.with_temp_folder(folder => {
    registry = load(folder)
    check(registry.skipped.is_empty(), "the skipped objects")
    check_filter(registry.expand("RS-ALL"))
    check_sources(registry.expand("less::as-via-0"))

    policy = long_policy()
    check_refusals(registry.expand("RS-ALL", policy))
    check_refusals(registry.expand("AS-0", policy))

    expansion = registry.expand("AS-0")
    check_filter(expansion)
    check(expansion.problems is [:cycle(cycle)] and cycle.size == as_count, "the cycle")

    with Output = OutputFile.new(grants.writable(folder), "all.conf") {
      prefixfilter.write(expansion.filter, "ALL")
    }

    line_count = io.read_text("{folder}/all.conf").count("\n")
    check(line_count == as_count * routes_per_as + 3, "the saved file")
  })
}
