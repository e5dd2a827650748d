# Reviews

## 2027-01-07, at 50d3f9f
I added the package to a program of my own, and ran README.md's examples as they're written. I also
tried:
- 30,000 expansions on 1,000 random mirrors, against a model in Python, with sources in names, damaged
  sets, `member-of`, policies and caps. The sets, problems, cycles, refusals and commands all agreed.
- Odd files: links, a pipe, names that aren't UTF-8, a dump or a source twice, a saved filter in the
  mirror, and a dump that's replaced by renaming while four programs load it and save to one file.
- Large input: a cycle of a million sets, 1,500 sets that all list each other, 80,000 customers,
  200,000 ranges, 100,000 dumps and one dump of 4.7 GB. None took over 7 seconds.

Below, ` / ` is a line break, and each dump ends with one.

### Bugs
**1. A dump with a block of zero bytes loads, and can give a customer a stranger's routes, with no
warning.** A crash or an unfinished download in several parts can leave such a block. Load RIPE and
then RADB, and expand AS-CUST.
- RIPE: `route: 198.51.100.0/24 / descr: Stranger / origin: AS5 / / as-set: AS-CUST / members: AS1 / /
  route: 192.0.2.0/24 / descr: Customer / origin: AS1`. Overwrite it with NULs from the S of
  `Stranger` up to, but not including, the C of `Customer`.
- RADB: `as-set: AS-CUST / members: AS1, AS9 / / route: 203.0.113.0/24 / origin: AS9`.

Undamaged, that gives just 192.0.2.0/24. Damaged, the load should fail: README.md says that it does
on a file that isn't RPSL, and rules 6 and 8 forbid a shorter filter or a less trusted set. NOTES.md
excuses only a cut between lines and a switch to CR, and no checksum is needed to see this damage.

The load succeeds, with nothing in `skipped` and no problems. The filter drops 192.0.2.0/24, and
permits AS5's 198.51.100.0/24 and, by way of RADB's set, 203.0.113.0/24.

It needs no careful aim. I zeroed 96 aligned 4 KiB blocks, one at a time, in a dump of 3,000 ordinary
routes. Only 30 of the loads failed. In 31, `skipped` was empty too, and 7 of those gave a customer
another AS's prefix.

**2. A CR at the start of a line fails the whole load (minor).** The dump is
`as-set: AS-B / members: AS9, / \rAS1`, where `\r` is a CR. NOTES.md says that after the first line
"a CR counts as a space", so AS-B should list AS9 and AS1, as it does with a space there. The load
fails with "RIPE/b.db:3 isn't RPSL text".

### For the owner to decide
I saw each of these. They look deliberate, but could hurt.
- **`RADB::AS-BOTH` fails if RIPE, loaded first, also has an AS-BOTH** (the question in NOTES.md). As
  a member it's reported, and its routes are left out. Loading RADB first only moves the failure to
  `RIPE::AS-BOTH`, so no order serves a customer who needs a set from each side of two such clashes.
- **An error message that starts with `%` passes for a dump.** If RIPE's dump is just
  `%ERROR:201: access denied`, as a whois server answers, AS-BOTH comes from RADB and nothing is
  reported. That follows your rule that a comment line is enough.
- **A source is a folder, and an object's `source:` is ignored.** With a RIPE-NONAUTH set in the RIPE
  folder, `RIPE::AS-B` gets it. An old copy such as `radb.db.bak` is read too, so its withdrawn routes
  get in without a report.
- **One stray line in anyone's object stops every customer's filter,** as in
  `person: x / remarks: a / b`. No real dump has been tried, so nobody knows how often that happens.
- **A slip in a policy excludes nothing, in silence.** `RADB:AS-UP`, with one colon, is accepted as a
  set's name, and AS-UP is still followed.

These are as you settled them in earlier tickets:
- A dump that's cut between lines, or switches to CR partway, can drop routes or bring in RADB's set.
- A set that a line of spaces tears in two loses its later members. Only `skipped` shows it.
- `0.0.0.0/0^+` gets every IPv4 route that isn't barred. A barred AS's prefix gets in by another
  origin, and an excluded set's AS gets in if it's listed directly.
- `AS1^+`, and a listed prefix with no route object, are reported and add nothing.

## 2027-01-07, at ee51db9
This second review looked where the first didn't. The code is the same, so its findings still stand.
I found no wrong filter from a well-formed mirror. I tried:
- 20,000 dumps and policies with a few bytes changed, and about 30 odd objects by hand: comments and
  `EOF` inside values, leading zeros, the ends of each family, and escapes in names. Nothing panicked.
- Saving past a deadline, over a limit on file size, while killed, from 16 tasks that share a registry,
  and to 18 odd paths. None left part of a filter in the chosen file, or got out of the folder.
- A million scattered routes, a route-set of a million ranges (10 seconds), and a policy of 150,000
  IPv6 ranges (1.4 seconds, but about 1 GB with the registry).
- The fakes, from an importer's tests.

### Bugs
**1. `filter.permits` takes minutes to check routes against a large filter.** Register a million
scattered prefixes, 800,000 IPv4 and 200,000 IPv6, and expand a set that has 100,000 of them. That
gives 99,872 entries. Then call `permits` once for each of the million, as an operator would to see
which routes of a full table get in.

That should take seconds, since loading and expanding take just over one. README.md offers `permits`
for asking whether a route would get in, and gives no warning of its cost.

The answers were right, but took 280 seconds. Checking only a customer's own 300,000 routes against
their filter took 145. The machine was busy for both. Alone, 10,000 calls took 2 seconds on the first
filter, and 19 on one of a million prefixes.

**2. The fake mirror damages good objects if a test names its file `objects.db` (minor).** Call
`Mirror.put("RIPE", "objects.db", "as-set: AS-A\nmembers: AS1")`, and then
`Mirror.add_route("RIPE", "192.0.2.0/24", "AS1")`. AS-A should permit 192.0.2.0/24, since README.md
says that `put` "adds any RPSL text", and reserves no file's name. Expanding it fails with "AS-A is
damaged at RIPE/objects.db:1". With the two calls swapped, the route is gone, and AS1 is missing.

### For the owner to decide
I saw each of these. They follow the rules as written, but could hurt. In each, RIPE is loaded first,
and RADB has a stranger's AS-A.
- **Damage that touches a set's name lets the stranger's set in.** RIPE has `as-set: AS-A` with a
  no-break space before or after the name, or `as-set: AS-Adescr: x`, where a line break was lost. The
  object is skipped, but AS-A doesn't count as damaged, so it comes from RADB with no problems. That's
  the harm that rule 8 is for, and only `skipped` shows it. `RIPE::AS-A` fails, as it should.
- **A filter that denies everything can come with no problems.** That happens if the top set lists
  nothing, or its `members:` line is indented or misspelled. If its only member is damaged, there's a
  problem, but README.md's example and the demo still save the filter. A cap keeps the old filter when
  the new one is too large, and nothing does when it's empty.
- **With dated dumps, the oldest set wins.** With `ripe-2026-12-31.db` left beside
  `ripe-2027-01-07.db`, AS-A has its old members, and today's set is in `skipped`.
- **A dump in a subfolder is passed over in silence.** With routes in `RIPE/routes.db` and sets in
  `RIPE/split/`, the load succeeds, and AS-A is the stranger's.
- **A link inside the mirror crosses sources.** If `RIPE/a.db` links to `../RADB/radb.db`, then
  `RIPE::AS-A` gets RADB's set. A link into a folder that wasn't loaded is read too.
- **A route that's marked `withdrawn:` or `rpki-ov-state: invalid` still gets in,** with no report.
- **A long name multiplies the memory that problems take.** A set with a name of 50,000 letters and
  50,000 missing members is a dump of 490 KB, and expanding it takes 2.6 GB. That matters only if a
  registry would accept such a name.
- **`UnknownSet`'s message prints control characters as they came,** though customers supply that name.
  A bad member's or a bad policy entry's are replaced.
