# Reviews

## 2027-01-07, at 50d3f9f
I added the package to a program of my own, and ran README.md's examples as they're written. I also
tried:
- 30,000 expansions on 1,000 random mirrors, against a model in Python, with sources in names, damaged
  sets, `member-of`, policies and caps. The sets, problems, cycles, refusals and commands all agreed.
- Odd files: links, a pipe, names that aren't UTF-8, a dump or a source twice, a saved filter in the
  mirror, and a dump that's replaced by renaming while four programs load it and save to one file.
- Large input: a cycle of a million sets, 1,500 sets that all list each other, 80,000 customers,
  200,000 ranges, 100,000 dumps and one dump of 4.7 GB. None took over 7 seconds.

Below, ` / ` is a line break, and each dump ends with one.

### Bugs
**1. A dump with a block of zero bytes loads, and can give a customer a stranger's routes, with no
warning.** A crash or an unfinished download in several parts can leave such a block. Load RIPE and
then RADB, and expand AS-CUST.
- RIPE: `route: 198.51.100.0/24 / descr: Stranger / origin: AS5 / / as-set: AS-CUST / members: AS1 / /
  route: 192.0.2.0/24 / descr: Customer / origin: AS1`. Overwrite it with NULs from the S of
  `Stranger` up to, but not including, the C of `Customer`.
- RADB: `as-set: AS-CUST / members: AS1, AS9 / / route: 203.0.113.0/24 / origin: AS9`.

Undamaged, that gives just 192.0.2.0/24. Damaged, the load should fail: README.md says that it does
on a file that isn't RPSL, and rules 6 and 8 forbid a shorter filter or a less trusted set. NOTES.md
excuses only a cut between lines and a switch to CR, and no checksum is needed to see this damage.

The load succeeds, with nothing in `skipped` and no problems. The filter drops 192.0.2.0/24, and
permits AS5's 198.51.100.0/24 and, by way of RADB's set, 203.0.113.0/24.

It needs no careful aim. I zeroed 96 aligned 4 KiB blocks, one at a time, in a dump of 3,000 ordinary
routes. Only 30 of the loads failed. In 31, `skipped` was empty too, and 7 of those gave a customer
another AS's prefix.

**2. A CR at the start of a line fails the whole load (minor).** The dump is
`as-set: AS-B / members: AS9, / \rAS1`, where `\r` is a CR. NOTES.md says that after the first line
"a CR counts as a space", so AS-B should list AS9 and AS1, as it does with a space there. The load
fails with "RIPE/b.db:3 isn't RPSL text".

### For the owner to decide
I saw each of these. They look deliberate, but could hurt.
- **`RADB::AS-BOTH` fails if RIPE, loaded first, also has an AS-BOTH** (the question in NOTES.md). As
  a member it's reported, and its routes are left out. Loading RADB first only moves the failure to
  `RIPE::AS-BOTH`, so no order serves a customer who needs a set from each side of two such clashes.
- **An error message that starts with `%` passes for a dump.** If RIPE's dump is just
  `%ERROR:201: access denied`, as a whois server answers, AS-BOTH comes from RADB and nothing is
  reported. That follows your rule that a comment line is enough.
- **A source is a folder, and an object's `source:` is ignored.** With a RIPE-NONAUTH set in the RIPE
  folder, `RIPE::AS-B` gets it. An old copy such as `radb.db.bak` is read too, so its withdrawn routes
  get in without a report.
- **One stray line in anyone's object stops every customer's filter,** as in
  `person: x / remarks: a / b`. No real dump has been tried, so nobody knows how often that happens.
- **A slip in a policy excludes nothing, in silence.** `RADB:AS-UP`, with one colon, is accepted as a
  set's name, and AS-UP is still followed.

These are as you settled them in earlier tickets:
- A dump that's cut between lines, or switches to CR partway, can drop routes or bring in RADB's set.
- A set that a line of spaces tears in two loses its later members. Only `skipped` shows it.
- `0.0.0.0/0^+` gets every IPv4 route that isn't barred. A barred AS's prefix gets in by another
  origin, and an excluded set's AS gets in if it's listed directly.
- `AS1^+`, and a listed prefix with no route object, are reported and add nothing.
