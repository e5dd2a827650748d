# prefixfilter

A network operator should accept a customer's routes only for the address blocks that the customer
has registered. This Stet package reads a local mirror of a routing registry, and builds the IPv4 and
IPv6 prefix lists that permit exactly those blocks. It also reports what's wrong with the customer's
records, such as a cycle or a missing member.

- A **route object** is a record that registers one prefix, such as 192.0.2.0/24, and the AS number
  that may originate it.
- A **set** is a named list. An as-set, such as AS-EXAMPLE, lists AS numbers and other as-sets. A
  route-set can also list route-sets, prefixes and ranges of prefixes. A customer gives you the name
  of one set, and their filter permits the route objects that it leads to.
- A **source** is one registry's database, such as RIPE or RADB. The mirror has a folder for each
  source, which holds its *dumps*: uncompressed text files of records in the RPSL format.

## Building one customer's filter
1. Run these commands in the folder that holds this package, which is named prefixfilter here. They
   create a program, and give it a small sample mirror and a folder for its filters.

   ```sh
   stet new example tool empty
   cd example
   stet add ../prefixfilter net/prefixfilter
   cp -r ../prefixfilter/demo/mirror mirror
   mkdir filters
   ```

2. In package.stet, add these two lines below `limits src/main.stet`:

   ```
     may read mirror
     may edit filters
   ```

   Then add this one below the line that starts with `package net/prefixfilter`. The package can
   still reach only the folders that your code hands it.

   ```
     may use files
   ```

3. Replace src/main.stet with this:

   ```stet
   import grants
   import net/prefixfilter { Mirror, MirrorFolder, Output, OutputFile, Policy }

   fn main() {
     // Load once, with the most trusted source first. One registry serves every customer.
     mirror = MirrorFolder.new(grants.readable("mirror"))
     registry = with Mirror = mirror { prefixfilter.load(["RIPE", "RADB"]) }
     for place in registry.skipped { Console.print("skipped the object at {place}") }

     // Anyone can register anything, so say what must never get in.
     policy = Policy.new(
       [
         "0.0.0.0/0", "::/0",  // default routes
         "10.0.0.0/8^+", "172.16.0.0/12^+", "192.168.0.0/16^+", "fc00::/7^+",  // private space
         "0.0.0.0/0^25-32", "::/0^49-128",  // anything longer than /24 or /48
       ],
       ipv4_cap: 1000,
       ipv6_cap: 200,
     )

     expansion = registry.expand("RIPE::AS-EXAMPLE", policy)
     for problem in expansion.problems { Console.print("{problem}") }
     for refusal in expansion.refused { Console.print("{refusal}") }

     // A set that lists nothing gives a filter that denies everything, and no problem.
     if expansion.filter.ipv4.is_empty() and expansion.filter.ipv6.is_empty() {
       Console.print("nothing would get in, so the old filter stays")
       return
     }

     file = OutputFile.new(grants.writable("filters", new_files: :default), "example.conf")
     with Output = file { prefixfilter.write(expansion.filter, "EXAMPLE") }
   }
   ```

4. Run `stet run`. It prints two problems with the sample's sets, and three refused prefixes:

   ```
   AS-EXAMPLE, AS-RESELLER refer to each other in a cycle
   AS-RESELLER lists AS-CLOSED, which isn't registered
   192.0.2.0/25 is refused, since the policy bars 0.0.0.0/0^25-32
   192.0.2.128/25 is refused, since the policy bars 0.0.0.0/0^25-32
   198.51.100.0/25 is refused, since the policy bars 0.0.0.0/0^25-32
   ```

   It also saves these commands for Cisco IOS or FRR in filters/example.conf. The last line is two
   neighboring /48s, merged into one entry.

   ```
   no ip prefix-list EXAMPLE
   ip prefix-list EXAMPLE permit 192.0.2.0/24
   no ipv6 prefix-list EXAMPLE
   ipv6 prefix-list EXAMPLE permit 2001:db8::/47 ge 48 le 48
   ```

## What each step does
**`load`** reads every file directly in each source's folder, apart from hidden ones and those whose
names end in CURRENTSERIAL. It fails if one can't be read or isn't RPSL, since a filter built from the
rest would drop good routes. A malformed object doesn't fail it, and is listed in `skipped`. Loading
and filtering two million routes takes a few seconds and about 400 MB.

**`expand`** takes route objects from every source, but takes each set from the first source that has
its name. If that source has the set only in a skipped object, the set is *damaged*. A name such as
`RIPE::AS-EXAMPLE` asks for that source's set, which is *unavailable* if the source wasn't loaded,
hasn't got it, or comes after one that has the name. No other set takes the place of a damaged or
unavailable one. As a member it adds nothing and is among the `problems`. As the customer's own set it
fails the call, as an unknown or excluded one does.

**A policy** is optional. Add your own addresses, your AS number and your upstreams' sets to the one
above. A set's name excludes that set. An AS number bars the route objects with that origin, and a
prefix or a range bars those that it matches: `^+` means a block and all that's inside it, and
`^25-32` means just those lengths. A cap limits how many prefixes of a family get in, and going over
it fails the call.

**`write`** replaces the file atomically. To write another router's syntax, read the entries in
`filter.ipv4` and `filter.ipv6`. To ask whether a route would get in, call `filter.permits`.

NOTES.md has the finer rules, and `stet doc net/prefixfilter` lists the calls and types.

## Limits
- Nothing checks that what a customer lists is theirs. They may list any AS number, and a range gets
  its route objects whatever their origin. So `0.0.0.0/0^+` gets every IPv4 route that you don't bar.
- Only a prefix or a range in a policy keeps addresses out for certain, since a route can be reached
  by another set or origin. A range doesn't bar the larger blocks around it. An entry that matches
  nothing isn't reported, so a misspelled name excludes nothing.
- A listed prefix counts only if it has a route object, and a name with a range operator, such as
  `AS64500^+`, adds nothing. Both are reported. Other tools may give a wider filter.
- `RADB::AS-X` is unavailable if a more trusted source has an AS-X, even an unrelated one. To build
  that customer's filter, load a registry with RADB first, which then decides all of their names.
- The mirror has no checksums. A dump still loads if it was cut between lines, switches to CR line
  ends partway, or is only an error message that starts with `%`. Routes can then be lost, and a
  stranger's set used, with no warning. So update dumps by renaming finished files into place.
- Every dump in a source's folder gets that source's trust, even an old copy or a link into another
  source. So move old copies out, or their withdrawn routes still get in and their sets may win.
- If damage changes a set's name, a less trusted source's set can take its place, and only `skipped`
  shows it. Writing the source in front prevents that.
- The commands clear each list and then refill it, so a router that applies them one by one has an
  incomplete list for a moment.

## Testing your program
A test that says `with prefixfilter` gets a fake mirror and a fake output. `Mirror.put(source, file,
text)` adds any other RPSL text. Put this in src/main.tests, and run `stet test`:

```stet
test "the customer's route gets in" with prefixfilter {
  Mirror.add_set("RIPE", "AS-EXAMPLE", ["AS64500"])
  Mirror.add_route("RIPE", "192.0.2.0/24", "AS64500")
  prefixfilter.write(prefixfilter.load(["RIPE"]).expand("AS-EXAMPLE").filter, "EXAMPLE")
  expect Output.text is some(text) and text.contains("permit 192.0.2.0/24\n")
}
```

## What's proved, and what's only tested
These are proved for every input:
- A load reads every dump of the sources that you name, and asks for no other source. It succeeds
  exactly when you name one or more folders of dumps, and every dump can be read, is whole lines of
  RPSL and shows some sign of registry data. No well-formed route is then lost, and none is made up.
- A set never comes from a less trusted source than the first that has its name, and a name with a
  source never gets another source's set.
- Expansion always ends, never follows an excluded set, and fails only for the reasons above.
- The filter permits exactly the registered prefixes that the sets lead to and the policy allows, and
  the others that they lead to are in `refused`. It's never over a cap, and every entry's range lies
  between its prefix length and its family's maximum.
- A member is reported exactly when it's missing, damaged, unavailable or excluded, or can't be
  expanded.
- The commands spell out exactly the filter's entries, and are saved only under the name that you
  chose.
- A problem, a place or one of the package's own failures never prints a control character from a
  name, so it's safe to log.

These are only tested:
- Every cycle is reported, no problem is reported twice, and neighboring prefixes do get merged.
- A failed load names the right fault and line, and messages say what they should.
- A model of a router reads the commands as intended. No real router has loaded them.
- A crash or a failing disk leaves the old filter or the new one.
- A mirror of two million routes works, and `permits` answers a million questions within 10 seconds.

The proofs use this package's own definition of RPSL, which is tested against examples and two slow
models. It isn't proved to match the RFCs, and no real registry's dump has been tried. The proofs also
rely on Stet's libraries, don't cover a `Mirror` or an `Output` of your own, and don't rule out a panic
or limit time or memory. Stet checks at run time that no name or link leads out of the two folders.

## Working on the package
A mirror goes through src/loading.stet, rpsl.stet, source.stet and combining.stet to become a
registry, and then through expansion.stet, filter.stet and commands.stet to become commands. Each
file's tests are beside it. Tests that span several files are in tests/, by subject, along with the
shared helpers.tests. The slow models are prefixfilter.tests and tests/scattered.tests, and the large
runs are in test/. demo/main.stet is a small command that uses the package. Before you commit, run
`stet prove --thorough` and `stet test --thorough --scripts`.
