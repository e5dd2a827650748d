# prefixfilter

A Stet package that builds a customer's IPv4 and IPv6 prefix filter from a local mirror of a routing
registry. It follows their as-set or route-set down to the route objects, merges neighboring prefixes
into entries with length ranges, and reports cycles and missing or damaged members. A set's name
may have [its source in front](#a-source-in-front), as in `RIPE::AS-EXAMPLE`, and a
[policy](#a-policy) of yours can limit what gets in.

## Using it
Add it with `stet add DIR net/prefixfilter`, and write `may use files` below its entry in
package.stet. It can then reach only the folders that you hand it. If your program has a `limits`
block, this example also needs `may read mirror` and `may edit filters` there.

```stet
import grants
import net/prefixfilter { Mirror, MirrorFolder, Output, OutputFile }

fn main() {
  // Load once, with the most trusted source first, and then expand each customer's set.
  mirror = MirrorFolder.new(grants.readable("mirror"))
  registry = with Mirror = mirror { prefixfilter.load(["RIPE", "RADB"]) }
  for place in registry.skipped { Console.print("skipped the object at {place}") }

  expansion = registry.expand("RIPE::AS-EXAMPLE")  // Or just "AS-EXAMPLE".
  for problem in expansion.problems { Console.print("{problem}") }

  file = OutputFile.new(grants.writable("filters", new_files: :default), "example.conf")
  with Output = file { prefixfilter.write(expansion.filter, "EXAMPLE") }
}
```

With a copy of demo/mirror and a folder named filters, that prints

    AS-EXAMPLE, AS-RESELLER refer to each other in a cycle
    AS-RESELLER lists AS-CLOSED, which isn't registered

and saves these commands, for Cisco IOS or FRR. A family with no prefixes gets a line that denies
everything.

    no ip prefix-list EXAMPLE
    ip prefix-list EXAMPLE permit 192.0.2.0/24 le 25
    ip prefix-list EXAMPLE permit 198.51.100.0/25
    no ipv6 prefix-list EXAMPLE
    ipv6 prefix-list EXAMPLE permit 2001:db8::/47 ge 48 le 48

demo/main.stet does the same from a command line:

    stet build demo/main.stet -o tmp/demo
    tmp/demo AS-EXAMPLE RIPE RADB --mirror demo/mirror --out tmp

| Call | What it does |
|-|-|
| `load(sources)` | Reads those sources through the `Mirror` port. It fails if any of their files can't be read, isn't RPSL, has a zero byte, stops in the middle of a line or has no sign of registry data. Malformed objects are left out, and listed in `skipped`. |
| `registry.expand(set, policy)` | Returns the `filter`, the `sets` that went into it, their `problems`, and the prefixes that the policy `refused`. The policy is optional. It fails only with `UnknownSet`, if there's no such set, `UnavailableSet` or `DamagedSet`, and under a policy with `ExcludedSet` or `OverCap`. |
| `Policy.new(entries, ipv4_cap, ipv6_cap)` | Makes a policy, with optional caps. It fails with `BadPolicyEntry`, which names the first bad entry. |
| `write(filter, list_name)` | Saves `filter.commands(list_name)` through the `Output` port. `OutputFile` does that atomically, by way of a hidden file beside the chosen one. |
| `filter.ipv4`, `filter.ipv6` | The entries, each with a `prefix`, a `min_length` and a `max_length`, for writing another router's syntax. |
| `filter.permits(prefix)` | Says whether a route would get in. A million questions take a few seconds, even with a million entries. `Prefix.parse` makes a prefix. |
| `Filter.of(prefixes)` | Aggregates prefixes of your own. The list is exact, but not always the shortest possible. |

Failures, problems and places are safe to log as they print, since they never show a control
character. Their fields, such as an `UnknownSet`'s `name`, still have any that they came with.

## An empty filter
A set that lists nothing gives a filter that denies everything, and no problem is reported. So does
one whose `members:` line is misspelled. To keep the old filter instead, put this before the `write`:

```stet
if expansion.filter.ipv4.is_empty() and expansion.filter.ipv6.is_empty() {
  Console.print("nothing would get in, so the old filter stays")
  return
}
```

## A source in front
PeeringDB writes a set as `RIPE::AS-EXAMPLE`, which means RIPE's set of that name. Pass it as it's
written, in either case, since without its source you might get another registry's set. Members may
be written that way too. Only that one name is tied to the source, and the set's own members and
route objects are found as usual. An expansion's `sets` and cycles give plain names.

If the set can't be taken from that source, no other takes its place. Expanding it fails with
`UnavailableSet`, which has the `source`, the `name` and a `reason`. As a member it adds nothing, and
the set that lists it gets an `:unavailable` problem with the same details.

| Reason | Message |
|-|-|
| `:not_loaded` | ARIN::AS-X is unavailable, since ARIN wasn't loaded |
| `:absent` | RADB::AS-X is unavailable, since RADB has no set named AS-X |
| `:outranked(source)` | RADB::AS-X is unavailable, since RIPE is more trusted and also has a set named AS-X |

So naming a source doesn't get around the order of trust that you gave `load`. If the source has the
set only in a skipped object, it's [damaged](#the-mirror).

## A policy
Anyone can register anything, so expand a customer's set under a policy. Import `Policy` too, and
replace the `expand` line above with these:

```stet
policy = Policy.new(
  [
    "0.0.0.0/0", "::/0",  // default routes
    "10.0.0.0/8^+", "172.16.0.0/12^+", "192.168.0.0/16^+", "fc00::/7^+",  // private space
    "0.0.0.0/0^25-32", "::/0^49-128",  // anything longer than /24 or /48
  ],
  ipv4_cap: 1000,
  ipv6_cap: 200,
)

expansion = registry.expand("RIPE::AS-EXAMPLE", policy)
for refusal in expansion.refused { Console.print("{refusal}") }
```

That leaves the three /25s out of the filter, and also prints

    192.0.2.0/25 is refused, since the policy bars 0.0.0.0/0^25-32
    192.0.2.128/25 is refused, since the policy bars 0.0.0.0/0^25-32
    198.51.100.0/25 is refused, since the policy bars 0.0.0.0/0^25-32

Add your own addresses, your AS number and your upstreams' sets to the list. Entries are written like
a route-set's members, in either case.

| In a policy | What it does |
|-|-|
| A set, such as `AS-UPSTREAM` | Excludes it. It isn't followed, and a set that lists it gets an `:excluded` problem. Expanding it fails with `ExcludedSet`. A source in front makes no difference, either here or where the set is listed. |
| An AS number, such as `AS64511` | Bars the route objects with that origin. |
| A range, such as `10.0.0.0/8^+` | Bars the route objects that it matches. A bare prefix matches only itself. |
| A cap | Limits how many prefixes of the family get in, counted before merging. Over it, expansion fails with `OverCap`, which has the `family`, the `count` and the `cap`, so you keep the old filter. |

A prefix gets in if the sets name a route object for it that isn't barred. Every other prefix that
they name is in `refused`, with a `reason` that's `:range(entry)` or `:origin(number)`. One registry
serves any number of policies. With 10,000 entries, a customer with two million prefixes takes about
a second, and a few seconds if the ranges' blocks have a hundred different lengths.

## The mirror
The mirror has a folder for each source, with uncompressed RPSL dumps directly inside it. Every file
there is read, apart from hidden ones and those whose names end in CURRENTSERIAL. Subfolders aren't.
Each dump has to show a sign of registry data: a comment line, the line `EOF`, or an object that
starts with a class of RPSL. So one that holds only `404: Not Found`, or a line break, fails the load.
So does a zero byte anywhere in a dump, as a crash or an unfinished download can leave, and the
failure names the line of the first.

Route objects count from every source that you name, and a set comes from the first that has it. If
that source has it only in a skipped object, the set is damaged, and no later source's takes its
place. Expanding it fails, and as a member it adds nothing and is among the `problems`. Either way
you're told where the object is. NOTES.md has the finer rules.

Each dump is read into memory in turn. Making, loading and filtering a mirror of two million routes
and 65,000 sets takes about 4 seconds and 400 MB.

## Limits
- A prefix in a route-set counts only if it has a route object. Tools that take the list on trust
  can give a wider filter.
- Nothing checks that what a customer lists is theirs. An as-set may list any AS number, and a range
  gets its route objects whatever their origin. So `0.0.0.0/0^+` lets in every IPv4 route in the
  mirror that your policy doesn't bar, and nothing is reported.
- Only a prefix or a range in a policy keeps addresses out for certain. What an excluded set lists
  still counts if it's reached another way, and a barred AS's prefix still gets in by a route object
  with another origin. A range doesn't bar the blocks around it, so `10.0.0.0/8^+` leaves `10.0.0.0/7`.
- A customer's `RADB::AS-X` is unavailable if a more trusted source has an AS-X, even an unrelated
  one. To build their filter, load a registry with RADB first, which then decides all their names.
- A policy's entry that matches nothing isn't reported, so a misspelled set's name excludes nothing.
- A name with a range operator, such as `AS64500^+`, is reported and adds nothing, not even that
  name's own routes.
- The mirror has no sizes or checksums. A dump that's cut between lines, or switches to CR line ends
  partway, loads in silence, and a set that it lost can then come from a less trusted source. So
  update dumps by renaming finished files into place.
- Every dump in a source's folder counts, so move old copies out. Their withdrawn routes still get
  in, and a set comes from the dump whose name sorts first, which for dated names is the oldest.
- A dump that's a link into another source's folder counts as this source's too, and gets its trust.
- Damage that touches a set's name, such as a no-break space after it, doesn't hold that name against
  a less trusted source. That source's set is then used with no problem reported, and only `skipped`
  shows the damage. A name with its source in front is unavailable instead.
- A skipped object doesn't fail the load, so look at `skipped`. One comment line is enough to show
  that a dump is a registry's, even if all of its objects are skipped.
- The commands clear each list and then refill it. A router that applies them one by one has no
  list, or part of one, for a moment.

## Testing your program
A test that says `with prefixfilter` gets a fake mirror and a fake output. `Mirror.put(source, file,
text)` adds any RPSL text, in place of what was put under that name before. Whatever the name, it
leaves the objects from `add_set` and `add_route` alone.

```stet
test "the customer's route gets in" with prefixfilter {
  Mirror.add_set("RIPE", "AS-EXAMPLE", ["AS64500"])
  Mirror.add_route("RIPE", "192.0.2.0/24", "AS64500")
  prefixfilter.write(prefixfilter.load(["RIPE"]).expand("AS-EXAMPLE").filter, "EXAMPLE")
  expect Output.text is some(text) and text.contains("permit 192.0.2.0/24\n")
}
```

## What's proved
From the mirror to the registry:
- `load` asks only for the sources that you named. It reads every file that's listed for them, apart
  from hidden ones and serial numbers.
- It succeeds exactly when you name at least one source, each is a single folder with a dump in it,
  and every dump is good. A good dump can be read, is laid out as RPSL, has no zero byte, has a sign
  of registry data, and ends with a line break or the line `EOF`.
- Every object in every dump is read, up to the blank line or `EOF` that ends it. Prefixes, ranges, AS
  numbers and set names mean what they spell, and no valid prefix is taken for malformed.
- An AS has exactly the prefixes of the well-formed route objects that name it as their origin, in
  any of the sources.
- A set comes from the first source whose dumps have its name in an `as-set` or `route-set`
  attribute, and never from a later one. If it isn't well-formed there, it's damaged, at the first
  skipped object there that names it.
- A set's members are exactly those that it lists, and those that it admits by `member-of` from its
  own source. If that source has the set twice, the first well-formed one counts, with the dumps in
  order of name.
- A name with a source never finds another source's set. It finds that source's exactly when it's
  well-formed there and no more trusted source has the name. If it's only damaged there, it's damaged
  at that source's place, and otherwise it's unavailable, for the reason in the table above.
- `skipped` has the places of exactly these objects: malformed route objects, aut-nums and sets,
  objects of no known class or of two, and sets that their source already had.

From the registry to the filter:
- A policy has just the entries and caps that you gave it, with its sets by their plain names and its
  ranges in your order. It fails exactly when an entry is bad, and names the first.
- Expansion fails exactly when the top set is excluded, unknown, unavailable or damaged, or a family
  is over its cap. It says which, and gives an unavailable set's reason, a damaged set's place, or the
  family (IPv4 first), count and cap.
- An excluded set is never followed, whatever case or source its name is written with. What it lists
  can still get in [another way](#limits).
- A set that's registered under a whole text such as `RIPE::AS-X` is never used.
- Expansion always ends, and visits exactly the sets that the top set reaches without entering an
  excluded, damaged or unavailable one, once each.
- The filter, length ranges included, permits exactly the prefixes for which those sets name a route
  object that isn't barred. So it's never cut down to fit a cap, and it never permits more prefixes
  than the cap. `Filter.of` permits exactly the prefixes that it's given.
- `refused` has exactly the other prefixes that they name, once each and in order. Each reason is the
  policy's first range that matches, or else the lowest origin of the named route objects.
- Each entry's range lies between its prefix length and its family's maximum.
- `permits` says yes exactly when one of the filter's entries matches the route.
- A member of those sets is reported exactly when it's missing, damaged, unavailable or excluded, or
  can't be expanded. The problem says which, with any place or reason. An excluded member is reported
  only as that. Reporting cycles is only tested.

From the filter to the file:
- The commands clear each family's list, and then permit each entry's own prefix and range, or deny
  everything if there are none. A list's name is refused exactly when it's empty or has a character
  that NOTES.md doesn't allow.
- Given a good name, `write` tries once to save the filter's commands and nothing else, and succeeds
  exactly when they were saved.

In messages:
- None of the package's failures, problems, places or members that repeats a name or other text is
  shown with a control character.

On disk:
- `MirrorFolder` does nothing with files but list a source's folder, look up the names in it, and
  read the file that's asked for. It leaves out only subfolders, and passes on each file's bytes as
  they were read. It fails only if one of those steps does.
- `OutputFile` does nothing with files but save the text under the name that you gave it, and says
  that it's saved exactly when that succeeded.

## Where the proofs stop
- "RPSL" and "well-formed" mean what src/rpsl_grammar.stet and src/objects.stet say, along with the
  `spells_` definitions and the list of classes that they use. `has_source` in src/member.stet says
  which names have a source. Nothing proves that those match the RFCs, and no real registry's dump
  has been tried.
- They're about the bytes that were read, and not what the registry published. A dump can still load
  if it was cut between lines, switches to CR line ends partway, or is only an error message that
  starts with `%`. Routes can then be lost and a stranger's get in, with no warning.
- They rely on Stet's own libraries, for addresses, sorting and files. A `Mirror` or an `Output` of
  your own isn't covered.
- They're about calls that return. Only expansion, `Filter.of` and `permits` are proved to end, and
  nothing is proved about panics, time or memory.

## What's only tested
- That the definitions above say what was meant, by examples and by two slow models that go from
  dumps' text to filters. One also checks the problems, damaged sets and `skipped`, and the other
  the reasons and caps. Both run with and without a policy, and with sources in names.
- That every cycle is reported, with just its own sets.
- That some kinds of damage let no stranger in, and either give the same filter, fail the load, or
  show in `skipped`. Those are a cut in the middle of a line, other line ends throughout a dump, and a
  lost or added blank line. Only the blank lines are tried with a stranger's sets in a second source.
- That long lists and overlapping ranges take memory in step with their size.
- That building a filter of up to a million prefixes, and asking it a million questions, takes under
  10 seconds, for four mixes of lengths.
- That a policy of 10,000 entries copes with two million routes. Its times were measured by hand.
- That plain names are as fast as they were before a source could be written. That was only measured
  by hand.
- That each problem is reported only once, the order of `skipped`, which error and line a failed
  load gives, and the wording of messages.
- That the other messages have no control character: those made of numbers and addresses, and the
  `io.Error` from a save.
- That neighbors do get merged, and that no two entries overlap.
- What the commands mean, and so that they agree with `permits`, against a model of a router. No real
  router has loaded them.
- That the fake mirror keeps what's put apart from what's added.
- That a crash or a failing disk leaves the old filter or the new one.

That no name or symbolic link leads out of the two folders is checked at run time, by Stet's `grants`.
