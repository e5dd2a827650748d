# Notes

## Open questions about the spec
None.

## Rules that must always hold
1. A prefix gets into a customer's filter exactly when the sets that went in name a route object for
   it that the policy doesn't bar. With no policy, that's every prefix that their set registers.
   Every other prefix that they name is listed as refused, and none that gets in is. Merging
   prefixes into length ranges never changes which get in.
2. An entry's range lies between its own prefix length and its family's maximum.
3. A filter says that a route gets in exactly when one of its entries matches it, and so exactly when
   its saved commands permit it.
4. A filter is never over its cap, and never cut down to fit.
5. Expansion always ends, and a set that reaches itself contributes its members once.
6. Every cycle among the sets that went in is reported, and so is every missing or damaged member
   that they list, as excluded if the policy names that set.
7. A set that the policy excludes stays out, however its name is written.
8. A set whose name a more trusted source has, even damaged, never comes from a less trusted one, and
   a name with a source never gets another source's set.
9. A mirror that can't be read never turns into a shorter filter. A dump with a zero byte, or with no
   sign of registry data, never loads.
10. Only the mirror folders are read, and only the chosen path is written.
11. No message holds a control character.

## Other rules
### Dumps
- The mirror is RPSL text (RFC 2622 and 4012). Rules 8 and 9 don't cover the damage that README.md's
  limits say goes unnoticed.
- Sources are loaded in the order given, and each one's dumps in order of name. The first fault fails
  the load. So does naming no sources, a name that isn't one folder's, or a source with no dumps.
- A dump has a sign of registry data if it has a comment line, the line `EOF`, or an object whose
  first attribute is named for a class of RPSL, even if all its objects are skipped. The mark of a
  deleted object, as in `*xxte`, counts as a class.
- Loading fails on a dump whose last line has no line break, unless that line is `EOF` and isn't its
  only one. An empty dump fails as having no registry data.
- A dump with several faults fails for the first of these: a zero byte, as text that isn't RPSL at
  the line of the first; any other line that isn't RPSL; no last line break; no sign of registry data.
- Lines end in LF or CR LF. A dump with a CR in the middle of its first line fails the load. In any
  other line a CR separates items as a space does, but it can't indent a continuation line, and such a
  line fails the load.

### Objects
- A line of only spaces ends an object, as an empty one does. A line that says `EOF` does too.
- An object is malformed unless its first attribute, and no other, is named for a class of RPSL. So
  two that run together are both skipped, and so is the tail of one that a blank line tore in two.
  The torn object's first part counts.
- A route object is malformed if its prefix has bits set after its length or is of the other family,
  or if it hasn't exactly one origin.
- If one source has two sets of one name, the first well-formed one counts, and the other is skipped.
- A set is damaged in a source if a skipped object there has its name among the items of any `as-set`
  or `route-set` attribute, and that source has no well-formed set of that name. Its place is that of
  the first such object.
- A route object or an aut-num joins a set by `member-of` only if the set is in the same source, and
  its `mbrs-by-ref` names one of the object's maintainers, or ANY. One that the set doesn't accept
  isn't reported. A route that joins counts as if the set listed its prefix.

### Names and members
- Names are compared without regard to case, and reported in upper case.
- A route-set may list prefixes of either family, in `members` or `mp-members`.
- A listed AS number names its own route objects. A listed prefix or range names the route objects in
  it, of any origin, and not the whole range.
- `AS-ANY` and `RS-ANY` are names like any other, so they're reported as missing.
- A name has a source if it's one or more letters, digits, `-` or `_`, then `::`, then a set's name
  with no `::` in it. That last part is its plain name, and alone decides which kind of set it is. Any
  other text is read whole.
- A name with a source is never looked up whole, so a set that's registered under such a text can't
  be reached. The form is read in a top set, a member and a policy's entry, and not in `member-of`.
  Only that one name is tied to the source, and the set's members and routes are found as usual.
- A name with a source is excluded if the policy has its plain name, with any source or none. Else
  it's damaged if that source has the set only damaged, whatever the others have. Else it may be
  unavailable, for the first reason that applies: `:not_loaded`, `:absent`, or `:outranked` by the
  first source that has the name.
- A source matches its folder's name in either case. Folders whose names differ only in case count
  as one source, and the first of them that has the set decides, from its own place in the order.

### Problems
- Cycles come first, and those that share a set are reported as one group of sets. Then come the
  members' problems, set by set, once for each set that lists the member.
- A member has one problem at most. One that the set may not list can't be expanded, whatever else is
  true of it. An excluded one isn't also damaged, unavailable or missing, and a damaged or unavailable
  one isn't also missing. None of those is among an expansion's `sets`, or closes a cycle.
- An AS number is missing only if it has neither a route object nor an aut-num. No member is missing
  just because its routes are refused.
- An expansion's `sets` and its cycles give plain names. Other problems, and `DamagedSet` and
  `ExcludedSet`, give a name as it was written, in upper case. So a set that lists both `AS-X` and
  `RIPE::AS-X` can have a problem for each.
- A message, a place or a member is shown with `�` for each control character, line separator or mark
  of direction, and its fields keep them. The path of a file that can't be read or saved has escapes
  instead.

### Policies
- A policy's entry is written like one member of a route-set, in either case, with no spaces around
  it. The first that isn't a set's name, an AS number, a prefix or a range fails the policy, and is
  named as it was given. Entries may repeat or overlap, and a bare prefix matches only itself.
- Expanding an excluded top set fails as excluded, whatever else is wrong with it.
- Refused prefixes are listed once each: IPv4 first, then by address, then shortest first. The reason
  is the policy's first prefix or range that matches, or else the lowest origin among the named route
  objects.
- A cap may be zero. It counts each prefix that gets in once, before merging. If both families are
  over, the failure is for IPv4.

### Filters and saving
- A filter's entries are in order of address and don't overlap, but aren't always the fewest possible.
- A family with no prefixes gets a command that denies everything.
- A list's name can't be empty, and may have only ASCII letters, digits and `-_.:`.
- Saving goes by way of a hidden file beside the chosen one. It fails if the chosen file is a symbolic
  link, or its folder doesn't exist.

### The fake mirror
- `put` replaces any text that was put under that name, and leaves the added objects alone. Those are
  a dump named `objects.db`. If text was put under that name, theirs gets as many `+` after it as it
  needs to be free.
