# Notes

## Open questions about the spec
None.

## Rules that must always hold
1. A prefix gets into a customer's filter exactly when the sets that went in name a route object for
   it that the policy doesn't bar. With no policy, that's every prefix that their set registers.
   Every other prefix that they name is listed as refused, and none that gets in is. Merging
   prefixes into length ranges never changes which get in.
2. An entry's range lies between its own prefix length and its family's maximum.
3. A filter says that a route gets in exactly when one of its entries matches it, and so exactly when
   its saved commands permit it.
4. A filter is never over its cap, and never cut down to fit.
5. Expansion always ends, and a set that reaches itself contributes its members once.
6. Every cycle among the sets that went in is reported, and so is every missing or damaged member
   that they list, as excluded if the policy names that set.
7. A set that the policy excludes stays out, however its name is written.
8. A set whose name a more trusted source has, even damaged, never comes from a less trusted one, and
   a name with a source never gets another source's set.
9. A mirror that can't be read never turns into a shorter filter. A dump with a zero byte, or with no
   sign of registry data, never loads.
10. Only the mirror folders are read, and only the chosen path is written.
11. No message holds a control character.

## Other rules
- Listing a prefix doesn't register it. It needs a route object, and is otherwise reported as
  missing. `10.0.0.0/8^+` names the route objects in that range, and not the whole range.
- A route-set gets the route objects in its ranges whatever their origin, just as an as-set may list
  any AS number.
- A range operator on a name, as in `RS-A^+` or `AS64500^24`, is reported, and adds nothing.
- The mirror is RPSL text (RFC 2622 and 4012), with no sizes or checksums. So a dump that's cut
  between lines, or switches to CR line ends partway, goes unnoticed, and rules 8 and 9 don't cover it.
- A dump belongs to the source whose folder lists it, even if it's a link into another's. Rule 8 goes
  by that.
- Apart from rule 9, a skipped object doesn't fail the load.
- The commands are for Cisco IOS and FRR. They clear each list and then refill it.
- Names are compared without regard to case, and reported in upper case.
- An as-set may list only AS numbers and as-sets. A route-set may also list route-sets and prefixes,
  of either family, in `members` or `mp-members`.
- A route object is malformed if its prefix has bits set after its length or is of the other family,
  or if it hasn't exactly one origin.
- An object is malformed unless its first attribute, and no other, is named for a class of RPSL. So
  two that run together are both skipped, and so is the tail of one that a blank line tore in two.
  The torn object's first part counts.
- If one source has two sets of one name, the first counts, and the second is listed as skipped.
- A set is damaged in a source if a skipped object there has its name among the items of any `as-set`
  or `route-set` attribute, and that source has no well-formed set of that name. Its place is that of
  the first such object. For a plain name, the first source where it's well-formed or damaged decides.
- Damage that touches a set's name, such as a no-break space after it, makes it another name. So the
  set isn't damaged, and rule 8 doesn't cover it.
- A damaged member isn't among an expansion's `sets`. It's reported as damaged, and not as missing,
  once for each set that lists it. A route-set that an as-set lists is reported as one that can't be
  expanded, damaged or not.
- An AS number is missing only if it has neither a route object nor an aut-num.
- `AS-ANY` and `RS-ANY` are names like any other, so they're reported as missing.
- A route object or an aut-num joins a set by `member-of` only if the set is in the same source, and
  its `mbrs-by-ref` names one of the object's maintainers, or ANY. A refused one isn't reported, since
  it's no fault of the set's.
- Loading fails on a source with no dumps. It also fails, naming the dump, unless each has a comment
  line, the line `EOF`, or an object whose first attribute is named for a class of RPSL. The mark of
  a deleted object, as in `*xxte`, counts as a class.
- Loading fails on a dump whose last line has no line break, unless that line is `EOF` and isn't its
  only one.
- A dump with a zero byte fails as one that isn't RPSL, at the line of the first, whatever else is
  wrong with that dump.
- A line of only spaces ends an object, as an empty one does. A line that says `EOF` does too.
- Lines end in LF or CR LF. A dump with a CR in the middle of its first line fails the load. In any
  other line a CR separates items as a space does, but it can't indent a continuation line, and such a
  line fails the load.
- Cycles that share a set are reported as one group of sets.
- A list's name may have only ASCII letters, digits and `-_.:`.
- A message, a place or a member is shown with `�` for each control character, line separator or mark
  of direction. The path of a file that can't be read or saved has escapes instead.
- Saving fails if the chosen file is a symbolic link, or its folder doesn't exist.
- A policy's entry is written like one member of a route-set, in either case, with no spaces around
  it. The first that isn't a set's name, an AS number, a prefix or a range fails the policy, and is
  named as it was given. Entries may repeat, overlap or match nothing.
- An excluded set is reported once for each set that went in and lists it, and not also as missing,
  damaged or unavailable. A route-set that an as-set lists is reported only as one that can't be
  expanded. Expanding an excluded top set fails as excluded, whatever else is wrong with it.
- A listed AS number names its own route objects, and a listed prefix or range names those of any
  origin. A route that joins a set by `member-of` counts as if the set listed its prefix.
- A member isn't missing just because its routes are refused.
- Refused prefixes are listed once each: IPv4 first, then by address, then shortest first. The reason
  is the policy's first prefix or range that matches, or else the lowest origin among the named route
  objects.
- A cap may be zero. It counts each prefix that gets in once, before merging. If both families are
  over, the failure is for IPv4.
- A name has a source if it's one or more letters, digits, `-` or `_`, then `::`, then a set's name
  with no `::` in it. That last part is its plain name, and alone decides which kind of set it is. Any
  other text is read whole.
- A name with a source is never looked up whole, so a set that's registered under such a text can't
  be reached. The form is read in a top set, a member and a policy's entry, and not in `member-of`.
- A name with a source is excluded if the policy has its plain name, with any source or none. Else
  it's damaged if that source has the set only damaged, whatever the others have. Else it's
  unavailable if the source wasn't loaded, hasn't got the set, or comes after one that has the name,
  and the reason is the first of those. An unavailable member isn't also missing, and closes no cycle.
- A source matches its folder's name in either case. Folders whose names differ only in case count
  as one source, and the first of them that has the set decides.
- An expansion's `sets` and its cycles give plain names. Other problems, and `DamagedSet` and
  `ExcludedSet`, give a name as it was written, in upper case. So a set that lists both `AS-X` and
  `RIPE::AS-X` can have a problem for each.
- In the fake mirror, a source's added objects are a dump named `objects.db`. If text was put under
  that name, theirs gets as many `+` after it as it needs to be free.
