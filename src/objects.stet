// Says what each object in a dump means for a filter. Only claims use this.

part of source

// Whether this is a well-formed route object, for that prefix and origin.
pub spec fn registers(object: Paragraph, route: Route) -> Bool {
  class = if route.prefix.family == :ipv4 { "route" } else { "route6" }
  object.has_class(class)
    and object.items(class) is [block]
    and spells_prefix(block, route.prefix)
    and object.items("origin") is [origin]
    and spells_as(origin, route.origin)
}

// Whether this is a well-formed aut-num, for that AS number.
pub spec fn declares(object: Paragraph, number: u32) -> Bool {
  object.has_class("aut-num") and object.items("aut-num") is [key] and spells_as(key, number)
}

// Whether this is a well-formed set, with that name.
pub spec fn defines(object: Paragraph, name: Text) -> Bool {
  object.has_class("as-set") and object.items("as-set") == [name] and names_set(name, :as_set)
    or object.has_class("route-set")
      and object.items("route-set") == [name]
      and names_set(name, :route_set)
}

spec fn lists(set: Paragraph, member: Member) -> Bool {
  kind: SetKind = if set.has_class("as-set") { :as_set } else { :route_set }
  any item in set.items("members") + set.items("mp-members") { spells_member(item, kind, member) }
}

// Whether the object asks to be that member of the set, and has that maintainer. ANY maintains all.
spec fn applies(object: Paragraph, name: Text, member: Member, maintainer: Text) -> Bool {
  object.items("member-of").has(name)
    and (maintainer == "ANY" or object.items("mnt-by").has(maintainer))
    and may_join(object, name, member)
}

// An aut-num may join an as-set, and a route object may join a route-set with just its own prefix.
spec fn may_join(object: Paragraph, name: Text, member: Member) -> Bool {
  match member {
    :origin(number) => names_set(name, :as_set) and declares(object, number)
    :routes(entry) => names_set(name, :route_set)
      and entry.max_length == entry.prefix.length
      and any route: Route { route.prefix == entry.prefix and registers(object, route) }
    :set(_) | :unsupported(_) => false
  }
}

// Whether it's of a class that filters depend on, but says nothing that they can use.
spec fn is_malformed(object: Paragraph) -> Bool {
  (object.has_class("route") or object.has_class("route6"))
      and (every route: Route { not registers(object, route) })
    or object.has_class("aut-num") and (every number: u32 { not declares(object, number) })
    or (object.has_class("as-set") or object.has_class("route-set"))
      and (every name: Text { not defines(object, name) })
}
