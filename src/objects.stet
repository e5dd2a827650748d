// Says what each object in a dump means for a filter. Only claims use this.

part of source

// Whether this is a well-formed route object, for that prefix and origin.
pub spec fn registers(object: Paragraph, route: Route) -> Bool {
  class = if route.prefix.family == :ipv4 { "route" } else { "route6" }
  object.has_one_class()
    and object.has_class(class)
    and object.items(class) is [block]
    and spells_prefix(block, route.prefix)
    and object.items("origin") is [origin]
    and spells_as(origin, route.origin)
}

// Whether this is a well-formed aut-num, for that AS number.
pub spec fn declares(object: Paragraph, number: u32) -> Bool {
  object.has_one_class()
    and object.has_class("aut-num")
    and object.items("aut-num") is [key]
    and spells_as(key, number)
}

// Whether this is a well-formed set, with that name.
pub spec fn defines(object: Paragraph, name: Text) -> Bool {
  object.has_one_class()
    and (object.has_class("as-set")
        and object.items("as-set") == [name]
        and names_set(name, :as_set)
      or object.has_class("route-set")
        and object.items("route-set") == [name]
        and names_set(name, :route_set))
}

// Whether the object gives this name to a set, however badly it's written.
spec fn mentions(object: Paragraph, name: Text) -> Bool {
  object.items("as-set").has(name) or object.items("route-set").has(name)
}

spec fn lists(set: Paragraph, member: Member) -> Bool {
  kind: SetKind = if set.has_class("as-set") { :as_set } else { :route_set }
  any item in set.items("members") + set.items("mp-members") { spells_member(item, kind, member) }
}

// Whether the object asks to be that member of the set, and has that maintainer. ANY maintains all.
spec fn applies(object: Paragraph, name: Text, member: Member, maintainer: Text) -> Bool {
  object.items("member-of").has(name)
    and (maintainer == "ANY" or object.items("mnt-by").has(maintainer))
    and may_join(object, name, member)
}

// An aut-num may join an as-set, and a route object may join a route-set with just its own prefix.
spec fn may_join(object: Paragraph, name: Text, member: Member) -> Bool {
  match member {
    :origin(number) => names_set(name, :as_set) and declares(object, number)
    :routes(entry) => names_set(name, :route_set)
      and entry.max_length == entry.prefix.length
      and any route: Route { route.prefix == entry.prefix and registers(object, route) }
    :set(_) | :unsupported(_) => false
  }
}

// Whether it isn't one object, or is of a class that filters depend on but is of no use to them.
spec fn is_malformed(object: Paragraph) -> Bool {
  not object.has_one_class()
    or (object.has_class("route") or object.has_class("route6"))
      and (every route: Route { not registers(object, route) })
    or object.has_class("aut-num") and (every number: u32 { not declares(object, number) })
    or (object.has_class("as-set") or object.has_class("route-set"))
      and (every name: Text { not defines(object, name) })
}

// A file of a source, and the bytes that were read from it.
pub data Dump { file: Text, bytes: List<u8> }

// An object, and the file that it's in.
pub spec data Filed { file: Text, object: Paragraph }

spec fn Filed.is_at(self, place: Place, source_name: Text) -> Bool {
  place.source == source_name and place.file == @file and place.line_number == @object.line_number
}

pub spec fn Dump.objects(self) -> [Filed] {
  (rpsl.objects_in(@bytes) else []).map(object => Filed { file: @file, object })
}

pub spec fn has_route_object(dump: [u8], route: Route) -> Bool {
  any object in rpsl.objects_in(dump) else [] { registers(object, route) }
}

pub spec fn Source.mentions_set(self, name: Text) -> Bool {
  any filed in @dumps.flat_map(dump => dump.objects()) { mentions(filed.object, name) }
}

// Whether the source holds all that its dumps say, and nothing else.
pub spec fn holds_its_dumps(source: Source) -> Bool {
  source.holds(source.dumps.flat_map(dump => dump.objects()))
}

spec fn Source.holds(self, objects: [Filed]) -> Bool {
  @holds_routes(objects)
    and @holds_sets(objects)
    and @holds_applicants(objects)
    and @holds_skipped(objects)
    and @holds_skipped_sets(objects)
}

spec fn Source.holds_routes(self, objects: [Filed]) -> Bool {
  (every route: Route {
    @routes.has(route) == any filed in objects { registers(filed.object, route) }
  })
    and every number: u32 {
      @as_numbers.has(number) == any filed in objects { declares(filed.object, number) }
    }
}

// Of two sets with one name, the first counts.
spec fn Source.holds_sets(self, objects: [Filed]) -> Bool {
  (every name: Text { @has_set(name) == is_defined(objects, name) }) and every name: Text {
    every at, filed in objects {
      if defines(filed.object, name) and not is_defined(objects[..at], name) {
        @set_objects.get(name) is some(set) and set.is_written_as(filed.object)
      }
    }
  }
}

spec fn is_defined(objects: [Filed], name: Text) -> Bool {
  any filed in objects { defines(filed.object, name) }
}

spec fn Source.holds_applicants(self, objects: [Filed]) -> Bool {
  every name: Text, member: Member, maintainer: Text {
    has_applicant(@applicants, name, member, maintainer)
      == any filed in objects { applies(filed.object, name, member, maintainer) }
  }
}

spec fn Source.holds_skipped(self, objects: [Filed]) -> Bool {
  every place: Place {
    @skipped.has(place) == any at, filed in objects {
      filed.is_at(place, @name) and is_skipped_after(filed.object, objects[..at])
    }
  }
}

spec fn Source.holds_skipped_sets(self, objects: [Filed]) -> Bool {
  (every name: Text { @skipped_sets.has(name) == has_skipped_set(objects, name) })
    and every name: Text {
      every at, filed in objects {
        if skips_set(filed.object, objects[..at], name)
            and not has_skipped_set(objects[..at], name) {
          @skipped_sets.get(name) is some(place) and filed.is_at(place, @name)
        }
      }
    }
}

spec fn has_skipped_set(objects: [Filed], name: Text) -> Bool {
  any at, filed in objects { skips_set(filed.object, objects[..at], name) }
}

spec fn skips_set(object: Paragraph, earlier: [Filed], name: Text) -> Bool {
  is_skipped_after(object, earlier) and mentions(object, name)
}

spec fn is_skipped_after(object: Paragraph, earlier: [Filed]) -> Bool {
  is_malformed(object) or any name: Text { defines(object, name) and is_defined(earlier, name) }
}

// A set has the members that its first object lists, and those that ask to join and are trusted.
pub proof fn members_are_as_written(source: Source, name: Text, member: Member, at: Int) {
  spec objects = source.dumps.flat_map(dump => dump.objects())

  require holds_its_dumps(source), 0 <= at < objects.size
  require defines(objects[at].object, name), not is_defined(objects[..at], name)

  claim source.has_member(name, member)
    == (lists(objects[at].object, member) or any maintainer: Text {
      objects[at].object.items("mbrs-by-ref").has(maintainer)
        and any filed in objects { applies(filed.object, name, member, maintainer) }
    })

  prove source.has_member(name, member)
    == (source.set_objects[name].members.has(member) or any maintainer: Text {
      source.set_objects[name].trusted_maintainers.has(maintainer)
        and has_applicant(source.applicants, name, member, maintainer)
    })
}
