// Helps to prove that a source holds what its objects say.

part of source

spec fn SetObject.is_written_as(self, object: Paragraph) -> Bool {
  (every member: Member { @members.has(member) == lists(object, member) }) and every name: Text {
    @trusted_maintainers.has(name) == object.items("mbrs-by-ref").has(name)
  }
}

// Whether `after` is `before` with any new set that the object defines.
spec fn adds_set(
  before: Map<Text, SetObject>,
  after: Map<Text, SetObject>,
  object: Paragraph,
) -> Bool {
  every name: Text {
    if defines(object, name) and not before.has(name) {
      after.get(name) is some(set) and set.is_written_as(object)
    } else {
      identical(after.get(name), before.get(name))
    }
  }
}

spec fn has_applicant(
  applicants: Map<Text, List<Applicant>>,
  name: Text,
  member: Member,
  maintainer: Text,
) -> Bool {
  applicants.get(name) is some(found) and any applicant in found {
    applicant.member == member and (maintainer == "ANY" or applicant.maintainers.has(maintainer))
  }
}

// Whether `after` is `before` with all that the object says.
spec fn adds(before: Source, after: Source, object: Paragraph) -> Bool {
  (every route: Route {
    after.routes.has(route) == (before.routes.has(route) or registers(object, route))
  })
    and (every number: u32 {
      after.as_numbers.has(number) == (before.as_numbers.has(number) or declares(object, number))
    })
    and adds_set(before.set_objects, after.set_objects, object)
    and every name: Text, member: Member, maintainer: Text {
      has_applicant(after.applicants, name, member, maintainer)
        == (has_applicant(before.applicants, name, member, maintainer)
          or applies(object, name, member, maintainer))
    }
}

spec fn Source.would_skip(self, object: Paragraph) -> Bool {
  is_malformed(object) or any name: Text { defines(object, name) and @has_set(name) }
}

spec fn adds_skipped(before: Source, after: Source, filed: Filed) -> Bool {
  every place: Place {
    after.skipped.has(place)
      == (before.skipped.has(place)
        or before.would_skip(filed.object) and filed.is_at(place, before.name))
  }
}

spec fn adds_skipped_sets(before: Source, after: Source, filed: Filed) -> Bool {
  every name: Text {
    if before.would_skip(filed.object)
        and mentions(filed.object, name)
        and not before.skipped_sets.has(name) {
      after.skipped_sets.get(name) is some(place) and filed.is_at(place, before.name)
    } else {
      after.skipped_sets.get(name) == before.skipped_sets.get(name)
    }
  }
}

proof fn one_more_object(before: Source, after: Source, objects: [Filed], filed: Filed) {
  require before.holds(objects), after.name == before.name
  require adds(before, after, filed.object), adds_skipped(before, after, filed)
  require adds_skipped_sets(before, after, filed)
  claim after.holds(objects + [filed])

  longer = objects + [filed]
  prove every at in 0..objects.size + 1 { longer[..at] == objects[..at] }
  prove after.holds_routes(longer)
  prove after.holds_applicants(longer)
  prove after.holds_skipped(longer)
  prove after.holds_skipped_sets(longer)
}

// An object that gives a name to a set either defines that set, or is skipped.
proof fn defines_or_is_malformed(object: Paragraph, name: Text) {
  require mentions(object, name)
  claim defines(object, name) or is_malformed(object)
}

pub proof fn no_set_is_overlooked(source: Source) {
  spec objects = source.dumps.flat_map(dump => dump.objects())

  require holds_its_dumps(source)

  claim every name: Text { source.knows_set(name) == source.mentions_set(name) }

  prove every name: Text {
    every at in 0..objects.size {
      if mentions(objects[at].object, name) {
        defines(objects[at].object, name) or is_malformed(objects[at].object)
      }
    }
  } by {
    if mentions(objects[at].object, name) { defines_or_is_malformed(objects[at].object, name) }
  }
}
