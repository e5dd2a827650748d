// Helps to prove that a source holds what its objects say.

part of source

spec fn SetObject.is_written_as(self, object: Paragraph) -> Bool {
  (every member: Member { @members.has(member) == lists(object, member) }) and every name: Text {
    @trusted_maintainers.has(name) == object.items("mbrs-by-ref").has(name)
  }
}

// Whether `after` is `before` with any new set that the object defines.
spec fn adds_set(
  before: Map<Text, SetObject>,
  after: Map<Text, SetObject>,
  object: Paragraph,
) -> Bool {
  every name: Text {
    if defines(object, name) and not before.has(name) {
      after.get(name) is some(set) and set.is_written_as(object)
    } else {
      identical(after.get(name), before.get(name))
    }
  }
}

spec fn has_applicant(
  applicants: Map<Text, List<Applicant>>,
  name: Text,
  member: Member,
  maintainer: Text,
) -> Bool {
  applicants.get(name) is some(found) and any applicant in found {
    applicant.member == member and (maintainer == "ANY" or applicant.maintainers.has(maintainer))
  }
}
