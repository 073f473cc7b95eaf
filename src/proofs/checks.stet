// Why a book that passes the checks is unambiguous.
part of checks

spec fn are_seen_once(handovers: [Handover], seen: Set<(Text, Date)>) -> Bool {
  have_one_collector(handovers)
    and handovers.all_distinct(each => each)
    and every each in handovers { seen.has((each.building, each.on)) }
}

// Each of these buildings was free for the cover's substitute, who now has its longest cover.
spec fn is_added(
  cover: Cover,
  names: [Name],
  before: Map<Text, Stint>,
  after: Map<Text, Stint>,
) -> Bool {
  every name: Text {
    if any each in names { each == name } {
      after.get(name) is some(now)
        and now.substitute == cover.substitute
        and cover.through <= now.through
        and (before.get(name) is not some(was)
          or (was.through <= now.through
            and (was.substitute == cover.substitute or was.through < cover.from)))
    } else {
      after.get(name) == before.get(name)
    }
  }
}
