// Why each collector's rows add up to their awards.
part of slip_rows

spec fn has_added(
  before: Rows<AwardRow>,
  after: Rows<AwardRow>,
  name: Str,
  is_due: Bool,
  lines: [Line],
) -> Bool {
  was: [AwardRow] = before.get(name) else []
  now: [AwardRow] = after.get(name) else []
  due_from_collectors(now)
      == due_from_collectors(was) + (if is_due { own_from_collectors(lines, name) } else { 0 })
    and due_from_fund(now)
      == due_from_fund(was) + (if is_due { own_from_fund(lines, name) } else { 0 })
}
