// What one collector's line in an award may be. This is only for claims, and mustn't use the
// standing's floor, shortfall or gain, which are what it judges.
part of top_ups

pub spec fn is_fair(line: Line) -> Bool {
  Standing { old_route, income, floor_percent, floor_rupees, contributes, .. } = line.standing
  after = income + line.from_collectors + line.from_fund

  // Everyone reaches their percentage, to within a rupee. They also reach their floor in rupees, or
  // else their whole old route. Nobody is lifted past the larger of the two floors.
  is_protected =
    (after + 1) * 100 > old_route * floor_percent and (after >= floor_rupees or after >= old_route)
  is_not_overpaid =
    after <= income or after * 100 <= old_route * floor_percent or after <= floor_rupees

  // Whatever the floor is, compensation never takes anyone to the other side of their old income.
  is_harmless = min(income, old_route) <= after <= max(income, old_route)
  is_protected
    and is_not_overpaid
    and is_harmless
    and line.from_fund >= 0
    and (contributes or line.from_collectors >= 0)
}
