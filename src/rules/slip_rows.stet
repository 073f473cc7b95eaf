// How a settlement's fees and awards show on one collector's slip. These are only for claims.
part of slip_rows

// How a line's amount shows on a collector's slip. It's 0 for someone who has no part in it.
pub spec fn as_seen_by(name: Str, parties: Parties, paise: Int) -> Int {
  (if name == parties.earned_by { paise } else { 0 })
    - (if name == parties.collected_by { paise } else { 0 })
}

// The rows that are due come to just what the collector was awarded for the period's months.
pub spec fn are_rows_of(rows: [AwardRow], name: Str, awards: [Award], period: Period) -> Bool {
  ended = awards.filter(award => award.is_due and period.has(award.month.last_day()))
  due_from_collectors(rows) == ended.sum(award => own_from_collectors(award.lines, name))
    and due_from_fund(rows) == ended.sum(award => own_from_fund(award.lines, name))
}

pub spec fn due_from_collectors(rows: [AwardRow]) -> Int {
  rows.sum(row => if row.is_due { row.line.from_collectors } else { 0 })
}

pub spec fn due_from_fund(rows: [AwardRow]) -> Int {
  rows.sum(row => if row.is_due { row.line.from_fund } else { 0 })
}

spec fn own_from_collectors(lines: [Line], name: Str) -> Int {
  lines.sum(line => if line.standing.collector == name { line.from_collectors } else { 0 })
}

spec fn own_from_fund(lines: [Line], name: Str) -> Int {
  lines.sum(line => if line.standing.collector == name { line.from_fund } else { 0 })
}
