// What fee lines have to come to, in terms of the statements. These are only for claims, and
// mustn't use the totals, which are what they judge.
part of fee_lines

pub spec fn paise_on(lines: [FeeLine], parties: Parties) -> Int {
  lines.sum(line => if line.is_about(parties) { line.rupees.units } else { 0 })
}

spec fn FeeLine.is_about(self, parties: Parties) -> Bool {
  @building == parties.building
    and @collected_by == parties.collected_by
    and @earned_by == parties.earned_by
}

// What the taker owes the earner for the building's payments whose day `counts` accepts.
pub spec fn paise_owed(households: [Statement], parties: Parties, counts: fn(Date) -> Bool) -> Int {
  households.sum(statement => statement.receipts.sum(receipt => {
    if counts(receipt.on) { paise_owed_of(receipt, statement.building, parties) } else { 0 }
  }))
}

spec fn paise_owed_of(receipt: Receipt, building: Str, parties: Parties) -> Int {
  receipt.months.sum(earning => earning.shares.sum(share => {
    is_theirs = building == parties.building
      and receipt.collected_by == parties.collected_by
      and share.collector == parties.earned_by
    if is_theirs and share.collector != receipt.collected_by { share.rupees.units } else { 0 }
  }))
}
