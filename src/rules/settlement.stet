// What belongs in the accounts and the payouts. These are only for claims.
part of settlement

spec fn balance_of(accounts: [Account], name: Str) -> Int {
  accounts.sum(account => if account.collector == name { account.balance } else { 0 })
}

spec fn owed_in(cell: Cell, households: [Statement], awards: [Award], past: [PastTransfer]) -> Int {
  households.sum(statement => statement.receipts.sum(receipt => cell.of_receipt(receipt)))
    + awards.sum(award => cell.of_lines(award.lines))
    + past.sum(each => cell.of_debt(each.to, each.from, :past_transfers, each.rupees * 100))
}

spec fn from_fund(awards: [Award], name: Str) -> Int {
  awards.sum(award => award.lines.sum(line => if line.standing.collector == name {
    line.from_fund
  } else {
    0
  }))
}

spec fn paid_out(payouts: [PastPayout], name: Str) -> Int {
  payouts.sum(payout => if payout.collector == name { payout.rupees } else { 0 })
}
