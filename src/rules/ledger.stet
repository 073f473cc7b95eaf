// What belongs in each amount of an account. These are only for claims, and mustn't use the
// ledger, which is what they judge.
part of ledger

pub spec fn Entries.paise(self) -> Int {
  @prepaid.units + @same_month.units + @arrears.units + (@compensation + @past_transfers) * 100
}

// Claims name one amount in one collector's account by its cell.
pub data Cell { collector: Text, column: Column }
pub type Column = fees(Timing) | compensation | past_transfers

internal spec fn Entries.paise_in(self, column: Column) -> Int {
  match column {
    :fees(:prepaid) => @prepaid.units
    :fees(:same_month) => @same_month.units
    :fees(:arrears) => @arrears.units
    :compensation => @compensation * 100
    :past_transfers => @past_transfers * 100
  }
}

pub spec fn paise_in(accounts: [Account], cell: Cell) -> Int {
  accounts.sum(account => if account.collector == cell.collector {
    account.entries.paise_in(cell.column)
  } else {
    0
  })
}

// What this cell gets when `paise` are entered in a collector's column.
pub spec fn Cell.gets(self, collector: Str, column: Column, paise: Int) -> Int {
  if @collector == collector and @column == column { paise } else { 0 }
}

// The same, when `debtor` comes to owe them to `creditor`.
pub spec fn Cell.of_debt(self, debtor: Str, creditor: Str, column: Column, paise: Int) -> Int {
  @gets(creditor, column, paise) - @gets(debtor, column, paise)
}

// Whoever collected a payment owes each share of it to the collector who earned that share.
pub spec fn Cell.of_receipt(self, receipt: Receipt) -> Int {
  receipt.months.sum(earning => {
    column = Column.fees(timing(earning.month, receipt.on))
    earning.shares.sum(
      share => @of_debt(receipt.collected_by, share.collector, column, share.rupees.units)
    )
  })
}

pub spec fn Cell.of_lines(self, lines: [Line]) -> Int {
  lines.sum(line => @gets(line.standing.collector, :compensation, line.from_collectors * 100))
}
