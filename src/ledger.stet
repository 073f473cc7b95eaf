// What each collector is owed by the others. Whatever is added to one account is taken from
// others, so they always add up to zero.
import time { Date, YearMonth }
import ./compensation { Award }
import ./money { Money, exact }
import ./statements { Receipt }
import ./top_ups { Line }
import ./transfers { round_together }

// How the month that a fee is for compares with the day that it was paid.
pub type Timing = prepaid | same_month | arrears

pub fn timing(month: YearMonth, paid_on: Date) -> Timing {
  claim (result == :prepaid) == (paid_on < month.first_day())
  claim (result == :arrears) == (month.last_day() < paid_on)

  paid_in = paid_on.year_month()
  if month > paid_in { :prepaid } else if month == paid_in { :same_month } else { :arrears }
}

// Each amount is what the collector is owed, and is negative if they owe.
pub data Entries {
  // These three are fees that they earned and others collected, less the reverse.
  prepaid: Money = 0,
  same_month: Money = 0,
  arrears: Money = 0,
  compensation: Int = 0,    // Only what's between collectors, and not what the fund pays.
  past_transfers: Int = 0,  // What they've handed to others, less what they've been handed.
}

// `balance` is the entries' total, in whole rupees.
pub data Account { collector: Text, entries: Entries, balance: Int }

pub fn Entries.total(self) -> Money {
  @prepaid + @same_month + @arrears + exact(@compensation + @past_transfers)
}

pub spec fn Entries.paise(self) -> Int {
  @prepaid.units + @same_month.units + @arrears.units + (@compensation + @past_transfers) * 100
}

fn Entries.add_fee(edit self, timing: Timing, rupees: Money) {
  match timing {
    :prepaid => @prepaid += rupees
    :same_month => @same_month += rupees
    :arrears => @arrears += rupees
  }
}

// Claims name one amount in one collector's account by its cell.
pub data Cell { collector: Text, column: Column }
pub type Column = fees(Timing) | compensation | past_transfers

internal spec fn Entries.paise_in(self, column: Column) -> Int {
  match column {
    :fees(:prepaid) => @prepaid.units
    :fees(:same_month) => @same_month.units
    :fees(:arrears) => @arrears.units
    :compensation => @compensation * 100
    :past_transfers => @past_transfers * 100
  }
}

// What this cell gets when `paise` are entered in a collector's column.
pub spec fn Cell.gets(self, collector: Str, column: Column, paise: Int) -> Int {
  if @collector == collector and @column == column { paise } else { 0 }
}

// The same, when `debtor` comes to owe them to `creditor`.
pub spec fn Cell.of_debt(self, debtor: Str, creditor: Str, column: Column, paise: Int) -> Int {
  @gets(creditor, column, paise) - @gets(debtor, column, paise)
}

// Whoever collected a payment owes each share of it to the collector who earned that share.
pub spec fn Cell.of_receipt(self, receipt: Receipt) -> Int {
  receipt.months.sum(earning => {
    column = Column.fees(timing(earning.month, receipt.on))
    earning.shares.sum(
      share => @of_debt(receipt.collected_by, share.collector, column, share.rupees.units)
    )
  })
}

pub spec fn Cell.of_lines(self, lines: [Line]) -> Int {
  lines.sum(line => @gets(line.standing.collector, :compensation, line.from_collectors * 100))
}

pub type Ledger { entries: Map<Text, Entries> }
  claim @entries.values().sum(entries => entries.paise()) == 0

pub spec fn Ledger.paise_in(self, cell: Cell) -> Int {
  if @entries.get(cell.collector) is some(entries) { entries.paise_in(cell.column) } else { 0 }
}

// The accounts are kept in order of name, so that rounding doesn't depend on the book's order.
pub fn Ledger.new(collectors: [Text]) -> Ledger {
  claim every cell: Cell { result.paise_in(cell) == 0 }

  var entries = Map<Text, Entries>()
  for collector in collectors.sorted() { _ = entries.get_or_insert(collector, Entries {}) }

  Ledger { entries }
}

// Records that `holder` collected a share of a fee that `earner` earned.
fn Ledger.add_fee(edit self, holder: Str, earner: Str, timing: Timing, rupees: Money) {
  claim every cell: Cell {
    @paise_in(cell)
      == (old self).paise_in(cell) + cell.of_debt(holder, earner, :fees(timing), rupees.units)
  }

  @entries[holder].add_fee(timing, -rupees)
  @entries[earner].add_fee(timing, rupees)
}

pub fn Ledger.add_receipt(edit self, receipt: Receipt) {
  claim every cell: Cell {
    @paise_in(cell) == (old self).paise_in(cell) + cell.of_receipt(receipt)
  }

  for earning in receipt.months {
    when_paid = timing(earning.month, receipt.on)
    for share in earning.shares {
      @add_fee(receipt.collected_by, share.collector, when_paid, share.rupees)
    }
  }
}

pub fn Ledger.add_award(edit self, award: Award) {
  claim every cell: Cell {
    @paise_in(cell) == (old self).paise_in(cell) + cell.of_lines(award.lines)
  }

  for at, line in award.lines {
    invariant @entries.values().sum(entries => entries.paise())
      == award.lines[..at].sum(each => each.from_collectors) * 100
    invariant every cell: Cell {
      @paise_in(cell) == (old self).paise_in(cell) + cell.of_lines(award.lines[..at])
    }

    @entries[line.standing.collector].compensation += line.from_collectors
  }
}

pub fn Ledger.add_past_transfer(edit self, from: Str, to: Str, rupees: Int) {
  claim every cell: Cell {
    @paise_in(cell)
      == (old self).paise_in(cell) + cell.of_debt(to, from, :past_transfers, rupees * 100)
  }

  @entries[from].past_transfers += rupees
  @entries[to].past_transfers -= rupees
}

pub spec fn paise_in(accounts: [Account], cell: Cell) -> Int {
  accounts.sum(account => if account.collector == cell.collector {
    account.entries.paise_in(cell.column)
  } else {
    0
  })
}

// Rounding happens only here, once for each collector, so it can't pile up over many households.
pub fn Ledger.accounts(self) -> List<Account> {
  claim result.sum(account => account.balance) == 0
  claim every account in result { -100 < account.balance * 100 - account.entries.paise() < 100 }
  claim result.all_distinct(account => account.collector)
  claim every cell: Cell { paise_in(result, cell) == @paise_in(cell) }

  collectors = @entries.keys()
  entries = @entries.values()
  balances = round_together(entries.map(each => each.total().units))
  var accounts = List<Account>()
  for at, balance in balances {
    accounts.push(Account { collector: collectors[at], entries: entries[at], balance })
  }

  accounts
}
