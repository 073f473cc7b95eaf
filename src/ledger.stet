// What each collector is owed by the others. Whatever is added to one account is taken from
// others, so they always add up to zero.
part rules/ledger, proofs/ledger

import time { Date, YearMonth }
import ./compensation { Award }
import ./money { Money, exact }
import ./statements { Receipt }
import ./top_ups { Line }
import ./transfers { round_together }

// How the month that a fee is for compares with the day that it was paid.
pub type Timing = prepaid | same_month | arrears

pub fn timing(month: YearMonth, paid_on: Date) -> Timing {
  claim (result == :prepaid) == (paid_on < month.first_day())
  claim (result == :arrears) == (month.last_day() < paid_on)

  paid_in = paid_on.year_month()
  if month > paid_in { :prepaid } else if month == paid_in { :same_month } else { :arrears }
}

// Each amount is what the collector is owed, and is negative if they owe.
pub data Entries {
  // These three are fees that they earned and others collected, less the reverse.
  prepaid: Money = 0,
  same_month: Money = 0,
  arrears: Money = 0,
  compensation: Int = 0,    // Only what's between collectors, and not what the fund pays.
  past_transfers: Int = 0,  // What they've handed to others, less what they've been handed.
}

// `balance` is the entries' total, in whole rupees.
pub data Account { collector: Text, entries: Entries, balance: Int }

pub fn Entries.total(self) -> Money {
  @prepaid + @same_month + @arrears + exact(@compensation + @past_transfers)
}

fn Entries.add_fee(edit self, timing: Timing, rupees: Money) {
  match timing {
    :prepaid => @prepaid += rupees
    :same_month => @same_month += rupees
    :arrears => @arrears += rupees
  }
}

pub type Ledger { entries: Map<Text, Entries> }
  claim @entries.values().sum(entries => entries.paise()) == 0

// The accounts are kept in order of name, so that rounding doesn't depend on the book's order.
pub fn Ledger.new(collectors: [Text]) -> Ledger {
  claim every cell: Cell { result.paise_in(cell) == 0 }

  var entries = Map<Text, Entries>()
  for collector in collectors.sorted() { _ = entries.get_or_insert(collector, Entries {}) }

  Ledger { entries }
}

// Records that `holder` collected a share of a fee that `earner` earned.
fn Ledger.add_fee(edit self, holder: Str, earner: Str, timing: Timing, rupees: Money) {
  claim every cell: Cell {
    @paise_in(cell)
      == (old self).paise_in(cell) + cell.of_debt(holder, earner, :fees(timing), rupees.units)
  }

  @entries[holder].add_fee(timing, -rupees)
  @entries[earner].add_fee(timing, rupees)
}

pub fn Ledger.add_receipt(edit self, receipt: Receipt) {
  claim every cell: Cell {
    @paise_in(cell) == (old self).paise_in(cell) + cell.of_receipt(receipt)
  }

  for earning in receipt.months {
    when_paid = timing(earning.month, receipt.on)
    for share in earning.shares {
      @add_fee(receipt.collected_by, share.collector, when_paid, share.rupees)
    }
  }
}

pub fn Ledger.add_award(edit self, award: Award) {
  claim every cell: Cell {
    @paise_in(cell) == (old self).paise_in(cell) + cell.of_lines(award.lines)
  }

  for at, line in award.lines {
    invariant @entries.values().sum(entries => entries.paise())
      == award.lines[..at].sum(each => each.from_collectors) * 100
    invariant every cell: Cell {
      @paise_in(cell) == (old self).paise_in(cell) + cell.of_lines(award.lines[..at])
    }

    @entries[line.standing.collector].compensation += line.from_collectors
  }
}

pub fn Ledger.add_past_transfer(edit self, from: Str, to: Str, rupees: Int) {
  claim every cell: Cell {
    @paise_in(cell)
      == (old self).paise_in(cell) + cell.of_debt(to, from, :past_transfers, rupees * 100)
  }

  @entries[from].past_transfers += rupees
  @entries[to].past_transfers -= rupees
}

// Rounding happens only here, once for each collector, so it can't pile up over many households.
pub fn Ledger.accounts(self) -> List<Account> {
  claim result.sum(account => account.balance) == 0
  claim every account in result { -100 < account.balance * 100 - account.entries.paise() < 100 }
  claim result.all_distinct(account => account.collector)
  claim every cell: Cell { paise_in(result, cell) == @paise_in(cell) }

  collectors = @entries.keys()
  entries = @entries.values()
  balances = round_together(entries.map(each => each.total().units))
  var accounts = List<Account>()
  for at, balance in balances {
    accounts.push(Account { collector: collectors[at], entries: entries[at], balance })
  }

  accounts
}
