// Each collector's slip, which explains their part of a settlement by what has happened since the
// last one.
import json { Json }
import time { Date, YearMonth }
import ./book { Book, PastPayout, PastTransfer }
import ./fee_lines { FeeLine, divided_again, new_payments }
import ./ledger { Account }
import ./money { Money, exact }
import ./periods { Period }
import ./rounds { Stop, open_month, rounds_of }
import ./settlement { Reckoning, reckon, settle }
import ./slip_rows { ArrearsRow, AwardRow, OverpaidRow, arrears_rows, award_rows, fee_rows }
import ./slip_rows { overpaid_rows, past_payout_rows, past_transfer_rows, rows_for, transfer_rows }
import ./transfers { Balance, Transfer }

pub data Slip is Json {
  collector: Text,
  since: Date?,
  on: Date,
  transfers: List<Transfer>,
  with_collectors: CollectorsColumn,
  with_fund: FundColumn,
  activity: Activity,

  // The rest aren't in the account.
  arrears: List<ArrearsRow>,
  overpaid: List<OverpaidRow>,
  open_month: YearMonth?,  // The first month that hasn't ended, unless the calendar has.
  round: List<Stop>,
}

// The tables that the two columns total. Forecasts of compensation are listed, but aren't counted.
pub data Activity {
  new_payments: List<FeeLine>,
  earlier_payments: List<FeeLine>,
  compensation: List<AwardRow>,
  past_transfers: List<PastTransfer>,
  past_payouts: List<PastPayout>,
}

// What the other collectors owe this one. `rounding` is only the settlement's own, and isn't
// whatever makes the column add up, so a row that was missed can't hide there.
pub data CollectorsColumn {
  brought_forward: Money,
  new_payments: Money,
  earlier_payments: Money,
  compensation: Int,
  handed_over: Int,
  rounding: Money,
  balance: Int,
}
  where brought_forward + new_payments + earlier_payments + rounding
      == exact(balance - compensation - handed_over), "doesn't add up"

// What the fund owes the collector.
pub data FundColumn { brought_forward: Int, compensation: Int, handed_over: Int, balance: Int }
  where brought_forward + compensation + handed_over == balance, "doesn't add up"

// Returns a slip for each collector, in order of name. Fails with a `checks.Mistake` if the book
// contradicts itself.
pub fn slips_for(whole_book: Book, period: Period) -> List<Slip> {
  now = settle(whole_book, period.on)
  before = reckon_before(whole_book, period)
  opening = Map.of(before.accounts, account => (account.collector, account.entries.total()))
  (opening_payouts, payouts) = (by_name(before.payouts), by_name(now.payouts))

  transfers = transfer_rows(now.transfers)
  new_fees = fee_rows(new_payments(now.households, period))
  earlier_fees = fee_rows(divided_again(before.households, now.households, period))
  awards = award_rows(now.compensation, period)
  past_transfers = past_transfer_rows(whole_book.past_transfers, period)
  past_payouts = past_payout_rows(whole_book.past_payouts, period)
  arrears = arrears_rows(now.households)
  overpaid = overpaid_rows(now.households)
  month = open_month(period.on)
  rounds = rounds_of(whole_book.buildings, now.households, month)

  now.accounts.map(account => {
    name = account.collector
    activity = Activity {
      new_payments: rows_for(name, new_fees),
      earlier_payments: rows_for(name, earlier_fees),
      compensation: rows_for(name, awards),
      past_transfers: rows_for(name, past_transfers),
      past_payouts: rows_for(name, past_payouts),
    }

    Slip {
      collector: name,
      since: period.since,
      on: period.on,
      transfers: rows_for(name, transfers),
      with_collectors: activity.with_collectors(account, opening.get(name) else 0),
      with_fund: activity.with_fund(opening_payouts.get(name) else 0, payouts.get(name) else 0),
      activity,
      arrears: rows_for(name, arrears),
      overpaid: rows_for(name, overpaid),
      open_month: month,
      round: rows_for(name, rounds),
    }
  })
}

// Nobody is owed anything before the book begins.
fn reckon_before(whole_book: Book, period: Period) -> Reckoning {
  proved require whole_book.is_unambiguous()

  if period.since is some(day) { return reckon(whole_book, day) }
  Reckoning { payouts: [], accounts: [], compensation: [], households: [] }
}

fn by_name(payouts: [Balance]) -> Map<Text, Int> {
  Map.of(payouts, payout => (payout.collector, payout.rupees))
}

fn Activity.with_collectors(self, account: Account, brought_forward: Money) -> CollectorsColumn {
  CollectorsColumn {
    brought_forward,
    new_payments: total(@new_payments),
    earlier_payments: total(@earlier_payments),
    compensation: @compensation.sum(row => if row.is_due { row.line.from_collectors } else { 0 }),
    handed_over: @past_transfers.sum(past => {
      if past.from == account.collector { past.rupees } else { -past.rupees }
    }),
    rounding: exact(account.balance) - account.entries.total(),
    balance: account.balance,
  }
}

fn Activity.with_fund(self, brought_forward: Int, balance: Int) -> FundColumn {
  FundColumn {
    brought_forward,
    compensation: @compensation.sum(row => if row.is_due { row.line.from_fund } else { 0 }),
    handed_over: -@past_payouts.sum(past => past.rupees),
    balance,
  }
}

fn total(lines: [FeeLine]) -> Money { Money.units(lines.sum(line => line.rupees.units)) }
