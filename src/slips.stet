// Each collector's slip, which explains their part of a settlement by what has happened since the
// last one.
part rules/slips

import json { Json }
import time { Date, YearMonth }
import ./book { Book, PastPayout, PastTransfer, homes_in }
import ./fee_lines { FeeLine, Parties, divided_again, new_payments, paise_on, paise_owed }
import ./ledger { Account }
import ./money { Money, exact }
import ./periods { Period }
import ./rounds { Stop, has_next_routes, is_round_of, now_with, open_month, rounds_of }
import ./rounds { share_a_household }
import ./settlement { Reckoning, reckon, settle }
import ./slip_rows {
  ArrearsRow, AwardRow, OverpaidRow, are_rows_of, arrears_by_collector, as_seen_by,
  awards_by_collector, due_from_collectors, due_from_fund, fees_by_collector, overpaid_by_collector,
  past_payouts_by_collector, past_transfers_by_collector, rows_for, transfers_by_collector,
}
import ./statements { Statement }
import ./transfers { Balance, Transfer, owed }

pub data Slip is Json {
  collector: Text,
  since: Date?,
  on: Date,
  transfers: List<Transfer>,
  with_collectors: CollectorsColumn,
  with_fund: FundColumn,
  activity: Activity,

  // The rest aren't in the account.
  arrears: List<ArrearsRow>,
  overpaid: List<OverpaidRow>,
  open_month: YearMonth?,  // The first month that hasn't ended, unless the calendar has.
  round: List<Stop>,
}

// The tables that the two columns total. Forecasts of compensation are listed, but aren't counted.
pub data Activity {
  new_payments: List<FeeLine>,
  earlier_payments: List<FeeLine>,
  compensation: List<AwardRow>,
  past_transfers: List<PastTransfer>,
  past_payouts: List<PastPayout>,
}

// What the other collectors owe this one. `rounding` is only the settlement's own, and isn't
// whatever makes the column add up, so a row that was missed can't hide there.
pub data CollectorsColumn {
  brought_forward: Money,
  new_payments: Money,
  earlier_payments: Money,
  compensation: Int,
  handed_over: Int,
  rounding: Money,
  balance: Int,
}
  where brought_forward + new_payments + earlier_payments + rounding
      == exact(balance - compensation - handed_over), "doesn't add up"

// What the fund owes the collector.
pub data FundColumn { brought_forward: Int, compensation: Int, handed_over: Int, balance: Int }
  where brought_forward + compensation + handed_over == balance, "doesn't add up"

// Returns a slip for each collector, in order of name. Fails with a `checks.Mistake` if the book
// contradicts itself.
pub fn slips_for(whole_book: Book, period: Period) -> List<Slip> {
  // Each account in that day's settlement has a slip, which ends at its balance and payout.
  claim if succeeds {
    if settle(whole_book, period.on) returns now {
      result.size == now.accounts.size
        and every at, slip in result { slip.ends_at(now.accounts[at], now.payouts) }
    }
  }

  // It begins where the last settlement ended, and has the fees that have come or changed since.
  claim if succeeds {
    if settle(whole_book, period.on) returns now {
      if period.since is some(day) {
        if reckon(whole_book, day) returns before {
          every slip in result {
            slip.begins_at(before.accounts, before.payouts)
              and slip.has_fees_of(before.households, now.households, period)
          }
        }
      } else {
        every slip in result {
          slip.begins_at([], []) and slip.has_fees_of([], now.households, period)
        }
      }
    }
  }

  // It has the period's compensation and what was handed over in it, and its account totals those.
  claim if succeeds {
    if settle(whole_book, period.on) returns now {
      every slip in result {
        are_rows_of(slip.activity.compensation, slip.collector, now.compensation, period)
      }
    }
  }

  claim if succeeds {
    every slip in result {
      slip.has_records_of(whole_book, period) and slip.totals_its_tables()
    }
  }

  // A round has the buildings that are on the collector's route the next day, and asks only for
  // what the settlement's statements show to be unpaid.
  claim if succeeds {
    if settle(whole_book, period.on) returns now {
      if now_with(whole_book, period.on) returns collectors {
        has_next_routes(collectors, whole_book, period.on) and every slip in result {
          slip.open_month == open_month(period.on)
            and is_round_of(
              slip.round,
              slip.collector,
              homes_in(whole_book.buildings),
              now.households,
              collectors,
              slip.open_month,
            )
        }
      }
    }
  }

  // No household is on two rounds.
  claim if succeeds {
    every one in result {
      every another in result {
        one.collector == another.collector or not share_a_household(one.round, another.round)
      }
    }
  }

  now = settle(whole_book, period.on)
  before = reckon_before(whole_book, period)
  opening = account_totals(before.accounts)
  (opening_payouts, payouts) = (payout_totals(before.payouts), payout_totals(now.payouts))

  transfers = transfers_by_collector(now.transfers)
  new_fees = fees_by_collector(new_payments(now.households, period))
  earlier_fees = fees_by_collector(divided_again(before.households, now.households, period))
  awards = awards_by_collector(now.compensation, period)
  past_transfers = past_transfers_by_collector(whole_book.past_transfers, period)
  past_payouts = past_payouts_by_collector(whole_book.past_payouts, period)
  collectors = now_with(whole_book, period.on)
  arrears = arrears_by_collector(now.households, collectors)
  overpaid = overpaid_by_collector(now.households)
  month = open_month(period.on)
  rounds = rounds_of(whole_book.buildings, now.households, collectors, month)

  now.accounts.map(account => {
    name = account.collector
    activity = Activity {
      new_payments: rows_for(name, new_fees),
      earlier_payments: rows_for(name, earlier_fees),
      compensation: rows_for(name, awards),
      past_transfers: rows_for(name, past_transfers),
      past_payouts: rows_for(name, past_payouts),
    }

    Slip {
      collector: name,
      since: period.since,
      on: period.on,
      transfers: rows_for(name, transfers),
      with_collectors: activity.with_collectors(account, opening.get(name) else 0),
      with_fund: activity.with_fund(opening_payouts.get(name) else 0, payouts.get(name) else 0),
      activity,
      arrears: rows_for(name, arrears),
      overpaid: rows_for(name, overpaid),
      open_month: month,
      round: rows_for(name, rounds),
    }
  })
}

// Nobody is owed anything before the book begins.
fn reckon_before(whole_book: Book, period: Period) -> Reckoning {
  proved require whole_book.is_unambiguous()

  if period.since is some(day) { return reckon(whole_book, day) }
  Reckoning { payouts: [], accounts: [], compensation: [], households: [] }
}

fn account_totals(accounts: [Account]) -> Map<Text, Money> {
  claim every name: Text { (result.get(name) else 0).units == paise_of(accounts, name) }

  var totals = Map<Text, Money>()
  for account in accounts {
    totals.get_or_insert(account.collector, 0) += account.entries.total()
  }

  totals
}

fn payout_totals(payouts: [Balance]) -> Map<Text, Int> {
  claim every name: Text { (result.get(name) else 0) == owed(payouts, name) }

  var totals = Map<Text, Int>()
  for payout in payouts { totals.get_or_insert(payout.collector, 0) += payout.rupees }

  totals
}

fn Activity.with_collectors(self, account: Account, brought_forward: Money) -> CollectorsColumn {
  CollectorsColumn {
    brought_forward,
    new_payments: total(@new_payments),
    earlier_payments: total(@earlier_payments),
    compensation: @compensation.sum(row => if row.is_due { row.line.from_collectors } else { 0 }),
    handed_over: @past_transfers.sum(past => {
      if past.from == account.collector { past.rupees } else { -past.rupees }
    }),
    rounding: exact(account.balance) - account.entries.total(),
    balance: account.balance,
  }
}

fn Activity.with_fund(self, brought_forward: Int, balance: Int) -> FundColumn {
  FundColumn {
    brought_forward,
    compensation: @compensation.sum(row => if row.is_due { row.line.from_fund } else { 0 }),
    handed_over: -@past_payouts.sum(past => past.rupees),
    balance,
  }
}

fn total(lines: [FeeLine]) -> Money { Money.units(lines.sum(line => line.rupees.units)) }
