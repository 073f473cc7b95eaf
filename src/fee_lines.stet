// Totals the shares of payments that one collector took and another earned.
part rules/fee_lines, proofs/fee_lines

import time { Date, YearMonth }
import ./money { Money }
import ./periods { Period }
import ./statements { Receipt, Statement }

// The months are the first and the last whose amount isn't 0. `rupees` is what the earner is owed,
// except on the slip of whoever collected it, which reverses its sign.
pub data FeeLine {
  building: Text,
  collected_by: Text,
  earned_by: Text,
  first_month: YearMonth,
  last_month: YearMonth,
  rupees: Money,
}

// What one line is about.
pub data Parties { building: Text, collected_by: Text, earned_by: Text }

// What each line has so far, for each month.
data LineTotals { amounts: Map<Parties, Map<YearMonth, Money>> = Map() }

// Returns the lines for the payments that are dated in the period.
pub fn new_payments(households: [Statement], period: Period) -> List<FeeLine> {
  claim every parties: Parties {
    paise_on(result, parties) == paise_owed(households, parties, day => period.has(day))
  }

  var totals = LineTotals {}
  totals.add(households, 1, day => period.has(day))
  totals.lines()
}

// Returns the lines for how the shares of older payments have changed. `before` has the statements
// from just before the period, and `now` those from its end.
pub fn divided_again(before: [Statement], now: [Statement], period: Period) -> List<FeeLine> {
  claim every parties: Parties {
    paise_on(result, parties)
      == paise_owed(now, parties, day => not period.has(day))
        - paise_owed(before, parties, _ => true)
  }

  var totals = LineTotals {}
  totals.add(now, 1, day => not period.has(day))
  totals.add(before, -1, _ => true)
  totals.lines()
}

// Adds the payments whose day `counts` accepts, or takes them off if `sign` is -1.
fn LineTotals.add(edit self, households: [Statement], sign: Int, counts: pure fn(Date) -> Bool) {
  claim every parties: Parties {
    @paise(parties) == (old self).paise(parties) + sign * paise_owed(households, parties, counts)
  }

  for statement in households {
    for receipt in statement.receipts {
      if counts(receipt.on) { @add_receipt(statement.building, receipt, sign) }
    }
  }
}

fn LineTotals.add_receipt(edit self, building: Str, receipt: Receipt, sign: Int) {
  claim every parties: Parties {
    @paise(parties) == (old self).paise(parties) + sign * paise_owed_of(receipt, building, parties)
  }

  for earning in receipt.months {
    for share in earning.shares {
      if share.collector == receipt.collected_by { continue }
      parties = Parties { building, collected_by: receipt.collected_by, earned_by: share.collector }
      @add_amount(parties, earning.month, share.rupees * sign)
    }
  }
}

fn LineTotals.add_amount(edit self, parties: Parties, month: YearMonth, rupees: Money) {
  claim every each: Parties {
    @paise(each) == (old self).paise(each) + if each == parties { rupees.units } else { 0 }
  }

  @amounts.get_or_insert(parties, Map()).get_or_insert(month, 0) += rupees
}

// They're in order of building, taker and earner.
fn LineTotals.lines(self) -> List<FeeLine> {
  claim every parties: Parties { paise_on(result, parties) == @paise(parties) }

  var lines = @amounts.filter_map((parties, amounts) => line_for(parties, amounts))
  lines.sort_by(line => (line.building[..], line.collected_by[..], line.earned_by[..]))
  lines
}

// Returns none if the amounts total 0.
fn line_for(parties: Parties, amounts: Map<YearMonth, Money>) -> FeeLine? {
  rupees = Money.units(amounts.values().sum(amount => amount.units))
  if rupees == 0 { return none }

  months = amounts.keys().filter(month => amounts[month] != 0)
  first_month = months.min() else panic("some month's amount isn't 0")
  last_month = months.max() else panic("some month's amount isn't 0")
  Parties { building, collected_by, earned_by } = parties
  FeeLine { building, collected_by, earned_by, first_month, last_month, rupees }
}
