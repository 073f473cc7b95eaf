// What each collector asks for at each door.
import time { Date, YearMonth }
import ./book { Building, Fee, Home, homes_in }
import ./dues { fee_for }
import ./money { Money, Rupees }
import ./roster { paise_for }
import ./statements { Statement, paid_for }

// A household on a collector's route.
pub data Stop {
  building: Text,
  household: Text,
  next_due: YearMonth,
  arrears: Int,
  own_share: Money,  // The part of the arrears that this collector earned.
  unpaid: Rupees?,   // What's left to pay for the open month, if there is one.
}

// Returns the first month that hasn't ended by the close of `day`, or none on the calendar's last.
pub fn open_month(day: Date) -> YearMonth? {
  claim every month: YearMonth {
    (day < month.last_day()) == (result is some(open) and open <= month)
  }

  month = day.year_month()
  if day < month.last_day() { month } else { month.plus_months(1) }
}

// Each stop is a household on the collector's route, and none is left out if it will ever owe.
pub spec fn is_round_of(
  stops: [Stop],
  name: Str,
  homes: [Home],
  households: [Statement],
  month: YearMonth?,
) -> Bool {
  stops.size == households.count(each => each.collector == name and each.next_due is not none)
    and every stop in stops {
      any at, statement in households {
        at < homes.size
          and statement.collector == name
          and stop.asks_of(statement, homes[at].household.fees, month)
      }
    }
}

// It asks for the statement's arrears, and for the open month's fee less what its receipts paid.
spec fn Stop.asks_of(self, statement: Statement, fees: [Fee], month: YearMonth?) -> Bool {
  @building == statement.building
    and @household == statement.household
    and @next_due == statement.next_due
    and @arrears == statement.arrears.sum(earning => earning.rupees)
    and @own_share.units
      == statement.arrears.sum(earning => paise_for(earning.shares, statement.collector))
    and if month is some(open) {
      @unpaid is some(rupees) and rupees == fee_for(fees, open) - paid_for(statement.receipts, open)
    } else {
      @unpaid is none
    }
}

// Returns each collector's stops, in the book's order. `households` has the statements for
// `buildings`, and `month` is the open one.
pub fn rounds_of(
  buildings: [Building],
  households: [Statement],
  month: YearMonth?,
) -> Map<Text, List<Stop>> {
  claim every name: Text {
    is_round_of(result.get(name) else [], name, homes_in(buildings), households, month)
  }

  listed = buildings.flat_map(building => building.households)
  prove listed == homes_in(buildings).map(home => home.household)
  var rounds = Map<Text, List<Stop>>()
  for at, statement in households {
    invariant every name: Text {
      is_round_of(rounds.get(name) else [], name, homes_in(buildings), households[..at], month)
    }

    if stop_at(statement, listed[at].fees, month) is some(stop) {
      rounds.get_or_insert(statement.collector, []).push(stop)
    }
  }

  rounds
}

// Returns none if nothing will ever be due again.
fn stop_at(statement: Statement, fees: [Fee], month: YearMonth?) -> Stop? {
  claim if result is some(stop) {
    stop.asks_of(statement, fees, month)
  } else {
    statement.next_due is none
  }

  own_paise = statement.arrears.sum(earning => earning.shares.sum(share => {
    if share.collector == statement.collector { share.rupees.units } else { 0 }
  }))

  Stop {
    building: statement.building,
    household: statement.household,
    next_due: try statement.next_due,
    arrears: statement.arrears.sum(earning => earning.rupees),
    own_share: Money.units(own_paise),
    unpaid: month.map(open => unpaid_for(open, statement, fees)),
  }
}

fn unpaid_for(month: YearMonth, statement: Statement, fees: [Fee]) -> Rupees {
  paid = statement.receipts.sum(receipt => {
    receipt.months.sum(earning => if earning.month == month { earning.rupees } else { 0 })
  })

  fee_for(fees, month) - paid
}
