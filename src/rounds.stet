// What each collector asks for at each door.
import time { Date, YearMonth }
import ./book { Building, Fee }
import ./dues { fee_for }
import ./money { Money, Rupees }
import ./statements { Statement }

// A household on a collector's route.
pub data Stop {
  building: Text,
  household: Text,
  next_due: YearMonth,
  arrears: Int,
  own_share: Money,  // The part of the arrears that this collector earned.
  unpaid: Rupees?,   // What's left to pay for the open month, if there is one.
}

// Returns the first month that hasn't ended by the close of `day`, or none on the calendar's last.
pub fn open_month(day: Date) -> YearMonth? {
  month = day.year_month()
  if day < month.last_day() { month } else { month.plus_months(1) }
}

// Returns each collector's stops, in the book's order. `households` has the statements for
// `buildings`, and `month` is the open one.
pub fn rounds_of(
  buildings: [Building],
  households: [Statement],
  month: YearMonth?,
) -> Map<Text, List<Stop>> {
  listed = buildings.flat_map(building => building.households)
  var rounds = Map<Text, List<Stop>>()
  for at, statement in households {
    if stop_at(statement, listed[at].fees, month) is some(stop) {
      rounds.get_or_insert(statement.collector, []).push(stop)
    }
  }

  rounds
}

// Returns none if nothing will ever be due again.
fn stop_at(statement: Statement, fees: [Fee], month: YearMonth?) -> Stop? {
  own_paise = statement.arrears.sum(earning => earning.shares.sum(share => {
    if share.collector == statement.collector { share.rupees.units } else { 0 }
  }))

  Stop {
    building: statement.building,
    household: statement.household,
    next_due: try statement.next_due,
    arrears: statement.arrears.sum(earning => earning.rupees),
    own_share: Money.units(own_paise),
    unpaid: month.map(open => unpaid_for(open, statement, fees)),
  }
}

fn unpaid_for(month: YearMonth, statement: Statement, fees: [Fee]) -> Rupees {
  paid = statement.receipts.sum(receipt => {
    receipt.months.sum(earning => if earning.month == month { earning.rupees } else { 0 })
  })

  fee_for(fees, month) - paid
}
