// What each collector asks for at each door.
part rules/rounds

import time { Date, YearMonth }
import ./book { Book, Building, Fee, Home, homes_have_the_households, homes_in }
import ./dues { fee_for }
import ./money { Money, Rupees }
import ./roster { paise_for, rosters_of, routes_as_the_book_does }
import ./statements { Statement, paid_for }

// A household on a collector's route.
pub data Stop {
  building: Text,
  household: Text,
  next_due: YearMonth,
  arrears: Int,
  own_share: Money,  // The part of the arrears that this collector earned.
  unpaid: Rupees?,   // What's left to pay for the open month, if there is one.
}

// Returns the first month that hasn't ended by the close of `day`, or none on the calendar's last.
pub fn open_month(day: Date) -> YearMonth? {
  claim every month: YearMonth {
    (day < month.last_day()) == (result is some(open) and open <= month)
  }

  month = day.year_month()
  if day < month.last_day() { month } else { month.plus_months(1) }
}

// By a building's name, the collector whose round it's on.
pub type NowWith = Map<Text, Text>

// A round is walked after the close of `day`, so it goes by the next day's routes, if there is one.
// The book must have passed its checks.
pub fn now_with(whole_book: Book, day: Date) -> NowWith {
  proved require whole_book.is_unambiguous()
  claim has_next_routes(result, whole_book, day)

  next_day = day.plus_days(1) else day
  rosters = rosters_of(whole_book)
  var collectors: NowWith = Map()
  for at, building in whole_book.buildings {
    invariant every each in whole_book.buildings[..at] {
      collectors.get(each.name) is some(name) and is_only_holder(name, each, next_day, whole_book)
    }

    roster = rosters[building.name]
    prove every name: Text {
      (roster.collector_on(next_day) == name) == whole_book.has_route(name, building, next_day)
    } by {
      routes_as_the_book_does(roster, whole_book, building, name, next_day)
    }

    collectors[building.name] = roster.collector_on(next_day)
  }

  collectors
}

// Returns each collector's stops, in the book's order. `households` has the statements for
// `buildings`, and `month` is the open one.
pub fn rounds_of(
  buildings: [Building],
  households: [Statement],
  collectors: NowWith,
  month: YearMonth?,
) -> Map<Text, List<Stop>> {
  claim every name: Text {
    is_round_of(result.get(name) else [], name, homes_in(buildings), households, collectors, month)
  }

  claim if households.all_distinct(statement => statement.household) {
    every name: Text {
      every other: Text {
        name == other or not share_a_household(result.get(name) else [], result.get(other) else [])
      }
    }
  }

  listed = buildings.flat_map(building => building.households)
  proof homes_have_the_households(buildings)
  var rounds = Map<Text, List<Stop>>()
  for at, statement in households {
    invariant every name: Text {
      is_round_of(
        rounds.get(name) else [],
        name,
        homes_in(buildings),
        households[..at],
        collectors,
        month,
      )
    }

    collector = collectors[statement.building]
    if stop_at(statement, collector, listed[at].fees, month) is some(stop) {
      rounds.get_or_insert(collector, []).push(stop)
    }
  }

  rounds
}

// Returns none if nothing will ever be due again.
fn stop_at(statement: Statement, collector: Str, fees: [Fee], month: YearMonth?) -> Stop? {
  claim if result is some(stop) {
    stop.asks_of(statement, collector, fees, month)
  } else {
    statement.next_due is none
  }

  own_paise = statement.arrears.sum(earning => earning.shares.sum(share => {
    if share.collector == collector { share.rupees.units } else { 0 }
  }))

  Stop {
    building: statement.building,
    household: statement.household,
    next_due: try statement.next_due,
    arrears: statement.arrears.sum(earning => earning.rupees),
    own_share: Money.units(own_paise),
    unpaid: month.map(open => unpaid_for(open, statement, fees)),
  }
}

fn unpaid_for(month: YearMonth, statement: Statement, fees: [Fee]) -> Rupees {
  paid = statement.receipts.sum(receipt => {
    receipt.months.sum(earning => if earning.month == month { earning.rupees } else { 0 })
  })

  fee_for(fees, month) - paid
}
