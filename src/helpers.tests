// Short ways to write the values that tests need.
import time { Date, YearMonth }
import ./book { Book, Building, Cover, Fee, Handover, Household, Payment, Percent, Redraw, Rules }
import ./money { Rupees }

pub fn date(text: Str) -> Date { Date.parse(text) else panic("that isn't a date") }

pub fn month(text: Str) -> YearMonth { YearMonth.parse(text) else panic("that isn't a month") }

pub fn fee(from: Str, rupees: Rupees) -> Fee { Fee { from: month(from), rupees } }

pub fn handover(building: Str, to: Str, on: Str) -> Handover {
  Handover { building, to, on: date(on) }
}

// A redraw of just one building.
pub fn redraw(building: Str, to: Str, on: Str) -> Redraw {
  Redraw { name: "{building} {on}", handovers: [handover(building, to, on)] }
}

pub fn cover(building: Str, substitute: Str, from: Str, through: Str) -> Cover {
  Cover { substitute, buildings: [building], from: date(from), through: date(through) }
}

pub fn payment(household: Str, rupees: Rupees, collected_by: Str, on: Str) -> Payment {
  Payment { receipt: "{household} {on}", household, on: date(on), rupees, collected_by }
}

// A building with one household of the same name, which is charged from January 2026.
pub fn building(name: Str, first_collector: Str, rupees: Rupees) -> Building {
  Building {
    name,
    first_collector,
    households: [Household { name, fees: [fee("2026-01", rupees)] }],
  }
}

pub fn book_of(buildings: [Building]) -> Book {
  Book { collectors: ["asha", "bina", "chand", "devi"], buildings }
}

// Asha's route brings in 1,000 rupees a month, and Bina's and Chand's 500 each.
pub fn three_routes(floor_percents: [Percent], redraws: [Redraw]) -> Book {
  buildings = [
    building("lotus", "asha", 600),
    building("neem", "asha", 250),
    building("palm", "asha", 150),
    building("rose", "bina", 500),
    building("teak", "chand", 500),
  ]

  Book { ..book_of(buildings), rules: Rules { floor_percents }, redraws }
}

// Asha's one building, "lotus", is Bina's from this day.
pub fn handed_over(on: Str, monthly_fee: Rupees = 100) -> Book {
  Book {
    ..book_of([building("lotus", "asha", monthly_fee)]),
    redraws: [redraw("lotus", "bina", on)],
  }
}
