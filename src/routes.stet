// What each collector's route brings in, as it is or as it was before a redraw.
part rules/routes, proofs/routes

import time { Date, YearMonth }
import ./book { Book, Building, Handover, handovers_in }
import ./calendar { days_of }
import ./dues { fee_for }
import ./histories { Step, add_up_to_routes, are_steps_of, history_of, is_on_route }

pub type Routes {
  pub readonly book: read Book,
  histories: Map<Text, List<Step>>,  // By building.
  by_collector: Map<Text, Route>,
}
  claim @book.is_unambiguous()
  claim are_histories_of(@histories, @book)
  claim are_routes_in(@by_collector, @book.buildings, @book)
  claim every _, route in @by_collector { route.is_in_order() }

// The buildings that a collector began with, by their position in the book, and all that have come
// and gone since, in order of origin.
data Route { first: List<Size> = [], shifts: List<Shift> = [] }

// From this day on, the building is added to the route, or else taken off it. An old route has the
// shifts whose origin is before it's measured, so it has a handover's returns along with it.
data Shift { building: Size, on: Date, origin: Date, is_gain: Bool }

pub fn Routes.new(book: Book) -> Routes {
  proved require book.is_unambiguous()
  claim identical(result.book, book)

  handovers = book.handovers().group_by(handover => Text(handover.building))
  var histories = Map<Text, List<Step>>(), by_collector = Map<Text, Route>()
  for at, building in book.buildings {
    invariant are_histories_of(histories, book)
    invariant are_routes_in(by_collector, book.buildings[..at], book)

    its_handovers: [Handover] = handovers.get(building.name) else []
    steps = history_of(building, its_handovers, book)
    spec before = by_collector
    add_building(edit by_collector, at, steps, book)
    proof one_more_building(before, by_collector, at, steps, book)
    histories[building.name] = steps
  }

  Routes { book, histories, by_collector: with_sorted_shifts(by_collector, book) }
}

fn add_building(edit routes: Map<Text, Route>, building: Size, steps: [Step], book: Book) {
  proved require building < book.buildings.size
  claim has_added(old routes, routes, building, steps, book)

  routes.get_or_insert(book.buildings[building].first_collector, Route {}).first.push(building)
  for at, step in steps {
    invariant has_added(old routes, routes, building, steps[..at], book)

    gain = Shift { building, on: step.handover.on, origin: step.origin, is_gain: true }
    routes.get_or_insert(step.handover.to, Route {}).shifts.push(gain)
    routes.get_or_insert(step.from, Route {}).shifts.push(Shift { ..gain, is_gain: false })
  }
}

fn with_sorted_shifts(take routes: Map<Text, Route>, book: Book) -> Map<Text, Route> {
  proved require are_routes_in(routes, book.buildings, book)
  claim are_routes_in(result, book.buildings, book)
  claim every _, route in result { route.is_in_order() }

  for _, edit route in routes { route.shifts.sort_by(shift => shift.origin) }
  routes
}

pub fn Routes.step_of(self, handover: Handover) -> read Step {
  proved require handovers_in(@book.redraws).has(handover)
  claim result.handover == handover and result.is_true_of(@book)

  steps = @histories[handover.building]
  steps[steps.partition_point(step => step.handover.on < handover.on)]
}

// What the routes are worth in one month. For each collector, `totals` has the rupee-days of their
// first buildings, and then the total after each shift. So any old route is just looked up.
pub type Incomes {
  pub readonly routes: read Routes,
  pub readonly month: YearMonth,
  totals: Map<Text, List<Int>>,
}
  claim every name, totals in @totals {
    @routes.by_collector.get(name) is some(route) and route.has_totals(totals, @month, @routes.book)
  }

pub fn Incomes.new(routes: Routes, month: YearMonth) -> Incomes {
  claim identical(result.routes, routes) and result.month == month

  fees = routes.book.buildings.map(building => {
    building.households.sum(household => fee_for(household.fees, month))
  })

  var totals = Map<Text, List<Int>>()
  for name, route in routes.by_collector {
    totals[name] = route.running_totals(fees, month, routes.book)
  }

  Incomes { routes, month, totals }
}

// `fees` has each building's for the month.
fn Route.running_totals(self, fees: [Int], month: YearMonth, book: Book) -> List<Int> {
  proved require fees.size == book.buildings.size
  proved require every at, fee in fees { fee == fees_of(at, month, book) }
  claim @has_totals(result, month, book)

  last = month.last_day()
  var total = @first.sum(building => fees[building]) * last.day
  var totals: List<Int> = [total]
  totals.reserve(@shifts.size)
  for at, shift in @shifts {
    invariant totals.size == at + 1 and total == totals[at]
    invariant every i in 0..=at { totals[i] == @worth_after(i, month, book) }

    rupee_days = fees[shift.building] * days_from(shift.on, last)
    total += if shift.is_gain { rupee_days } else { -rupee_days }
    totals.push(total)
  }

  totals
}

// Returns how many days of the month that ends on `last` are on or after `day`.
fn days_from(day: Date, last: Date) -> Int {
  proved require last == last.year_month().last_day()
  claim result == days_on_or_after(day, last.year_month())

  proof counts_days(day, last.year_month())
  if last < day { return 0 }
  if day.year_month() == last.year_month() { last.day - day.day + 1 } else { last.day }
}

// Returns the month's fees on a collector's route, paid or not, to the nearest rupee. A building
// counts for the days that it's on the route, whoever works them.
pub fn Incomes.of(self, collector: Str, measured_on: Date? = none) -> Int {
  claim result == route_income(@routes.book, collector, @month, measured_on)

  shifts = @routes.by_collector[collector].shifts
  counted = shifts.partition_point(shift => measured_on is not some(day) or shift.origin < day)
  proof counts_a_prefix(@routes.by_collector[collector], counted, @month, measured_on, @routes.book)
  @totals[collector][counted].mul_div(1, @month.last_day().day, :half_up)
    else panic("a month has days")
}
