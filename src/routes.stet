// What each collector's route brings in, as it is or as it was before a redraw.
import time { Date, YearMonth }
import ./book { Book, Building, Handover }
import ./dues { fee_for }
import ./histories { Step, history_of, is_on_route }
import ./roster { days_of }

pub type Routes {
  pub readonly book: read Book,
  histories: Map<Text, List<Step>>,  // By building.
  by_collector: Map<Text, Route>,
}
  claim @book.is_unambiguous()

// The buildings that a collector began with, by their position in the book, and all that have come
// and gone since, in order of origin.
data Route { first: List<Size> = [], shifts: List<Shift> = [] }

// From this day on, the building is added to the route, or else taken off it. An old route has the
// shifts whose origin is before it's measured, so it has a handover's returns along with it.
data Shift { building: Size, on: Date, origin: Date, is_gain: Bool }

pub fn Routes.new(book: Book) -> Routes {
  proved require book.is_unambiguous()
  claim identical(result.book, book)

  handovers = book.handovers().group_by(handover => Text(handover.building))
  var histories = Map<Text, List<Step>>(), by_collector = Map<Text, Route>()
  for at, building in book.buildings {
    its_handovers: [Handover] = handovers.get(building.name) else []
    steps = history_of(building, its_handovers, book.rules.floor_percents.size)
    by_collector.get_or_insert(building.first_collector, Route {}).first.push(at)
    for step in steps { add_shifts(edit by_collector, at, step) }
    histories[building.name] = steps
  }

  for _, edit route in by_collector { route.shifts.sort_by(shift => shift.origin) }

  Routes { book, histories, by_collector }
}

fn add_shifts(edit by_collector: Map<Text, Route>, building: Size, step: Step) {
  gain = Shift { building, on: step.handover.on, origin: step.origin, is_gain: true }
  by_collector.get_or_insert(step.handover.to, Route {}).shifts.push(gain)
  by_collector.get_or_insert(step.from, Route {}).shifts.push(Shift { ..gain, is_gain: false })
}

// The handover must be one of the book's.
pub fn Routes.step_of(self, handover: Handover) -> read Step {
  steps = @histories[handover.building]
  steps[steps.partition_point(step => step.handover.on < handover.on)]
}

// What the routes are worth in one month. For each collector, `totals` has the rupee-days of their
// first buildings, and then the total after each shift. So any old route is just looked up.
pub type Incomes {
  pub readonly routes: read Routes,
  pub readonly month: YearMonth,
  totals: Map<Text, List<Int>>,
}

pub fn Incomes.new(routes: Routes, month: YearMonth) -> Incomes {
  claim identical(result.routes, routes) and result.month == month

  fees = routes.book.buildings.map(building => {
    building.households.sum(household => fee_for(household.fees, month))
  })

  var totals = Map<Text, List<Int>>()
  for name, route in routes.by_collector { totals[name] = route.running_totals(fees, month) }

  Incomes { routes, month, totals }
}

// `fees` has each building's for the month.
fn Route.running_totals(self, fees: [Int], month: YearMonth) -> List<Int> {
  last = month.last_day()
  var total = @first.sum(building => fees[building]) * last.day
  var totals: List<Int> = [total]
  for shift in @shifts {
    rupee_days = fees[shift.building] * days_from(shift.on, last)
    total += if shift.is_gain { rupee_days } else { -rupee_days }
    totals.push(total)
  }

  totals
}

// Returns how many days of the month that ends on `last` are on or after `day`.
fn days_from(day: Date, last: Date) -> Int {
  if last < day { return 0 }
  if day.year_month() == last.year_month() { last.day - day.day + 1 } else { last.day }
}

// Returns the month's fees on a collector's route, paid or not, to the nearest rupee. A building
// counts for the days that it's on the route, whoever works them.
pub fn Incomes.of(self, collector: Str, measured_on: Date? = none) -> Int {
  claim result == route_income(@routes.book, collector, @month, measured_on)

  shifts = @routes.by_collector[collector].shifts
  counted = shifts.partition_point(shift => measured_on is not some(day) or shift.origin < day)
  @totals[collector][counted].mul_div(1, @month.last_day().day, :half_up)
    else panic("a month has days")
}

// The month's fees for the days that each building is on the route, to the nearest rupee.
pub spec fn route_income(book: Book, name: Str, month: YearMonth, measured_on: Date?) -> Int {
  opaque
  total = book.buildings.sum(building => rupee_days_of(book, name, building, month, measured_on))
  days = month.last_day().day
  (2 * total + days) / (2 * days)
}

spec fn rupee_days_of(
  book: Book,
  name: Str,
  building: Building,
  month: YearMonth,
  measured_on: Date?,
) -> Int {
  days_of(month).count(day => is_on_route(name, building, day, measured_on, book))
    * building.households.sum(household => fee_for(household.fees, month))
}
