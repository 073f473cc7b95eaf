// Why a route's shifts add up to its income by the book.
part of routes

spec fn are_histories_of(histories: Map<Text, List<Step>>, book: Book) -> Bool {
  every name, steps in histories {
    any building in book.buildings {
      building.name == name and are_steps_of(steps, building, book)
    }
  }
}

// In any month and however it's measured, each route is worth what it has of these buildings.
spec fn are_routes_in(routes: Map<Text, Route>, buildings: [Building], book: Book) -> Bool {
  every name: Text {
    every month: YearMonth {
      every measured_on: Date? {
        worth_of(name, routes, month, measured_on, book)
          == buildings.sum(building => rupee_days_of(book, name, building, month, measured_on))
      }
    }
  }
}

spec fn worth_of(
  name: Str,
  routes: Map<Text, Route>,
  month: YearMonth,
  measured_on: Date?,
  book: Book,
) -> Int {
  route = routes.get(name) else return 0
  route.first_worth(month, book)
    + route.shifts.sum(shift => shift.counted_worth(month, measured_on, book))
}

spec fn Route.first_worth(self, month: YearMonth, book: Book) -> Int {
  @first.sum(building => fees_of(building, month, book) * month.last_day().day)
}

spec fn Route.worth_after(self, count: Int, month: YearMonth, book: Book) -> Int {
  if count < 0 or @shifts.size < count { return 0 }
  @first_worth(month, book) + @shifts[..count].sum(shift => shift.worth(month, book))
}

spec fn Shift.counted_worth(self, month: YearMonth, measured_on: Date?, book: Book) -> Int {
  if measured_on is not some(day) or @origin < day { @worth(month, book) } else { 0 }
}

spec fn Shift.worth(self, month: YearMonth, book: Book) -> Int {
  rupee_days = fees_of(@building, month, book) * days_on_or_after(@on, month)
  if @is_gain { rupee_days } else { -rupee_days }
}

spec fn fees_of(at: Int, month: YearMonth, book: Book) -> Int {
  opaque
  building = book.buildings.get(at) else return 0
  building.households.sum(household => fee_for(household.fees, month))
}

spec fn days_on_or_after(first: Date, month: YearMonth) -> Int {
  opaque
  days_of(month).count(day => first <= day)
}

spec fn Route.is_in_order(self) -> Bool {
  every i in 0..@shifts.size {
    every j in 0..i { @shifts[j].origin <= @shifts[i].origin }
  }
}

spec fn Route.has_totals(self, totals: [Int], month: YearMonth, book: Book) -> Bool {
  totals.size == @shifts.size + 1
    and every at, total in totals { total == @worth_after(at, month, book) }
}

// What a step adds to a collector's route.
spec fn step_worth(
  step: Step,
  name: Str,
  at: Int,
  month: YearMonth,
  measured_on: Date?,
  book: Book,
) -> Int {
  if measured_on is some(day) and day <= step.origin { return 0 }
  rupee_days = fees_of(at, month, book) * days_on_or_after(step.handover.on, month)
  (if name == step.handover.to { rupee_days } else { 0 })
    - (if name == step.from { rupee_days } else { 0 })
}

spec fn building_worth(
  name: Str,
  at: Int,
  steps: [Step],
  month: YearMonth,
  measured_on: Date?,
  book: Book,
) -> Int {
  is_first = book.buildings.get(at) is some(building) and building.first_collector == name
  (if is_first { fees_of(at, month, book) * month.last_day().day } else { 0 })
    + steps.sum(step => step_worth(step, name, at, month, measured_on, book))
}

// The routes have gained the building at this position, as far as these steps.
spec fn has_added(
  before: Map<Text, Route>,
  after: Map<Text, Route>,
  at: Int,
  steps: [Step],
  book: Book,
) -> Bool {
  every name: Text {
    every month: YearMonth {
      every measured_on: Date? {
        worth_of(name, after, month, measured_on, book)
          == worth_of(name, before, month, measured_on, book)
            + building_worth(name, at, steps, month, measured_on, book)
      }
    }
  }
}

proof fn one_more_building(
  before: Map<Text, Route>,
  after: Map<Text, Route>,
  at: Int,
  steps: [Step],
  book: Book,
) {
  require 0 <= at < book.buildings.size, add_up_to_routes(steps, book.buildings[at], book)
  require are_routes_in(before, book.buildings[..at], book),
    has_added(before, after, at, steps, book)
  claim are_routes_in(after, book.buildings[..at + 1], book)

  prove every name: Text {
    every month: YearMonth {
      every measured_on: Date? {
        building_worth(name, at, steps, month, measured_on, book)
          == rupee_days_of(book, name, book.buildings[at], month, measured_on)
      }
    }
  } by {
    is_worth_its_days(name, at, steps, month, measured_on, book)
  }
}

proof fn is_worth_its_days(
  name: Str,
  at: Int,
  steps: [Step],
  month: YearMonth,
  measured_on: Date?,
  book: Book,
) {
  require 0 <= at < book.buildings.size, add_up_to_routes(steps, book.buildings[at], book)

  spec building = book.buildings[at]
  claim building_worth(name, at, steps, month, measured_on, book)
    == rupee_days_of(book, name, building, month, measured_on)

  days = days_of(month)
  shifted = days.sum(day => steps.sum(step => step.effect_on(name, day, measured_on)))
  prove every day in days {
    Int(is_on_route(name, building, day, measured_on, book))
      == Int(name == building.first_collector)
        + steps.sum(step => step.effect_on(name, day, measured_on))
  }

  prove days.count(day => is_on_route(name, building, day, measured_on, book))
    == (if name == building.first_collector { days.size } else { 0 }) + shifted
  steps_are_worth_their_days(name, at, steps, month, measured_on, book)
}

proof fn steps_are_worth_their_days(
  name: Str,
  at: Int,
  steps: [Step],
  month: YearMonth,
  measured_on: Date?,
  book: Book,
) {
  spec days = days_of(month)
  claim steps.sum(step => step_worth(step, name, at, month, measured_on, book))
    == fees_of(at, month, book)
      * days.sum(day => steps.sum(step => step.effect_on(name, day, measured_on)))

  if steps.last() is some(last) {
    earlier = steps[..steps.size - 1]
    steps_are_worth_their_days(name, at, earlier, month, measured_on, book)
    effect = days.sum(day => last.effect_on(name, day, measured_on))
    prove days.sum(day => steps.sum(step => step.effect_on(name, day, measured_on)))
      == days.sum(day => earlier.sum(step => step.effect_on(name, day, measured_on))) + effect
    prove days_on_or_after(last.handover.on, month) == days.count(day => last.handover.on <= day)
    sign = if measured_on is some(day) and day <= last.origin {
      0
    } else {
      Int(name == last.handover.to) - Int(name == last.from)
    }

    prove effect == sign * days.count(day => last.handover.on <= day)
  }
}

proof fn counts_a_prefix(
  route: Route,
  count: Int,
  month: YearMonth,
  measured_on: Date?,
  book: Book,
) {
  require 0 <= count <= route.shifts.size
  require every at, shift in route.shifts {
    (at < count) == (measured_on is not some(day) or shift.origin < day)
  }

  claim route.shifts.sum(shift => shift.counted_worth(month, measured_on, book))
    == route.shifts[..count].sum(shift => shift.worth(month, book))

  prove route.shifts[count..].sum(shift => shift.counted_worth(month, measured_on, book)) == 0
}

proof fn counts_days(first: Date, month: YearMonth) {
  spec last = month.last_day()
  claim if first.year_month() == month {
    days_on_or_after(first, month) == last.day - first.day + 1
  } else {
    days_on_or_after(first, month) == if last < first { 0 } else { last.day }
  }

  days = days_of(month)
  if first.year_month() == month {
    prove every at, day in days { (first <= day) == (first.day - 1 <= at) }
    prove days[..first.day - 1].count(day => first <= day) == 0
  }
}
