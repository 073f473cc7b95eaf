// What each collector's route brings in, as it is or as it was before a redraw.
import time { Date, YearMonth }
import ./book { Book, Building, Handover, handovers_in }
import ./dues { fee_for }
import ./roster { Roster, are_made_of, days_of, rosters_of, routes_as_the_book_does }

// `ever_held` has the position in the book of each building that has been on a collector's route.
pub type Routes {
  pub readonly book: read Book,
  rosters: Map<Text, Roster>,
  ever_held: Map<Text, Set<Size>>,
}
  claim @book.is_unambiguous()
  claim are_made_of(@rosters, @book.buildings, handovers_in(@book.redraws), @book.covers)
  claim every name, _ in @rosters {
    any building in @book.buildings { building.name == name }
  }
  claim are_held(@ever_held, @book.buildings, @rosters)

spec fn are_held(
  ever_held: Map<Text, Set<Size>>,
  buildings: [Building],
  rosters: Map<Text, Roster>,
) -> Bool {
  every at, building in buildings {
    is_held(ever_held, building.first_collector, at)
      and rosters.get(building.name) is some(roster)
      and every handover in roster.handovers { is_held(ever_held, handover.to, at) }
  }
}

spec fn is_held(ever_held: Map<Text, Set<Size>>, name: Str, at: Int) -> Bool {
  ever_held.get(name) is some(held) and held.has(at)
}

pub fn Routes.new(book: Book) -> Routes {
  proved require book.is_unambiguous()
  claim identical(result.book, book)

  rosters = rosters_of(book)
  var ever_held = Map<Text, Set<Size>>()
  for at, building in book.buildings {
    invariant are_held(ever_held, book.buildings[..at], rosters)

    ever_held.get_or_insert(building.first_collector, Set()).add(at)
    handovers = rosters[building.name].handovers
    for done, handover in handovers {
      invariant are_held(ever_held, book.buildings[..at], rosters)
        and is_held(ever_held, building.first_collector, at)
      invariant every each in handovers[..done] { is_held(ever_held, each.to, at) }

      ever_held.get_or_insert(handover.to, Set()).add(at)
    }
  }

  Routes { book, rosters, ever_held }
}

// Returns whoever had the building until this handover.
pub fn Routes.collector_before(self, handover: Handover) -> Text {
  claim any building in @book.buildings { building.name == handover.building }
  claim every building in @book.buildings {
    every name: Text {
      building.name != handover.building
        or (result == name) == @book.has_route(name, building, handover.on, handover.on)
    }
  } by {
    routes_as_the_book_does(
      @rosters[handover.building].frozen_before(handover.on),
      @book,
      building,
      handover.on,
      name,
      handover.on,
    )
  }

  @rosters[handover.building].frozen_before(handover.on).collector_on(handover.on)
}

// Returns the month's fees on a collector's route, paid or not, to the nearest rupee. A building
// counts for the days that it's on the route, whoever works them.
pub fn Routes.income(self, collector: Str, month: YearMonth, frozen_before: Date? = none) -> Int {
  claim result == route_income(@book, collector, month, frozen_before)

  spec all = range_list(0, @book.buildings.size)
  spec terms =
    @book.buildings.map(building => rupee_days_of(@book, collector, building, month, frozen_before))
  days = days_of(month)
  held = @ever_held[collector]
  var rupee_days = 0
  for at in held {
    invariant rupee_days >= 0
    invariant rupee_days
      == all.sum(i => if held.has(i) and not _rest.has(i) { terms[i] } else { 0 })

    building = @book.buildings[at]
    days_held = @days_held(collector, building, days, frozen_before)
    rupee_days += days_held * building.households.sum(household => fee_for(household.fees, month))
  }

  prove every i in 0..terms.size { held.has(i) or terms[i] == 0 } by {
    only_held_count(self, collector, i, month, frozen_before)
  }

  prove rupee_days == terms.sum()
  rupee_days.mul_div(1, days.size, :half_up) else panic("a month has days")
}

// A building that was never on a route adds nothing to it, so `income` may skip it.
proof fn only_held_count(
  routes: Routes,
  name: Str,
  at: Int,
  month: YearMonth,
  frozen_before: Date?,
) {
  require 0 <= at < routes.book.buildings.size

  spec building = routes.book.buildings[at]
  claim is_held(routes.ever_held, name, at)
    or rupee_days_of(routes.book, name, building, month, frozen_before) == 0

  if not is_held(routes.ever_held, name, at) {
    prove every day: Date {
      not routes.book.has_route(name, building, day, frozen_before)
    }
  }
}

fn Routes.days_held(
  self,
  collector: Str,
  building: Building,
  days: [Date],
  frozen_before: Date?,
) -> Int {
  proved require @book.buildings.has(building)
  claim result == days.count(day => @book.has_route(collector, building, day, frozen_before))

  actual = @rosters[building.name]
  if frozen_before is some(first) {
    frozen = actual.frozen_before(first)
    prove every day in days {
      (frozen.collector_on(day) == collector)
        == @book.has_route(collector, building, day, frozen_before)
    } by {
      routes_as_the_book_does(frozen, @book, building, frozen_before, collector, day)
    }

    return frozen.days_on_route(collector, days)
  }

  prove every day in days {
    (actual.collector_on(day) == collector) == @book.has_route(collector, building, day, none)
  } by {
    routes_as_the_book_does(actual, @book, building, none, collector, day)
  }

  actual.days_on_route(collector, days)
}

// The month's fees for the days that each building is on the route, to the nearest rupee.
pub spec fn route_income(book: Book, name: Str, month: YearMonth, frozen_before: Date?) -> Int {
  opaque
  total = book.buildings.sum(building => rupee_days_of(book, name, building, month, frozen_before))
  days = month.last_day().day
  (2 * total + days) / (2 * days)
}

spec fn rupee_days_of(
  book: Book,
  name: Str,
  building: Building,
  month: YearMonth,
  frozen_before: Date?,
) -> Int {
  days_of(month).count(day => book.has_route(name, building, day, frozen_before))
    * building.households.sum(household => fee_for(household.fees, month))
}
