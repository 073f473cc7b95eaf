// Which collectors each redraw protects in each month, and what their routes are worth.
part award_rules

import json { Json }
import time { Date, YearMonth }
import ./book { Book, Building, Handover, Percent, Redraw, handovers_in }
import ./dues { fee_for }
import ./roster { Roster, are_made_of, days_of, rosters_of, routes_as_the_book_does }
import ./top_ups { Line, Standing, is_fair, top_up }

// One month's compensation for one redraw. Until the month has ended, it's only a forecast.
pub type Award {
  pub readonly month: YearMonth,
  pub readonly redraw: Text,
  pub readonly is_due: Bool,
  pub readonly lines: List<Line>,  // Only for those who get or pay something, in order of name.
}
  claim @lines.sum(line => line.from_collectors) == 0

pub Award is Json

// What a redraw did, and the part that each collector had in it.
data Change { name: Text, began: Date, parts: Map<Text, Part> }
data Part { lost_on: List<Date> = [], took_over_on: List<Date> = [] }

// `ever_held` has the position in `buildings` of each one that has been on a collector's route.
type Routes { book: read Book, rosters: Map<Text, Roster>, ever_held: Map<Text, Set<Size>> }
  claim @book.is_unambiguous()
  claim are_made_of(@rosters, @book.buildings, handovers_in(@book.redraws), @book.covers)
  claim are_held(@ever_held, @book.buildings, @rosters)

spec fn are_held(
  ever_held: Map<Text, Set<Size>>,
  buildings: [Building],
  rosters: Map<Text, Roster>,
) -> Bool {
  every at, building in buildings {
    is_held(ever_held, building.first_collector, at)
      and rosters.get(building.name) is some(roster)
      and every handover in roster.handovers { is_held(ever_held, handover.to, at) }
  }
}

spec fn is_held(ever_held: Map<Text, Set<Size>>, name: Str, at: Int) -> Bool {
  ever_held.get(name) is some(held) and held.has(at)
}

// Returns the awards in order of month. The book must have passed its checks, and have nothing
// after `day`.
pub fn awards_of(book: Book, day: Date) -> List<Award> {
  proved require book.is_unambiguous()
  claim every award in result { award.is_due == (award.month.last_day() <= day) }
  claim every award in result { award.is_allowed(book) }
  claim have_true_incomes(result, book)

  routes = Routes(book)
  changes = book.redraws.filter_map(redraw => change_of(redraw, routes))
  newest_first = changes.sorted_by(change => (-change.began.day_number(), change.name[..]))

  var awards = List<Award>()
  months = protected_months(changes, book.rules.floor_percents.size)
  for at, month in months {
    invariant every award in awards { months[..at].has(award.month) }

    added = awards_in(month, newest_first, routes, day)
    proof months_are_apart(awards, added, month, book)
    awards.append(added)
  }

  awards
}

proof fn one_more_award(earlier: [Award], award: Award, book: Book) {
  require have_true_incomes(earlier, book)
  require every line in award.lines {
    line.standing.income
      == route_income(book, line.standing.collector, award.month, none)
        + awarded_in(earlier, award.month, line.standing.collector)
  }

  claim have_true_incomes(earlier + [award], book)
}

proof fn months_are_apart(earlier: [Award], added: [Award], month: YearMonth, book: Book) {
  require have_true_incomes(earlier, book), have_true_incomes(added, book)
  require earlier.all(award => award.month != month), added.all(award => award.month == month)
  claim have_true_incomes(earlier + added, book)

  prove every name: Text { awarded_in(earlier, month, name) == 0 }
}

fn awards_in(month: YearMonth, changes: [Change], routes: Routes, day: Date) -> List<Award> {
  proved require every change in changes {
    any redraw in routes.book.redraws { change.is_for(redraw, routes.book) }
  }

  claim every award in result {
    award.month == month and award.is_due == (month.last_day() <= day)
  }

  claim every award in result { award.is_allowed(routes.book) }
  claim have_true_incomes(result, routes.book)

  floors = routes.book.rules.floor_percents

  // An older redraw counts what newer ones have awarded as income, so no fall is made up twice.
  var awards = List<Award>(), awarded = Map<Text, Int>()
  for change in changes {
    invariant every name: Text {
      (awarded.get(name) else 0) == awarded_in(awards, month, name)
    }

    if change.parts.all((_, part) => part.floor_in(month, floors) == 0) { continue }
    award = change.award(month, routes, awarded, day)
    lines = award.lines
    if lines.is_empty() { continue }

    for at, line in lines {
      invariant every name: Text {
        (awarded.get(name) else 0)
          == awarded_in(awards, month, name) + awarded_by(lines[..at], name)
      }

      awarded.get_or_insert(line.standing.collector, 0) += line.total()
    }

    proof one_more_award(awards, award, routes.book)
    awards.push(award)
  }

  awards
}

// Returns none if the redraw has no handovers.
fn change_of(redraw: Redraw, routes: Routes) -> Change? {
  claim if result is some(change) { change.is_for(redraw, routes.book) }

  began = try redraw.handovers.map(handover => handover.on).min()
  var parts = Map<Text, Part>()
  for handover in redraw.handovers {
    invariant are_parts_in(parts, redraw, routes.book)

    from = routes.collector_before(handover)
    if from == handover.to { continue }
    parts.get_or_insert(from, Part {}).lost_on.push(handover.on)
    parts.get_or_insert(handover.to, Part {}).took_over_on.push(handover.on)
  }

  Change { name: redraw.name, began, parts }
}

spec fn Change.is_for(self, redraw: Redraw, book: Book) -> Bool {
  @name == redraw.name
    and @began == redraw.handovers.map(handover => handover.on).min()
    and are_parts_in(@parts, redraw, book)
}

spec fn are_parts_in(parts: Map<Text, Part>, redraw: Redraw, book: Book) -> Bool {
  every name, part in parts {
    every day in part.took_over_on {
      any handover in redraw.handovers { handover.on == day and gains_by(handover, name, book) }
    }
      and every day in part.lost_on {
        any handover in redraw.handovers { handover.on == day and loses_by(handover, name, book) }
      }
  }
}

// Lists, in order, each month in which a loss may be protected.
fn protected_months(changes: [Change], length: Size) -> List<YearMonth> {
  claim result.all_distinct(month => month)

  var months = Set<YearMonth>()
  for change in changes {
    for _, part in change.parts {
      for lost_on in part.lost_on {
        for later in 0..=length {
          months.add(lost_on.year_month().plus_months(later) else break)
        }
      }
    }
  }

  months.keys().sorted()
}

// Protection runs from the collector's latest loss in the redraw. The rest of a month that has
// already begun has the first floor, and doesn't use it up.
fn Part.floor_in(self, month: YearMonth, floors: [Percent]) -> Percent {
  // Protection never comes before a loss, and always runs out.
  claim result == 0
    or any day in @lost_on { 0 <= day.year_month().months_until(month) <= floors.size }
  claim result == 0 or floors.has(result)

  lost_on = @lost_on.filter(day => day.year_month() <= month).max() else return 0
  months_since = lost_on.year_month().months_until(month)
  step = if lost_on.day == 1 or months_since == 0 { months_since } else { months_since - 1 }
  if step < floors.size { floors[step] } else { 0 }
}

// A later takeover mustn't count, or it would change a month that has already been settled.
fn Part.has_taken_over_by(self, month: YearMonth) -> Bool {
  @took_over_on.any(day => day.year_month() <= month)
}

fn Change.award(
  self,
  month: YearMonth,
  routes: Routes,
  awarded: Map<Text, Int>,
  day: Date,
) -> Award {
  proved require any redraw in routes.book.redraws { @is_for(redraw, routes.book) }
  claim result.month == month and result.is_due == (month.last_day() <= day)
  claim result.is_allowed(routes.book)
  claim every line in result.lines {
    line.standing.income
      == route_income(routes.book, line.standing.collector, month, none)
        + (awarded.get(line.standing.collector) else 0)
  }

  all = top_up(@standings(month, routes, awarded))
  prove all.all_distinct(line => line.standing.collector)
  lines = all.filter(line => line.from_collectors != 0 or line.from_fund != 0)
  Award { month, redraw: @name, is_due: month.last_day() <= day, lines }
}

fn Change.standings(
  self,
  month: YearMonth,
  routes: Routes,
  awarded: Map<Text, Int>,
) -> List<Standing> {
  claim every redraw in routes.book.redraws {
    if @is_for(redraw, routes.book) {
      every standing in result { is_party_to(standing, redraw, month, routes.book) }
    }
  }

  claim result.all_distinct(standing => standing.collector)
  claim every standing in result {
    standing.income
      == route_income(routes.book, standing.collector, month, none)
        + (awarded.get(standing.collector) else 0)
  }

  rules = routes.book.rules
  @parts.keys().sorted().map(collector => Standing {
    collector,
    old_route: routes.income(collector, month, frozen_before: @began),
    income: routes.income(collector, month) + (awarded.get(collector) else 0),
    floor_percent: @parts[collector].floor_in(month, rules.floor_percents),
    contributes: @parts[collector].has_taken_over_by(month) and rules.compensation_from == :gainers,
  })
}

fn Routes.new(book: Book) -> Routes {
  proved require book.is_unambiguous()
  claim identical(result.book, book)

  rosters = rosters_of(book)
  var ever_held = Map<Text, Set<Size>>()
  for at, building in book.buildings {
    invariant are_held(ever_held, book.buildings[..at], rosters)

    ever_held.get_or_insert(building.first_collector, Set()).add(at)
    handovers = rosters[building.name].handovers
    for done, handover in handovers {
      invariant are_held(ever_held, book.buildings[..at], rosters)
        and is_held(ever_held, building.first_collector, at)
      invariant every each in handovers[..done] { is_held(ever_held, each.to, at) }

      ever_held.get_or_insert(handover.to, Set()).add(at)
    }
  }

  Routes { book, rosters, ever_held }
}

fn Routes.collector_before(self, handover: Handover) -> Text {
  claim every building in @book.buildings {
    every name: Text {
      building.name != handover.building
        or (result == name) == @book.has_route(name, building, handover.on, handover.on)
    }
  } by {
    routes_as_the_book_does(
      @rosters[handover.building].frozen_before(handover.on),
      @book,
      building,
      handover.on,
      name,
      handover.on,
    )
  }

  @rosters[handover.building].frozen_before(handover.on).collector_on(handover.on)
}

// Returns the month's fees on a collector's route, paid or not, to the nearest rupee. A building
// counts for the days that it's on the route, whoever works them.
fn Routes.income(self, collector: Str, month: YearMonth, frozen_before: Date? = none) -> Int {
  claim result == route_income(@book, collector, month, frozen_before)

  spec all = range_list(0, @book.buildings.size)
  spec terms =
    @book.buildings.map(building => rupee_days_of(@book, collector, building, month, frozen_before))
  days = days_of(month)
  held = @ever_held[collector]
  var rupee_days = 0
  for at in held {
    invariant rupee_days >= 0
    invariant rupee_days
      == all.sum(i => if held.has(i) and not _rest.has(i) { terms[i] } else { 0 })

    building = @book.buildings[at]
    days_held = @days_held(collector, building, days, frozen_before)
    rupee_days += days_held * building.households.sum(household => fee_for(household.fees, month))
  }

  prove every i in 0..terms.size { held.has(i) or terms[i] == 0 } by {
    only_held_count(self, collector, i, month, frozen_before)
  }

  prove rupee_days == terms.sum()
  rupee_days.mul_div(1, days.size, :half_up) else panic("a month has days")
}

proof fn only_held_count(
  routes: Routes,
  name: Str,
  at: Int,
  month: YearMonth,
  frozen_before: Date?,
) {
  require 0 <= at < routes.book.buildings.size

  spec building = routes.book.buildings[at]
  claim is_held(routes.ever_held, name, at)
    or rupee_days_of(routes.book, name, building, month, frozen_before) == 0

  if not is_held(routes.ever_held, name, at) {
    prove every day: Date {
      not routes.book.has_route(name, building, day, frozen_before)
    }
  }
}

fn Routes.days_held(
  self,
  collector: Str,
  building: Building,
  days: [Date],
  frozen_before: Date?,
) -> Int {
  proved require @book.buildings.has(building)
  claim result == days.count(day => @book.has_route(collector, building, day, frozen_before))

  actual = @rosters[building.name]
  if frozen_before is some(first) {
    frozen = actual.frozen_before(first)
    prove every day in days {
      (frozen.collector_on(day) == collector)
        == @book.has_route(collector, building, day, frozen_before)
    } by {
      routes_as_the_book_does(frozen, @book, building, frozen_before, collector, day)
    }

    return frozen.days_on_route(collector, days)
  }

  prove every day in days {
    (actual.collector_on(day) == collector) == @book.has_route(collector, building, day, none)
  } by {
    routes_as_the_book_does(actual, @book, building, none, collector, day)
  }

  actual.days_on_route(collector, days)
}
