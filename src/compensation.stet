// Which collectors each redraw protects in each month, and what their routes are worth.
part rules/compensation, proofs/compensation

import json { Json }
import time { Date, YearMonth }
import ./book { Book, Handover, Percent, Redraw, Rules, gains_by, handovers_in, loses_by }
import ./money { Rupees }
import ./redraws { counted_redraws }
import ./routes { Incomes, Routes, route_income }
import ./terms { Term, is_in_term }
import ./top_ups { Line, Standing, is_fair, top_up }

// One month's compensation for one redraw. Until the month has ended, it's only a forecast.
pub type Award {
  pub readonly month: YearMonth,
  pub readonly redraw: Text,
  pub readonly is_due: Bool,
  pub readonly lines: List<Line>,  // Only for those who get or pay something, in order of name.
}
  claim @lines.sum(line => line.from_collectors) == 0

pub Award is Json

// What a redraw did, and the part that each collector had in it.
data Change { redraw: Redraw, began: Date, parts: Map<Text, Part> }
data Part { lost_on: Set<Date> = Set(), took_over_on: Set<Date> = Set() }

// What the rules guarantee a collector in one month. It's all 0 if they aren't protected.
data Floor { percent: Percent = 0, rupees: Rupees = 0 }

// Returns the awards in order of month. The book must have passed its checks, and have nothing
// after `day`.
pub fn awards_of(book: Book, day: Date) -> List<Award> {
  proved require book.is_unambiguous()
  claim every award in result { award.is_due == (award.month.last_day() <= day) }
  claim are_allowed(result, counted_redraws(Routes(book)), book)
  claim have_true_incomes(result, book)

  routes = Routes(book)
  redraws = counted_redraws(routes)
  changes = redraws
    .filter_map(redraw => change_of(redraw, routes))
    .sorted_by(change => -change.began.day_number())
  prove every change in changes { redraws.has(change.redraw) }

  var awards = List<Award>()
  running = running_by_month(changes, book.rules.floor_percents.size)
  months = running.keys().sorted()
  for at, month in months {
    invariant every award in awards { months[..at].has(award.month) }

    added = awards_in(month, changes, running[month], routes, day)
    proof months_are_apart(awards, added, month, book)
    awards.append(added)
  }

  awards
}

// `running` has the positions of the changes that protect someone in this month, newest first.
fn awards_in(
  month: YearMonth,
  changes: [Change],
  running: [Size],
  routes: Routes,
  day: Date,
) -> List<Award> {
  proved require every change in changes { change.is_true_of(routes.book) }
  claim every award in result {
    award.month == month and award.is_due == (month.last_day() <= day)
  }

  claim every award in result {
    any change in changes { award.is_allowed(change.redraw, routes.book) }
  }

  claim have_true_incomes(result, routes.book)

  incomes = Incomes(routes, month)

  // An older redraw counts what newer ones have awarded as income, so no fall is made up twice.
  var awards = List<Award>(), awarded = Map<Text, Int>()
  for position in running {
    invariant every name: Text {
      (awarded.get(name) else 0) == awarded_in(awards, month, name)
    }

    award = changes[position].award(incomes, awarded, day)
    lines = award.lines
    if lines.is_empty() { continue }

    for at, line in lines {
      invariant every name: Text {
        (awarded.get(name) else 0)
          == awarded_in(awards, month, name) + awarded_by(lines[..at], name)
      }

      awarded.get_or_insert(line.standing.collector, 0) += line.total()
    }

    proof one_more_award(awards, award, routes.book)
    awards.push(award)
  }

  awards
}

// Returns none if the redraw has no handovers.
fn change_of(redraw: Redraw, routes: Routes) -> Change? {
  proved require every handover in redraw.handovers {
    handovers_in(routes.book.redraws).has(handover)
  }

  claim if result is some(change) { change.redraw == redraw and change.is_true_of(routes.book) }

  began = try redraw.handovers.map(handover => handover.on).min()
  var parts = Map<Text, Part>()
  for at, handover in redraw.handovers {
    invariant are_parts_in(parts, redraw, routes.book)
    invariant has_parts_for(parts, redraw.handovers[..at], routes.book)

    from = routes.step_of(handover).from
    if from == handover.to { continue }
    parts.get_or_insert(from, Part {}).lost_on.add(handover.on)
    parts.get_or_insert(handover.to, Part {}).took_over_on.add(handover.on)
  }

  Change { redraw, began, parts }
}

// Returns each month that's in the term of a loss, with the positions of the changes that have one.
fn running_by_month(changes: [Change], floor_count: Size) -> Map<YearMonth, List<Size>> {
  var running = Map<YearMonth, List<Size>>()
  for at, change in changes {
    for month in change.protected_months(floor_count) { running.get_or_insert(month, []).push(at) }
  }

  running
}

fn Change.protected_months(self, floor_count: Size) -> Set<YearMonth> {
  var months = Set<YearMonth>()
  for _, part in @parts {
    for began in part.lost_on {
      Term { began, floor_count }.for_each_month(month => months.add(month))
    }
  }

  months
}

// The floor is that of the term of the collector's latest loss in the redraw.
fn Part.floor_in(self, month: YearMonth, rules: Rules) -> Floor {
  // Protection never comes before a loss, and always runs out.
  claim result == Floor {} or any day in @lost_on {
    0 <= day.year_month().months_until(month) <= rules.floor_percents.size
  }

  claim result == Floor {} or rules.floor_percents.has(result.percent)

  // The floor in rupees lasts for just the term of a loss.
  spec has_term = any day in @lost_on { is_in_term(month, day, rules.floor_percents.size) }
  claim result.rupees == if has_term { rules.floor_rupees } else { 0 }

  began = @latest_loss_by(month) else return Floor {}
  term = Term { began, floor_count: rules.floor_percents.size }
  position = term.floor_position(month) else return Floor {}
  Floor { percent: rules.floor_percents[position], rupees: rules.floor_rupees }
}

fn Part.latest_loss_by(self, month: YearMonth) -> Date? {
  claim result is not some(day) or (@lost_on.has(day) and day <= month.last_day())
  claim every day in @lost_on {
    month.last_day() < day or (result is some(latest) and day <= latest)
  }

  @lost_on.keys().filter(day => day.year_month() <= month).max()
}

// A later takeover mustn't count, or it would change a month that has already been settled.
fn Part.has_taken_over_by(self, month: YearMonth) -> Bool {
  @took_over_on.any(day => day.year_month() <= month)
}

// Their route is measured before each of their own handovers, as far as their latest loss. That
// stops at their first takeover, since what the redraw gives them is the other half of a swap.
fn Part.days_measured(self, month: YearMonth) -> List<Date> {
  claim every day: Date { result.has(day) == @is_measured_on(day, month) }

  loss = @latest_loss_by(month) else return []
  last = min(loss, @took_over_on.keys().min() else loss)
  proof measures_as_far_as(last, loss, self)
  (@lost_on.keys() + @took_over_on.keys()).filter(day => day <= last)
}

// Another redraw may have added to a route between this one's start and a loss, so the old route
// is the best that the collector had.
fn Change.old_route(self, collector: Str, incomes: Incomes) -> Int {
  spec book = incomes.routes.book
  proved require @is_true_of(book)
  claim is_old_route(result, collector, @redraw, incomes.month, book)

  days = @parts[collector].days_measured(incomes.month)
  spec month = incomes.month
  proof measures_on_each_day(self, collector, month, book)

  var best = incomes.of(collector, measured_on: @began)
  for at, day in days {
    invariant best >= route_income(book, collector, month, @began)
    invariant every each in days[..at] { best >= route_income(book, collector, month, each) }
    invariant best == route_income(book, collector, month, @began)
      or any each in days { best == route_income(book, collector, month, each) }

    best = max(best, incomes.of(collector, measured_on: day))
  }

  best
}

fn Change.award(self, incomes: Incomes, awarded: Map<Text, Int>, day: Date) -> Award {
  spec book = incomes.routes.book
  proved require @is_true_of(book)
  claim result.month == incomes.month and result.is_due == (incomes.month.last_day() <= day)
  claim result.is_allowed(@redraw, book)
  claim every line in result.lines {
    line.standing.income
      == route_income(book, line.standing.collector, incomes.month, none)
        + (awarded.get(line.standing.collector) else 0)
  }

  month = incomes.month
  all = top_up(@standings(incomes, awarded))
  prove all.all_distinct(line => line.standing.collector)
  lines = all.filter(line => line.from_collectors != 0 or line.from_fund != 0)
  Award { month, redraw: @redraw.name, is_due: month.last_day() <= day, lines }
}

fn Change.standings(self, incomes: Incomes, awarded: Map<Text, Int>) -> List<Standing> {
  spec book = incomes.routes.book
  proved require @is_true_of(book)
  claim every standing in result { is_party_to(standing, @redraw, incomes.month, book) }
  claim result.all_distinct(standing => standing.collector)
  claim every standing in result {
    standing.income
      == route_income(book, standing.collector, incomes.month, none)
        + (awarded.get(standing.collector) else 0)
  }

  (month, rules) = (incomes.month, incomes.routes.book.rules)
  collectors = @parts.keys().sorted()
  var standings = List<Standing>()
  for at, collector in collectors {
    invariant standings.size == at
      and every i, standing in standings { standing.collector == collectors[i] }

    part = @parts[collector]
    floor = part.floor_in(month, rules)
    standings.push(Standing {
      collector,
      old_route: @old_route(collector, incomes),
      income: incomes.of(collector) + (awarded.get(collector) else 0),
      floor_percent: floor.percent,
      floor_rupees: floor.rupees,
      contributes: part.has_taken_over_by(month) and rules.compensation_from == :gainers,
    })
  }

  standings
}
