// What an award may do, in terms of the book. These are only for claims, and mustn't use the
// rosters or the changes, which are what they judge.
part of compensation

// `redraws` are the book's, as they count.
pub spec fn are_allowed(awards: [Award], redraws: [Redraw], book: Book) -> Bool {
  every award in awards {
    any redraw in redraws { award.is_allowed(redraw, book) }
  }
}

spec fn Award.is_allowed(self, redraw: Redraw, book: Book) -> Bool {
  redraw.name == @redraw
    and @lines.all_distinct(line => line.standing.collector)
    and every line in @lines {
      is_fair(line) and is_party_to(line.standing, redraw, @month, book)
    }
}

// Only someone who has taken over a building in this redraw by the end of the month contributes,
// and only if the rules say so. Only someone who lost one has a floor, which is one of the rules'
// and is temporary. They have the rules' floor in rupees in just the months of a loss's term.
spec fn is_party_to(standing: Standing, redraw: Redraw, month: YearMonth, book: Book) -> Bool {
  Standing { collector, old_route, floor_percent, floor_rupees, contributes, .. } = standing
  floors = book.rules.floor_percents
  may_pay = book.rules.compensation_from == :gainers and any handover in redraw.handovers {
    gains_by(handover, collector, book) and handover.on <= month.last_day()
  }

  is_protected = floors.has(floor_percent) and any handover in redraw.handovers {
    loses_by(handover, collector, book)
      and 0 <= handover.on.year_month().months_until(month) <= floors.size
  }

  has_term = any handover in redraw.handovers {
    loses_by(handover, collector, book) and is_in_term(month, handover.on, floors.size)
  }

  (may_pay or not contributes)
    and (is_protected or floor_percent == 0)
    and floor_rupees == (if has_term { book.rules.floor_rupees } else { 0 })
    and is_old_route(old_route, collector, redraw, month, book)
}

// The old route is the best of those that it's measured on.
spec fn is_old_route(rupees: Int, name: Str, redraw: Redraw, month: YearMonth, book: Book) -> Bool {
  (any day: Date {
    is_measured_on(day, name, redraw, month, book)
      and rupees == route_income(book, name, month, day)
  })
    and every day: Date {
      if is_measured_on(day, name, redraw, month, book) {
        rupees >= route_income(book, name, month, day)
      }
    }
}

// It's measured just before the redraw's first handover, and before each of the collector's own as
// far as their latest loss, unless the redraw had already given them a building.
spec fn is_measured_on(day: Date, name: Str, redraw: Redraw, month: YearMonth, book: Book) -> Bool {
  opaque
  handovers = redraw.handovers
  day == handovers.map(handover => handover.on).min()
    or ((any own in handovers {
      own.on == day and (loses_by(own, name, book) or gains_by(own, name, book))
    })
      and (any loss in handovers {
        loses_by(loss, name, book) and day <= loss.on <= month.last_day()
      })
      and every gain in handovers { not gains_by(gain, name, book) or day <= gain.on })
}

// Each line's income is its route's, plus what that month's earlier awards gave or took.
pub spec fn have_true_incomes(awards: [Award], book: Book) -> Bool {
  every at, award in awards {
    every line in award.lines {
      name = line.standing.collector
      line.standing.income
        == route_income(book, name, award.month, none) + awarded_in(awards[..at], award.month, name)
    }
  }
}

spec fn awarded_in(awards: [Award], month: YearMonth, name: Str) -> Int {
  awards.sum(award => if award.month == month { awarded_by(award.lines, name) } else { 0 })
}

spec fn awarded_by(lines: [Line], name: Str) -> Int {
  lines.sum(line => if line.standing.collector == name {
    line.from_collectors + line.from_fund
  } else {
    0
  })
}
