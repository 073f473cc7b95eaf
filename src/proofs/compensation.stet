// Why the changes and the awards keep the rules in rules/compensation.stet.
part of compensation

spec fn Change.is_true_of(self, book: Book) -> Bool {
  @began == @redraw.handovers.map(handover => handover.on).min()
    and are_parts_in(@parts, @redraw, book)
    and has_parts_for(@parts, @redraw.handovers, book)
}

spec fn are_parts_in(parts: Map<Text, Part>, redraw: Redraw, book: Book) -> Bool {
  every name, part in parts {
    every day in part.took_over_on {
      any handover in redraw.handovers { handover.on == day and gains_by(handover, name, book) }
    }
      and every day in part.lost_on {
        any handover in redraw.handovers { handover.on == day and loses_by(handover, name, book) }
      }
  }
}

// No loss or takeover is left out.
spec fn has_parts_for(parts: Map<Text, Part>, handovers: [Handover], book: Book) -> Bool {
  every handover in handovers {
    every name: Text {
      (not loses_by(handover, name, book)
          or (parts.get(name) is some(part) and part.lost_on.has(handover.on)))
        and (not gains_by(handover, name, book)
          or (parts.get(name) is some(part) and part.took_over_on.has(handover.on)))
    }
  }
}

spec fn Part.is_measured_on(self, day: Date, month: YearMonth) -> Bool {
  (@lost_on.has(day) or @took_over_on.has(day))
    and (any loss in @lost_on { day <= loss <= month.last_day() })
    and every takeover in @took_over_on { day <= takeover }
}

proof fn measures_as_the_book_does(
  change: Change,
  name: Str,
  day: Date,
  month: YearMonth,
  book: Book,
) {
  require change.is_true_of(book), change.parts.has(name)

  spec redraw = change.redraw
  spec part = change.parts[name]
  claim is_measured_on(day, name, redraw, month, book)
    == (day == change.began or part.is_measured_on(day, month))

  prove every on: Date {
    part.lost_on.has(on)
      == any own in redraw.handovers { own.on == on and loses_by(own, name, book) }
  }

  prove every on: Date {
    part.took_over_on.has(on)
      == any own in redraw.handovers { own.on == on and gains_by(own, name, book) }
  }
}

proof fn measures_on_each_day(change: Change, name: Str, month: YearMonth, book: Book) {
  require change.is_true_of(book), change.parts.has(name)
  claim every day: Date {
    is_measured_on(day, name, change.redraw, month, book)
      == (day == change.began or change.parts[name].is_measured_on(day, month))
  } by {
    measures_as_the_book_does(change, name, day, month, book)
  }
}

// The days up to `last` are those that aren't after the loss or any takeover, and the joined list
// has just the collector's own handovers.
proof fn measures_as_far_as(last: Date, loss: Date, part: Part) {
  require last == min(loss, part.took_over_on.keys().min() else loss)
  claim every day: Date {
    (day <= last) == (day <= loss and every takeover in part.took_over_on { day <= takeover })
  }

  claim every day: Date {
    (part.lost_on.keys() + part.took_over_on.keys()).has(day)
      == (part.lost_on.has(day) or part.took_over_on.has(day))
  }
}

proof fn one_more_award(earlier: [Award], award: Award, book: Book) {
  require have_true_incomes(earlier, book)
  require every line in award.lines {
    line.standing.income
      == route_income(book, line.standing.collector, award.month, none)
        + awarded_in(earlier, award.month, line.standing.collector)
  }

  claim have_true_incomes(earlier + [award], book)
}

proof fn months_are_apart(earlier: [Award], added: [Award], month: YearMonth, book: Book) {
  require have_true_incomes(earlier, book), have_true_incomes(added, book)
  require earlier.all(award => award.month != month), added.all(award => award.month == month)
  claim have_true_incomes(earlier + added, book)

  prove every name: Text { awarded_in(earlier, month, name) == 0 }
}
