// What the redraws must be like once they're counted, in terms of the book. These are only for
// claims, and mustn't use the tally, which is what they judge.
part of redraws

pub spec fn are_counted_from(redraws: [Redraw], book: Book) -> Bool {
  (every handover: Handover {
    times_in(redraws, handover) == times_in(book.redraws, handover)
  })
    and have_their_returns(redraws, book)
    and every redraw in redraws {
      is_unbroken(redraw.handovers, book.rules.floor_percents.size)
    }
}

spec fn times_in(redraws: [Redraw], handover: Handover) -> Int {
  redraws.sum(redraw => redraw.handovers.count(each => each == handover))
}

spec fn have_their_returns(redraws: [Redraw], book: Book) -> Bool {
  every given in handovers_in(book.redraws) {
    every back in handovers_in(book.redraws) {
      if is_return(back, given, book) { are_together(given, back, redraws) }
    }
  }
}

spec fn are_together(one: Handover, another: Handover, redraws: [Redraw]) -> Bool {
  any redraw in redraws { redraw.handovers.has(one) and redraw.handovers.has(another) }
}

// `given` is the handover by which the holder got the building, and `back` undoes it in its term.
spec fn is_return(back: Handover, given: Handover, book: Book) -> Bool {
  back.building == given.building
    and given.on < back.on
    and is_in_term(back.on.year_month(), given.on, book.rules.floor_percents.size)
    and loses_by(given, back.to, book)
    and every other in handovers_in(book.redraws) {
      if other.building == given.building and given.on < other.on < back.on {
        not gains_by(other, other.to, book)
      }
    }
}

// Each month between two of the handovers is in the term of one of them.
spec fn is_unbroken(handovers: [Handover], floor_count: Int) -> Bool {
  every month: YearMonth {
    if (any one in handovers { one.on.year_month() < month })
        and any one in handovers { month < one.on.year_month() } {
      any one in handovers { is_in_term(month, one.on, floor_count) }
    }
  }
}

// There's a floor for each full month, and the rest of a month that has begun uses the first.
pub spec fn is_in_term(month: YearMonth, day: Date, floor_count: Int) -> Bool {
  months_since = day.year_month().months_until(month)
  full_months = if day.day == 1 { months_since + 1 } else { months_since }
  months_since >= 0 and max(full_months, 1) <= floor_count
}
