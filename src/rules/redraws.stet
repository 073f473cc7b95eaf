// What the redraws must be like once they're counted, in terms of the book. These are only for
// claims, and mustn't use the tally, which is what they judge.
part of redraws

pub spec fn are_counted_from(redraws: [Redraw], book: Book) -> Bool {
  (every handover: Handover {
    times_in(redraws, handover) == times_in(book.redraws, handover)
  })
    and have_their_returns(redraws, book)
    and every redraw in redraws {
      is_unbroken(redraw.handovers, book.rules.floor_percents.size)
    }
}

spec fn times_in(redraws: [Redraw], handover: Handover) -> Int {
  redraws.sum(redraw => redraw.handovers.count(each => each == handover))
}

spec fn have_their_returns(redraws: [Redraw], book: Book) -> Bool {
  every back in handovers_in(book.redraws) {
    if undone_by(back, book) is some(given) { are_together(given, back, redraws) }
  }
}

spec fn are_together(one: Handover, another: Handover, redraws: [Redraw]) -> Bool {
  any redraw in redraws { redraw.handovers.has(one) and redraw.handovers.has(another) }
}

// Each month between two of the handovers is in the term of one of them.
spec fn is_unbroken(handovers: [Handover], floor_count: Int) -> Bool {
  every month: YearMonth {
    if (any one in handovers { one.on.year_month() < month })
        and any one in handovers { month < one.on.year_month() } {
      any one in handovers { is_in_term(month, one.on, floor_count) }
    }
  }
}
