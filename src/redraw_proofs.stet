// Why the tally keeps the rules in redraw_rules.stet.
part of redraws

spec fn are_moves_of(moves: [Move], book: Book) -> Bool {
  (every move in moves { move.is_true_of(book) })
    and (every handover in handovers_in(book.redraws) {
      any move in moves { move.handover == handover }
    })
    and every i in 0..moves.size {
      every j in i..moves.size { moves[i].handover.on <= moves[j].handover.on }
    }
}

spec fn Move.is_true_of(self, book: Book) -> Bool {
  handovers_in(book.redraws).has(@handover)
    and gains_by(@handover, @handover.to, book) == (@from != @handover.to)
    and every name: Text {
      loses_by(@handover, name, book) == (name == @from and @from != @handover.to)
    }
}

spec fn times_moved(moves: [Move], handover: Handover) -> Int {
  moves.count(move => move.handover == handover)
}

// Each building's arrival is the latest of these moves in which it changed hands.
spec fn Tally.has_arrivals(self, done: [Move]) -> Bool {
  (every building, arrival in @arrivals {
    Arrival { move, redraw } = arrival
    done.has(move)
      and move.handover.building == building
      and move.from != move.handover.to
      and redraw < @redraws.size
      and @redraws[redraw].handovers.has(move.handover)
  })
    and every move in done {
      move.from == move.handover.to
        or (@arrivals.get(move.handover.building) is some(arrival)
          and move.handover.on <= arrival.move.handover.on)
    }
}

spec fn have_returns_of(redraws: [Redraw], done: [Move], book: Book) -> Bool {
  every given in handovers_in(book.redraws) {
    every back in done {
      if is_return(back.handover, given, book) { are_together(given, back.handover, redraws) }
    }
  }
}

spec fn are_unbroken_by(redraws: [Redraw], day: Date, floor_count: Int) -> Bool {
  every redraw in redraws {
    is_unbroken(redraw.handovers, floor_count) and every each in redraw.handovers { each.on <= day }
  }
}

// The move has gone into the redraw at this position, and nothing else has changed.
spec fn Tally.has_added_at(self, to: Int, move: Move, before: Tally) -> Bool {
  0 <= to < @redraws.size
    and @floor_count == before.floor_count
    and @redraws.size == before.redraws.size
    and (every at, redraw in before.redraws {
      @redraws[at].handovers
        == if at == to { redraw.handovers + [move.handover] } else { redraw.handovers }
    })
    and every building: Text {
      if building == move.handover.building and move.from != move.handover.to {
        @arrivals.get(building) is some(arrival) and arrival.move == move and arrival.redraw == to
      } else {
        @arrivals.get(building) == before.arrivals.get(building)
      }
    }
}

proof fn keeps_arrivals(before: Tally, after: Tally, done: [Move], move: Move, to: Int) {
  require after.has_added_at(to, move, before), before.has_arrivals(done)
  require every each in done { each.handover.on <= move.handover.on }
  claim after.has_arrivals(done + [move])
}

proof fn keeps_unbroken(before: Tally, after: Tally, move: Move, to: Int) {
  require after.has_added_at(to, move, before)
  require are_unbroken_by(before.redraws, move.handover.on, before.floor_count)

  spec handovers = before.redraws[to].handovers

  require handovers.is_empty() or any near in handovers {
    months_between(near.on, move.handover.on) <= term_length(near.on, before.floor_count)
  }

  claim are_unbroken_by(after.redraws, move.handover.on, after.floor_count)
}

proof fn keeps_returns(before: Tally, after: Tally, moves: [Move], at: Int, to: Int, book: Book) {
  require book.is_unambiguous(), are_moves_of(moves, book), 0 <= at < moves.size
  require before.has_arrivals(moves[..at]), before.floor_count == book.rules.floor_percents.size
  require after.has_added_at(to, moves[at], before),
    have_returns_of(before.redraws, moves[..at], book)

  spec back = moves[at].handover

  require if before.arrivals.get(back.building) is some(arrival) {
    not arrival.move.is_undone_by(back, before.floor_count) or to == arrival.redraw
  }

  claim have_returns_of(after.redraws, moves[..at + 1], book)

  prove every given in handovers_in(book.redraws) {
    if is_return(back, given, book) { are_together(given, back, after.redraws) }
  } by {
    if is_return(back, given, book) and moves[..at].all(move => move.handover != back) {
      finds_the_return(before, moves, at, given, book)
      prove after.redraws[to].handovers.has(given) and after.redraws[to].handovers.has(back)
    }
  }
}

proof fn finds_the_return(tally: Tally, moves: [Move], at: Int, given: Handover, book: Book) {
  require book.is_unambiguous(), are_moves_of(moves, book), 0 <= at < moves.size
  require tally.has_arrivals(moves[..at]), tally.floor_count == book.rules.floor_percents.size
  require handovers_in(book.redraws).has(given),
    moves[..at].all(move => move.handover != moves[at].handover)

  spec back = moves[at].handover
  claim if is_return(back, given, book) {
    tally.arrivals.get(back.building) is some(arrival)
      and arrival.move.handover == given
      and arrival.move.is_undone_by(back, tally.floor_count)
  }

  if is_return(back, given, book) {
    prove any move in moves[..at] {
      move.handover == given and move.from == back.to and move.from != given.to
    }

    prove tally.arrivals.has(back.building)
    arrival = tally.arrivals[back.building]
    prove given.on <= arrival.move.handover.on <= back.on
    prove arrival.move.is_true_of(book)
    prove arrival.move.handover.on < back.on
    prove arrival.move.handover == given
  }
}
