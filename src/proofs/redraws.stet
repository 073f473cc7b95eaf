// Why the tally keeps the rules in rules/redraws.stet.
part of redraws

spec fn are_moves_of(moves: [Move], book: Book) -> Bool {
  (every move in moves { move.is_true_of(book) })
    and (every handover in handovers_in(book.redraws) {
      any move in moves { move.handover == handover }
    })
    and moves.all_distinct(move => move.handover)
    and every i in 0..moves.size {
      every j in i..moves.size { moves[i].handover.on <= moves[j].handover.on }
    }
}

spec fn Move.is_true_of(self, book: Book) -> Bool {
  handovers_in(book.redraws).has(@handover)
    and is_given_by(@handover, @from, book)
    and @origin == origin_of(@handover, book)
}

spec fn times_moved(moves: [Move], handover: Handover) -> Int {
  moves.count(move => move.handover == handover)
}

// Each of these moves is in the redraw that's noted for its building and origin.
spec fn Tally.has_origins(self, done: [Move]) -> Bool {
  every move in done {
    @origins.get(move.key()) is some(at)
      and at < @redraws.size
      and @redraws[at].handovers.has(move.handover)
  }
}

spec fn are_unbroken_by(redraws: [Redraw], day: Date, floor_count: Int) -> Bool {
  every redraw in redraws {
    is_unbroken(redraw.handovers, floor_count) and every each in redraw.handovers { each.on <= day }
  }
}

// The first day's term has every month until the last day's.
spec fn leaves_no_gap(first: Date, last: Date, floor_count: Int) -> Bool {
  every month: YearMonth {
    if first.year_month() <= month < last.year_month() { is_in_term(month, first, floor_count) }
  }
}

// The move has gone into the redraw at this position, and nothing else has changed.
spec fn Tally.has_added_at(self, to: Int, move: Move, before: Tally) -> Bool {
  0 <= to < @redraws.size
    and @floor_count == before.floor_count
    and @redraws.size == before.redraws.size
    and (every at, redraw in before.redraws {
      @redraws[at].handovers
        == if at == to { redraw.handovers + [move.handover] } else { redraw.handovers }
    })
    and every key: (Text, Date) {
      @origins.get(key) == if key == move.key() { to } else { before.origins.get(key) }
    }
}

proof fn keeps_origins(before: Tally, after: Tally, done: [Move], move: Move, to: Int) {
  require after.has_added_at(to, move, before), before.has_origins(done)
  require every each in done {
    each.key() != move.key() or before.origins.get(move.key()) == to
  }

  claim after.has_origins(done + [move])
}

proof fn keeps_unbroken(before: Tally, after: Tally, move: Move, to: Int) {
  require after.has_added_at(to, move, before)
  require are_unbroken_by(before.redraws, move.handover.on, before.floor_count)

  spec handovers = before.redraws[to].handovers

  require handovers.is_empty()
    or any near in handovers { leaves_no_gap(near.on, move.handover.on, before.floor_count) }

  claim are_unbroken_by(after.redraws, move.handover.on, after.floor_count)
}

// A return is in the term of a handover with its key, and any other move is the first with its own.
proof fn goes_with_its_origin(tally: Tally, moves: [Move], at: Int, book: Book) {
  require book.is_unambiguous(), are_moves_of(moves, book), 0 <= at < moves.size
  require tally.has_origins(moves[..at]), tally.floor_count == book.rules.floor_percents.size

  spec move = moves[at]
  claim if move.is_return() {
    tally.origins.get(move.key()) is some(to)
      and to < tally.redraws.size
      and any near in tally.redraws[to].handovers {
        leaves_no_gap(near.on, move.handover.on, tally.floor_count)
      }
  } else {
    every each in moves[..at] { each.key() != move.key() }
  }

  if undone_by(move.handover, book) is some(given) {
    prove any each in moves[..at] { each.handover == given and each.key() == move.key() }
    prove leaves_no_gap(given.on, move.handover.on, tally.floor_count)
  }
}

proof fn keeps_returns(tally: Tally, moves: [Move], book: Book) {
  require are_moves_of(moves, book), tally.has_origins(moves)
  claim have_their_returns(tally.redraws, book)
}
