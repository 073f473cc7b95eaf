// Why the tally keeps the rules in redraw_rules.stet.
part of redraws

spec fn are_moves_of(moves: [Move], book: Book) -> Bool {
  (every move in moves { move.is_true_of(book) })
    and (every handover in handovers_in(book.redraws) {
      any move in moves { move.handover == handover }
    })
    and every i in 0..moves.size {
      every j in i..moves.size { moves[i].handover.on <= moves[j].handover.on }
    }
}

spec fn Move.is_true_of(self, book: Book) -> Bool {
  handovers_in(book.redraws).has(@handover)
    and gains_by(@handover, @handover.to, book) == (@from != @handover.to)
    and every name: Text {
      loses_by(@handover, name, book) == (name == @from and @from != @handover.to)
    }
}

spec fn times_moved(moves: [Move], handover: Handover) -> Int {
  moves.count(move => move.handover == handover)
}

// Each of these moves is in the redraw that's noted for its building and origin.
spec fn Tally.has_origins(self, done: [Move]) -> Bool {
  every move in done {
    @origins.get(move.key()) is some(at)
      and at < @redraws.size
      and @redraws[at].handovers.has(move.handover)
  }
}

spec fn are_unbroken_by(redraws: [Redraw], day: Date, floor_count: Int) -> Bool {
  every redraw in redraws {
    is_unbroken(redraw.handovers, floor_count) and every each in redraw.handovers { each.on <= day }
  }
}

// The move has gone into the redraw at this position, and nothing else has changed.
spec fn Tally.has_added_at(self, to: Int, move: Move, before: Tally) -> Bool {
  0 <= to < @redraws.size
    and @floor_count == before.floor_count
    and @redraws.size == before.redraws.size
    and (every at, redraw in before.redraws {
      @redraws[at].handovers
        == if at == to { redraw.handovers + [move.handover] } else { redraw.handovers }
    })
    and every key: (Text, Date) {
      @origins.get(key) == if key == move.key() { to } else { before.origins.get(key) }
    }
}

proof fn keeps_origins(before: Tally, after: Tally, done: [Move], move: Move, to: Int) {
  require after.has_added_at(to, move, before), before.has_origins(done)
  require every each in done {
    each.key() != move.key() or before.origins.get(move.key()) == to
  }

  claim after.has_origins(done + [move])
}

proof fn keeps_unbroken(before: Tally, after: Tally, move: Move, to: Int) {
  require after.has_added_at(to, move, before)
  require are_unbroken_by(before.redraws, move.handover.on, before.floor_count)

  spec handovers = before.redraws[to].handovers

  require handovers.is_empty() or any near in handovers {
    months_between(near.on, move.handover.on) <= term_length(near.on, before.floor_count)
  }

  claim are_unbroken_by(after.redraws, move.handover.on, after.floor_count)
}
