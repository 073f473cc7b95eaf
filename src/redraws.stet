// Which redraw each handover counts in for compensation, which isn't always the one that lists it.
part rules/redraws, proofs/redraws

import graph
import time { Date, YearMonth }
import ./book { Book, Handover, Name, Redraw, handovers_in }
import ./histories { is_given_by, origin_of, undone_by }
import ./routes { Routes }
import ./terms { Term, is_in_term }

// A handover, with the redraw that lists it, and the `from` and `origin` of its step.
data Move { handover: Handover, listed_in: Text, from: Text, origin: Date }

// The redraws as they count, as far as some day.
data Tally {
  floor_count: Size,
  redraws: List<Redraw> = [],                // Each has its handovers in order of date.
  latest: Map<Text, Size> = Map(),           // By listed name, the position of its latest redraw.
  origins: Map<(Text, Date), Size> = Map(),  // By building and origin, the redraw's position.
}

// Returns the redraws as they count, in order of their first day and then of all their names. No
// day depends on the ones after it, so a later handover can't change a month that has ended.
pub fn counted_redraws(routes: Routes) -> List<Redraw> {
  claim are_counted_from(result, routes.book)
  claim every redraw in result {
    every handover in redraw.handovers { handovers_in(routes.book.redraws).has(handover) }
  }

  var tally = Tally { floor_count: routes.book.rules.floor_percents.size }
  moves = moves_of(routes)
  for at, move in moves {
    invariant every handover: Handover {
      times_in(tally.redraws, handover) == times_moved(moves[..at], handover)
    }

    invariant if at == 0 {
      tally.redraws.is_empty()
    } else {
      are_unbroken_by(tally.redraws, moves[at - 1].handover.on, tally.floor_count)
    }

    // So a return is in the same redraw as the handover that it undoes.
    invariant tally.has_origins(moves[..at])

    if tally.redraw_for(move) is none { tally.begin_redraws(move.handover.on, moves[at..]) }
    spec before = tally
    tally.add(move)
    spec to = before.redraw_for(move) else 0
    proof goes_with_its_origin(before, moves, at, routes.book)
    proof keeps_origins(before, tally, moves[..at], move, to)
    proof keeps_unbroken(before, tally, move, to)
  }

  proof keeps_returns(tally, moves, routes.book)
  tally.redraws
}

// They're in order of date, and then of their redraw's name.
fn moves_of(routes: Routes) -> List<Move> {
  claim are_moves_of(result, routes.book)
  claim every handover: Handover {
    times_moved(result, handover) == times_in(routes.book.redraws, handover)
  }

  var moves = List<Move>()
  for at, redraw in routes.book.redraws {
    spec earlier = routes.book.redraws[..at]

    invariant every move in moves { move.is_true_of(routes.book) }
    invariant every each: Handover { times_moved(moves, each) == times_in(earlier, each) }
    invariant moves.map(move => move.handover) == handovers_in(earlier)

    for done, handover in redraw.handovers {
      invariant every move in moves { move.is_true_of(routes.book) }
      invariant moves.map(move => move.handover) == handovers_in(earlier) + redraw.handovers[..done]
      invariant every each: Handover {
        times_moved(moves, each)
          == times_in(earlier, each) + redraw.handovers[..done].count(one => one == each)
      }

      step = routes.step_of(handover)
      moves.push(Move { handover, listed_in: redraw.name, from: step.from, origin: step.origin })
    }
  }

  prove every handover in handovers_in(routes.book.redraws) {
    times_in(routes.book.redraws, handover) > 0
  }

  prove every handover in handovers_in(routes.book.redraws) {
    any move in moves { move.handover == handover }
  }

  prove moves.map(move => move.handover) == handovers_in(routes.book.redraws)
  prove moves.all_distinct(move => move.handover)
  moves.sorted_by(move => (move.handover.on, move.listed_in[..]))
}

// Groups the names of the redraws that these moves begin, so that those in which one collector
// loses or takes over a building are together. The moves must be in order of name. So is each
// group, and the groups are in order of all their names.
fn linked_names(moves: [Move]) -> List<List<Text>> {
  listings = moves.chunks_by(move => move.listed_in[..])
  var linked = graph.UnionFind(), first_with = Map<Text, Size>()
  for at, listing in listings {
    for move in listing {
      if move.from == move.handover.to { continue }
      _ = linked.union(at, first_with.get_or_insert(move.from, at))
      _ = linked.union(at, first_with.get_or_insert(move.handover.to, at))
    }
  }

  var groups = Map<Size, List<Text>>()
  for at, listing in listings {
    groups.get_or_insert(linked.find(at), []).push(listing[0].listed_in)
  }

  groups.values().sorted_by(names => names.join(" + "))
}

// Hundreds of redraws may be joined, and the name is on every row of their compensation.
fn joint_name(names: [Text]) -> Name {
  if names.size < 4 { names.join(" + ") } else { "{names[0]} + {names.size - 1} more" }
}

// Returns none if the move has to begin a redraw.
fn Tally.redraw_for(self, move: Move) -> Size? {
  if move.is_return() { return @origins[move.key()] }
  at = try @latest.get(move.listed_in)
  if is_over(@redraws[at], move.handover.on, @floor_count) { none } else { at }
}

// Begins all the redraws that this day's moves need. `remaining` starts with those moves.
fn Tally.begin_redraws(edit self, day: Date, remaining: [Move]) {
  claim @floor_count == old @floor_count and identical(@origins, old @origins)
  claim (old @redraws).is_prefix_of(@redraws)
  claim every at in (old @redraws).size..@redraws.size { @redraws[at].handovers.is_empty() }
  claim every each: Handover { times_in(@redraws, each) == times_in(old @redraws, each) }

  of_day = remaining[..remaining.partition_point(move => move.handover.on == day)]
  for names in linked_names(of_day.filter(move => @redraw_for(move) is none)) {
    for name in names { @latest[name] = @redraws.size }
    @redraws.push(Redraw { name: joint_name(names), handovers: [] })
  }
}

fn Tally.add(edit self, move: Move) {
  claim (old self).redraw_for(move) is some(to) and @has_added_at(to, move, old self)
  claim every each: Handover {
    times_in(@redraws, each)
      == times_in(old @redraws, each) + (if each == move.handover { 1 } else { 0 })
  }

  redraw = @redraw_for(move) else panic("its redraw has begun")
  @redraws[redraw].handovers.push(move.handover)
  @origins[move.key()] = redraw
}

fn Move.is_return(self) -> Bool { @origin < @handover.on }

// A return has the same key as the handover that it undoes.
fn Move.key(self) -> (Text, Date) { (@handover.building, @origin) }

// Whether a whole month before `day` is in none of the redraw's terms. No term ends later than its
// last handover's.
fn is_over(redraw: Redraw, day: Date, floor_count: Size) -> Bool {
  redraw.handovers.last() is some(last)
    and day.year_month().plus_months(-1) is some(previous)
    and Term { began: last.on, floor_count }.is_over_by(previous)
}
