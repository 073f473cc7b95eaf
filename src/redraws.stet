// Which redraw each handover counts in for compensation, which isn't always the one that lists it.
import graph
import time { Date }
import ./book { Handover, Redraw }
import ./routes { Routes }

// A handover, with the redraw that lists it and whoever had the building until then.
data Move { handover: Handover, listed_in: Text, from: Text }

// How a building's holder got it. `redraw` is a position in the tally.
data Arrival { from: Text, on: Date, redraw: Size }

// The redraws as they count, as far as some day.
data Tally {
  floor_count: Size,
  redraws: List<Redraw> = [],            // Each has its handovers in order of date.
  latest: Map<Text, Size> = Map(),       // By listed name, the position of its latest redraw.
  arrivals: Map<Text, Arrival> = Map(),  // By building.
}

// Returns the redraws as they count. Each day is decided from the days before it, so a later
// handover can't change a month that has ended.
pub fn counted_redraws(routes: Routes) -> List<Redraw> {
  var tally = Tally { floor_count: routes.book.rules.floor_percents.size }
  moves = moves_of(routes)
  for of_day in moves.chunks_by(move => move.handover.on) {
    beginning = of_day.filter(move => tally.redraw_for(move) is none)
    for names in linked_names(beginning) { tally.begin(names) }
    for move in of_day { tally.add(move) }
  }

  tally.redraws
}

// They're in order of date, and then of their redraw's name.
fn moves_of(routes: Routes) -> List<Move> {
  moves = routes.book.redraws.flat_map(redraw => redraw.handovers.map(handover => {
    Move { handover, listed_in: redraw.name, from: routes.collector_before(handover) }
  }))

  moves.sorted_by(move => (move.handover.on, move.listed_in[..]))
}

// Groups the names of the redraws that these moves begin, so that those in which one collector
// loses or takes over a building are together. The moves must be in order of name, and so is the
// result.
fn linked_names(moves: [Move]) -> List<List<Text>> {
  listings = moves.chunks_by(move => move.listed_in[..])
  var linked = graph.UnionFind(), first_with = Map<Text, Size>()
  for at, listing in listings {
    for move in listing {
      if move.from == move.handover.to { continue }
      _ = linked.union(at, first_with.get_or_insert(move.from, at))
      _ = linked.union(at, first_with.get_or_insert(move.handover.to, at))
    }
  }

  var groups = Map<Size, List<Text>>()
  for at, listing in listings {
    groups.get_or_insert(linked.find(at), []).push(listing[0].listed_in)
  }

  groups.values()
}

// Returns none if the move has to begin a redraw.
fn Tally.redraw_for(self, move: Move) -> Size? {
  if @arrivals.get(move.handover.building) is some(arrival)
      and arrival.is_undone_by(move.handover, @floor_count) {
    return arrival.redraw
  }

  at = try @latest.get(move.listed_in)
  if is_over(@redraws[at], move.handover.on, @floor_count) { none } else { at }
}

// Begins one redraw for all of these listed ones.
fn Tally.begin(edit self, names: [Text]) {
  for name in names { @latest[name] = @redraws.size }
  @redraws.push(Redraw { name: names.join(" + "), handovers: [] })
}

fn Tally.add(edit self, move: Move) {
  Move { handover, from, .. } = move
  redraw = @redraw_for(move) else panic("its redraw has begun")
  @redraws[redraw].handovers.push(handover)
  if from != handover.to {
    @arrivals[handover.building] = Arrival { from, on: handover.on, redraw }
  }
}

// Whether the building's next handover is a return.
fn Arrival.is_undone_by(self, handover: Handover, floor_count: Size) -> Bool {
  handover.to == @from and months_between(@on, handover.on) < term_length(@on, floor_count)
}

// Whether a whole month before `day` is in none of the redraw's terms. No term ends later than its
// last handover's.
fn is_over(redraw: Redraw, day: Date, floor_count: Size) -> Bool {
  redraw.handovers.last() is some(last)
    and months_between(last.on, day) > term_length(last.on, floor_count)
}

// The number of calendar months for which a loss on this day is protected, including its own.
fn term_length(day: Date, floor_count: Size) -> Int {
  if day.day == 1 or floor_count == 0 { floor_count } else { floor_count + 1 }
}

fn months_between(first: Date, last: Date) -> Int {
  first.year_month().months_until(last.year_month())
}
