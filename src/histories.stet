// One building's handovers in order of date, and which of them are returns.
part history_rules

import time { Date, YearMonth }
import ./book { Book, Building, Handover, gains_by, handovers_in, loses_by }

pub data Step {
  handover: Handover,
  from: Text,      // Who had the building until then, which may be the collector who it's to.
  arrival: Size?,  // The position of the step by which they had got it.
  undoes: Size?,   // For a return, the position of the step that it undoes.
  origin: Date,    // For a return, that step's origin, and otherwise its own day.
}

// `handovers` are all of the building's own, in any order.
pub fn history_of(building: Building, handovers: [Handover], floor_count: Size) -> List<Step> {
  var steps = List<Step>(), arrival: Size? = none
  for at, handover in handovers.sorted_by(each => each.on) {
    from = if steps.last() is some(last) { last.handover.to } else { building.first_collector }
    undoes = find_undone(handover, steps, arrival, floor_count)
    origin = if undoes is some(given) { steps[given].origin } else { handover.on }
    steps.push(Step { handover, from, arrival, undoes, origin })
    if from != handover.to { arrival = at }
  }

  steps
}

// If `back` is a return, gives the position of the step that it undoes. The holder may undo their
// `arrival`. If that was a return, they may also undo whatever they could have before they lost the
// building. That's always earlier, so once one term has run out, so have the rest.
fn find_undone(back: Handover, steps: [Step], arrival: Size?, floor_count: Size) -> Size? {
  var at = try arrival
  loop {
    given = steps[at].handover
    if months_between(given.on, back.on) >= term_length(given.on, floor_count) { return none }
    if back.to == steps[at].from { return at }
    loss = try steps[at].undoes
    at = try steps[loss].arrival
  }
}

// The number of calendar months for which a loss on this day is protected, including its own.
pub fn term_length(day: Date, floor_count: Size) -> Int {
  if day.day == 1 or floor_count == 0 { floor_count } else { floor_count + 1 }
}

pub fn months_between(first: Date, last: Date) -> Int {
  first.year_month().months_until(last.year_month())
}
