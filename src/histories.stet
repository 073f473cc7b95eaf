// One building's handovers in order of date, and which of them are returns.
part rules/histories, proofs/histories

import time { Date }
import ./book { Book, Building, Handover, gains_by, handovers_in, is_left_with, loses_by }
import ./terms { Term, is_in_term }

pub data Step {
  handover: Handover,
  from: Text,      // Who had the building until then, which may be the collector who it's to.
  arrival: Size?,  // The position of the step by which they had got it.
  undoes: Size?,   // For a return, the position of the step that it undoes.
  origin: Date,    // For a return, that step's origin, and otherwise its own day.
}

// `own` has all of the building's handovers, in any order.
pub fn history_of(building: Building, own: [Handover], book: Book) -> List<Step> {
  proved require book.is_unambiguous(), book.buildings.has(building)
  proved require own == handovers_in(book.redraws).filter(each => each.building == building.name)
  claim are_steps_of(result, building, book)
  claim add_up_to_routes(result, building, book)

  handovers = own.sorted_by(each => each.on)
  var steps = List<Step>(), arrival: Size? = none
  for at, handover in handovers {
    invariant steps.size == at and are_in_place(steps, handovers, building, book)

    // `arrival` is the step by which the building's holder got it.
    invariant is_arrival(arrival, handovers, at, building)

    proof holds_as_the_book_does(handovers, at, building, book)
    proof arrives_as_the_book_does(arrival, handovers, at, building, book)
    from = if at == 0 { building.first_collector } else { handovers[at - 1].to }
    undoes = find_undone(handover, steps, arrival, book)
    origin = if undoes is some(given) { steps[given].origin } else { handover.on }
    steps.push(Step { handover, from, arrival, undoes, origin })
    if from != handover.to { arrival = at }
  }

  prove every name: Text {
    every day: Date {
      every measured_on: Date? {
        Int(is_on_route(name, building, day, measured_on, book))
          == Int(name == building.first_collector)
            + steps.sum(step => step.effect_on(name, day, measured_on))
      }
    }
  } by {
    adds_up_to_route(steps, handovers, building, book, name, day, measured_on)
  }

  steps
}

// If `back` is a return, gives the position of the step that it undoes. The holder may undo their
// `arrival`. If that was a return, they may also undo whatever they could have before they lost the
// building. That's always earlier, so once one term has run out, so have the rest.
fn find_undone(back: Handover, steps: [Step], arrival: Size?, book: Book) -> Size? {
  proved require every step in steps {
    step.is_linked_in(steps, book)
      and step.handover.on < back.on
      and step.handover.building == back.building
  }

  proved require is_step_at(arrival_before(back.building, back.on, book), arrival, steps)
  claim is_step_at(undone_by(back, book), result, steps)

  floor_count = book.rules.floor_percents.size
  spec var day = back.on
  var at = try arrival
  loop {
    invariant is_step_at(arrival_before(back.building, day, book), at, steps)
    invariant undone_by(back, book) == undoable(back, day, book)

    term = Term { began: steps[at].handover.on, floor_count }
    if not term.has(back.on.year_month()) { return none }
    if back.to == steps[at].from { return at }
    loss = try steps[at].undoes
    spec day = steps[loss].handover.on
    at = try steps[loss].arrival
  }
}
