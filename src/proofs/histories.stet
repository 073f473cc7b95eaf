// Why the steps keep the rules in rules/histories.stet.
part of histories

// How many days of the calendar come before this one, from 0000-01-01. A `decreases` needs a count
// that's never negative, and a day's own number is negative before 1970.
spec fn days_before(day: Date) -> Int {
  days_before_1970 = 719_528
  days_before_1970 + day.day_number()
}

// The day of the handover that began a chain of returns.
pub spec fn origin_of(handover: Handover, book: Book) -> Date {
  opaque

  decreases days_before(handover.on)
  claim result <= handover.on

  if undone_by(handover, book) is some(given) { origin_of(given, book) } else { handover.on }
}

proof fn follows_by_origin(handover: Handover, measured_on: Date, book: Book) {
  decreases days_before(handover.on)
  claim is_followed(handover, measured_on, book) == (origin_of(handover, book) < measured_on)

  if undone_by(handover, book) is some(given) { follows_by_origin(given, measured_on, book) }
}

// The handover takes the building from this collector, unless it's also to them.
pub spec fn is_given_by(handover: Handover, from: Str, book: Book) -> Bool {
  every name: Text {
    gains_by(handover, name, book) == (name == handover.to and from != handover.to)
      and loses_by(handover, name, book) == (name == from and from != handover.to)
  }
}

pub spec fn Step.is_true_of(self, book: Book) -> Bool {
  is_given_by(@handover, @from, book) and @origin == origin_of(@handover, book)
}

// There's a step for each of the building's handovers, in order of date.
pub spec fn are_steps_of(steps: [Step], building: Building, book: Book) -> Bool {
  (every step in steps { step.is_true_of(book) })
    and (every handover in handovers_in(book.redraws) {
      handover.building != building.name or any step in steps { step.handover == handover }
    })
    and every i in 0..steps.size {
      every j in 0..i { steps[j].handover.on < steps[i].handover.on }
    }
}

// Whether the building is on a route, old or not, is just the sum of each step's effect on it.
pub spec fn add_up_to_routes(steps: [Step], building: Building, book: Book) -> Bool {
  every name: Text {
    every day: Date {
      every measured_on: Date? {
        Int(is_on_route(name, building, day, measured_on, book))
          == Int(name == building.first_collector)
            + steps.sum(step => step.effect_on(name, day, measured_on))
      }
    }
  }
}

pub spec fn Step.effect_on(self, name: Str, day: Date, measured_on: Date?) -> Int {
  if not @counts(measured_on) or day < @handover.on { return 0 }
  Int(name == @handover.to) - Int(name == @from)
}

spec fn Step.counts(self, measured_on: Date?) -> Bool {
  measured_on is not some(day) or @origin < day
}

// The handover is that of the step at this position, or else there's neither.
spec fn is_step_at(handover: Handover?, position: Size?, steps: [Step]) -> Bool {
  at = position else return handover is none
  at < steps.size and handover == steps[at].handover
}

spec fn Step.is_linked_in(self, steps: [Step], book: Book) -> Bool {
  is_given_by(@handover, @from, book)
    and is_step_at(arrival_before(@handover.building, @handover.on, book), @arrival, steps)
    and is_step_at(undone_by(@handover, book), @undoes, steps)
}

// These are just the building's handovers, in order of date.
spec fn are_handovers_of(handovers: [Handover], building: Building, book: Book) -> Bool {
  book.is_unambiguous()
    and book.buildings.has(building)
    and (every each: Handover {
      handovers.has(each)
        == (handovers_in(book.redraws).has(each) and each.building == building.name)
    })
    and every i in 0..handovers.size {
      every j in 0..i { handovers[j].on < handovers[i].on }
    }
}

spec fn holder_before(handovers: [Handover], at: Int, building: Building) -> Str {
  if 0 < at <= handovers.size { handovers[at - 1].to } else { building.first_collector }
}

spec fn changes_hands(handovers: [Handover], at: Int, building: Building) -> Bool {
  0 <= at < handovers.size and handovers[at].to != holder_before(handovers, at, building)
}

// `arrival` is the last position before `at` at which the building changes hands.
spec fn is_arrival(arrival: Size?, handovers: [Handover], at: Int, building: Building) -> Bool {
  (arrival is not some(last)
      or (last < at
        and changes_hands(handovers, last, building)
        and handovers[last].to == holder_before(handovers, at, building)))
    and every i in 0..at {
      not changes_hands(handovers, i, building) or (arrival is some(last) and i <= last)
    }
}

// The handover is at this position, which is before `limit`, or else there's neither.
spec fn is_at(handover: Handover?, position: Size?, handovers: [Handover], limit: Int) -> Bool {
  at = position else return handover is none
  at < limit <= handovers.size and handover == handovers[at]
}

spec fn Step.is_in_place(
  self,
  at: Int,
  handovers: [Handover],
  building: Building,
  book: Book,
) -> Bool {
  0 <= at < handovers.size
    and @handover == handovers[at]
    and @from == holder_before(handovers, at, building)
    and @is_true_of(book)
    and is_arrival(@arrival, handovers, at, building)
    and is_at(arrival_before(building.name, @handover.on, book), @arrival, handovers, at)
    and is_at(undone_by(@handover, book), @undoes, handovers, at)
}

spec fn are_in_place(steps: [Step], handovers: [Handover], building: Building, book: Book) -> Bool {
  every at, step in steps { step.is_in_place(at, handovers, building, book) }
}

proof fn holds_as_the_book_does(handovers: [Handover], at: Int, building: Building, book: Book) {
  require are_handovers_of(handovers, building, book), 0 <= at < handovers.size

  spec handover = handovers[at]
  claim is_given_by(handover, holder_before(handovers, at, building), book)

  prove every name: Text {
    book.had_route_before(name, building, handover.on)
      == (name == holder_before(handovers, at, building))
  } by {
    if at > 0 { prove handovers.has(handovers[at - 1]) }
  }
}

proof fn arrives_as_the_book_does(
  arrival: Size?,
  handovers: [Handover],
  at: Int,
  building: Building,
  book: Book,
) {
  require are_handovers_of(handovers, building, book), 0 <= at < handovers.size
  require is_arrival(arrival, handovers, at, building)
  claim is_at(arrival_before(building.name, handovers[at].on, book), arrival, handovers, at)

  prove every i in 0..handovers.size {
    gains_by(handovers[i], handovers[i].to, book) == changes_hands(handovers, i, building)
  } by {
    holds_as_the_book_does(handovers, i, building, book)
  }

  day = handovers[at].on
  moves = handovers_in(book.redraws).filter(
    each => each.building == building.name and each.on < day and gains_by(each, each.to, book)
  )
  prove every move in moves {
    any i in 0..at {
      handovers[i] == move and changes_hands(handovers, i, building)
    }
  }

  if arrival is some(last) {
    prove handovers.has(handovers[last])
    prove moves.has(handovers[last])
    prove arrival_before(building.name, day, book) == handovers[last] by {
      unfold arrival_before(building.name, day, book) 1
    }
  }
}

// Who has the building after this many steps, in an old route.
spec fn old_holder(steps: [Step], count: Int, building: Building, measured_on: Date?) -> Str {
  if count <= 0 or steps.size < count { return building.first_collector }
  step = steps[count - 1]
  if step.counts(measured_on) { return step.handover.to }
  old_holder(steps, count - 1, building, measured_on)
}

// A step that counts in an old route takes the building from whoever has it there. And a return
// leaves every old route as it was just before the handover that it undoes.
spec fn is_in_step(steps: [Step], at: Int, building: Building, measured_on: Date?) -> Bool {
  0 <= at < steps.size
    and (not steps[at].counts(measured_on)
      or old_holder(steps, at, building, measured_on) == steps[at].from)
    and (steps[at].undoes is not some(given)
      or (given < at
        and steps[given].from == steps[at].handover.to
        and old_holder(steps, at + 1, building, measured_on)
          == old_holder(steps, given, building, measured_on)))
}

proof fn stays_put(steps: [Step], first: Int, last: Int, building: Building, measured_on: Date?) {
  require 0 <= first <= last <= steps.size
  require every i in first..last {
    is_in_step(steps, i, building, measured_on) and steps[i].from == steps[i].handover.to
  }

  claim old_holder(steps, last, building, measured_on)
    == old_holder(steps, first, building, measured_on)

  if first < last { stays_put(steps, first, last - 1, building, measured_on) }
}

// Whatever may be undone just before step `at` left every old route as it is then.
proof fn undoes_from_here(
  back: Handover,
  given: Int,
  steps: [Step],
  at: Int,
  handovers: [Handover],
  building: Building,
  book: Book,
  measured_on: Date?,
) {
  decreases at
  require are_handovers_of(handovers, building, book),
    are_in_place(steps, handovers, building, book)
  require 0 <= at < steps.size, 0 <= given < steps.size, back.building == building.name
  require every i in 0..at { is_in_step(steps, i, building, measured_on) }
  require undoable(back, handovers[at].on, book) == handovers[given]
  claim steps[given].from == back.to and steps[given].handover.to == steps[at].from
  claim old_holder(steps, at, building, measured_on)
    == old_holder(steps, given + 1, building, measured_on)

  if steps[at].arrival is some(arrival) {
    stays_put(steps, arrival + 1, at, building, measured_on)
    if fits(back, handovers[arrival], book) {
      prove arrival == given
    } else if steps[arrival].undoes is some(loss) {
      prove is_in_step(steps, arrival, building, measured_on)
      undoes_from_here(back, given, steps, loss, handovers, building, book, measured_on)
    }
  }
}

proof fn keeps_in_step(
  steps: [Step],
  count: Int,
  handovers: [Handover],
  building: Building,
  book: Book,
  measured_on: Date?,
) {
  require are_handovers_of(handovers, building, book),
    are_in_place(steps, handovers, building, book)
  require 0 <= count <= steps.size
  claim every at in 0..count { is_in_step(steps, at, building, measured_on) }

  if count > 0 {
    at = count - 1
    keeps_in_step(steps, at, handovers, building, book, measured_on)
    prove steps[at].is_in_place(at, handovers, building, book)
    if steps[at].undoes is some(given) {
      undoes_from_here(handovers[at], given, steps, at, handovers, building, book, measured_on)
      prove steps[at].origin == steps[given].origin
    }
  }
}

proof fn adds_up_to_holder(
  steps: [Step],
  count: Int,
  building: Building,
  name: Str,
  day: Date,
  measured_on: Date?,
) {
  require 0 <= count <= steps.size
  require every at in 0..count {
    is_in_step(steps, at, building, measured_on) and steps[at].handover.on <= day
  }

  claim Int(old_holder(steps, count, building, measured_on) == name)
    == Int(name == building.first_collector)
      + steps[..count].sum(step => step.effect_on(name, day, measured_on))

  if count > 0 {
    adds_up_to_holder(steps, count - 1, building, name, day, measured_on)
  }
}

proof fn is_latest_that_counts(steps: [Step], count: Int, building: Building, measured_on: Date?) {
  require 0 <= count <= steps.size

  spec holder = old_holder(steps, count, building, measured_on)
  claim (holder == building.first_collector
      and every i in 0..count { not steps[i].counts(measured_on) })
    or any at in 0..count {
      steps[at].counts(measured_on)
        and steps[at].handover.to == holder
        and every i in at + 1..count { not steps[i].counts(measured_on) }
    }

  if count > 0 {
    is_latest_that_counts(steps, count - 1, building, measured_on)
  }
}

proof fn adds_up_to_route(
  steps: [Step],
  handovers: [Handover],
  building: Building,
  book: Book,
  name: Str,
  day: Date,
  measured_on: Date?,
) {
  require are_handovers_of(handovers, building, book),
    are_in_place(steps, handovers, building, book)
  require steps.size == handovers.size
  claim Int(is_on_route(name, building, day, measured_on, book))
    == Int(name == building.first_collector)
      + steps.sum(step => step.effect_on(name, day, measured_on))

  count = steps.find_where(step => day < step.handover.on) else steps.size
  prove every i in 0..steps.size { (steps[i].handover.on <= day) == (i < count) }
  keeps_in_step(steps, count, handovers, building, book, measured_on)
  adds_up_to_holder(steps, count, building, name, day, measured_on)
  prove steps[count..].sum(step => step.effect_on(name, day, measured_on)) == 0
  routes_by_old_holder(steps, count, handovers, building, book, name, day, measured_on)
}

proof fn routes_by_old_holder(
  steps: [Step],
  count: Int,
  handovers: [Handover],
  building: Building,
  book: Book,
  name: Str,
  day: Date,
  measured_on: Date?,
) {
  require are_handovers_of(handovers, building, book),
    are_in_place(steps, handovers, building, book)
  require 0 <= count <= steps.size, steps.size == handovers.size
  require every i in 0..steps.size { (steps[i].handover.on <= day) == (i < count) }
  claim is_on_route(name, building, day, measured_on, book)
    == (old_holder(steps, count, building, measured_on) == name)

  is_latest_that_counts(steps, count, building, measured_on)
  prove every i in 0..steps.size {
    handovers.has(handovers[i]) and steps[i].handover == handovers[i]
  }

  if measured_on is some(first) {
    prove every i in 0..steps.size {
      is_followed(handovers[i], first, book) == steps[i].counts(measured_on)
    } by {
      follows_by_origin(handovers[i], first, book)
    }

    so_far = handovers_in(book.redraws).filter(
      each => each.building == building.name and each.on <= day and is_followed(each, first, book)
    )
    prove every each in so_far {
      any i in 0..count { handovers[i] == each and steps[i].counts(measured_on) }
    }

    prove every i in 0..count { not steps[i].counts(measured_on) or so_far.has(handovers[i]) }
    if steps[..count].find_last_where(step => step.counts(measured_on)) is some(at) {
      prove so_far.has(handovers[at])
      prove every each in so_far { each.on < handovers[at].on or each == handovers[at] }
    }
  } else {
    holds_on_a_day(handovers, count, building, book, name, day)
  }
}

proof fn holds_on_a_day(
  handovers: [Handover],
  count: Int,
  building: Building,
  book: Book,
  name: Str,
  day: Date,
) {
  require are_handovers_of(handovers, building, book), 0 <= count <= handovers.size
  require every i in 0..handovers.size { (handovers[i].on <= day) == (i < count) }
  claim book.has_route(name, building, day) == (name == holder_before(handovers, count, building))

  if count > 0 { prove handovers.has(handovers[count - 1]) }
}
