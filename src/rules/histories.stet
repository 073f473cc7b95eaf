// What a return is, and what an old route has, in terms of the book. These are only for claims, and
// mustn't use the steps, which are what they judge.
part of histories

// The handover by which the building's holder just before `day` had got it.
spec fn arrival_before(building: Str, day: Date, book: Book) -> Handover? {
  opaque

  claim result is not some(arrival)
    or (handovers_in(book.redraws).has(arrival)
      and arrival.building == building
      and arrival.on < day
      and gains_by(arrival, arrival.to, book))

  moves = handovers_in(book.redraws)
    .filter(each => each.building == building and each.on < day and gains_by(each, each.to, book))
  latest = try moves.find_where(move => every other in moves { other.on <= move.on })
  moves[latest]
}

// If `back` is a return, this is the handover that it undoes.
pub spec fn undone_by(back: Handover, book: Book) -> Handover? { undoable(back, back.on, book) }

// The latest handover that `back` fits, of those that the building's holder could undo just before
// `day`. Those are the one by which they got it and, if that was a return, any that they could undo
// just before the handover that it undid.
spec fn undoable(back: Handover, day: Date, book: Book) -> Handover? {
  opaque

  decreases days_before(day)
  claim result is not some(given)
    or (handovers_in(book.redraws).has(given)
      and given.building == back.building
      and given.on < day)
  claim result is not some(given) or fits(back, given, book)

  arrival = try arrival_before(back.building, day, book)
  if fits(back, arrival, book) { return arrival }
  loss = try undoable(arrival, arrival.on, book)
  undoable(back, loss.on, book)
}

// It gives the building to whoever lost it by `given`, within that handover's term.
spec fn fits(back: Handover, given: Handover, book: Book) -> Bool {
  loses_by(given, back.to, book)
    and is_in_term(back.on.year_month(), given.on, book.rules.floor_percents.size)
}

// An old route has the handovers from before it's measured, their returns, and the returns of
// those.
spec fn is_followed(handover: Handover, measured_on: Date, book: Book) -> Bool {
  opaque

  decreases days_before(handover.on)

  handover.on < measured_on
    or (undone_by(handover, book) is some(given) and is_followed(given, measured_on, book))
}

// The building counts for whoever the latest of those gave it to, or else for its first collector.
// With no `measured_on`, this is the route as it really is.
pub spec fn is_on_route(
  name: Str,
  building: Building,
  day: Date,
  measured_on: Date?,
  book: Book,
) -> Bool {
  opaque
  first = measured_on else return book.has_route(name, building, day)
  so_far = handovers_in(book.redraws).filter(
    each => each.building == building.name and each.on <= day and is_followed(each, first, book)
  )
  is_left_with(name, building, so_far)
}
