// What a route is worth, in terms of the book. These are only for claims, and mustn't use the
// shifts or their totals, which are what they judge.
part of routes

// The month's fees for the days that each building is on the route, to the nearest rupee.
pub spec fn route_income(book: Book, name: Str, month: YearMonth, measured_on: Date?) -> Int {
  opaque
  total = book.buildings.sum(building => rupee_days_of(book, name, building, month, measured_on))
  days = month.last_day().day
  (2 * total + days) / (2 * days)
}

spec fn rupee_days_of(
  book: Book,
  name: Str,
  building: Building,
  month: YearMonth,
  measured_on: Date?,
) -> Int {
  days_of(month).count(day => is_on_route(name, building, day, measured_on, book))
    * building.households.sum(household => fee_for(household.fees, month))
}
