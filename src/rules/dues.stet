// The order in which a payment goes to its months. This is only for claims.
part of dues

// A payment's months take their turns from the one that it names, and then from the oldest.
pub spec fn comes_before(one: YearMonth, another: YearMonth, for_month: YearMonth?) -> Bool {
  if for_month is some(named) and (one < named) != (another < named) {
    another < named
  } else {
    one < another
  }
}
