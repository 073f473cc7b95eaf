// Which months are in a handover's term. This is only for claims, and mustn't use a Term, which is
// what it judges.
part of terms

// There's a floor for each full month, and the rest of a month that has begun uses the first.
pub spec fn is_in_term(month: YearMonth, day: Date, floor_count: Int) -> Bool {
  months_since = day.year_month().months_until(month)
  full_months = if day.day == 1 { months_since + 1 } else { months_since }
  months_since >= 0 and max(full_months, 1) <= floor_count
}
