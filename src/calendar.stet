// The days of the calendar.
import time { Date, YearMonth }

// Returns the days of a month, in order.
pub fn days_of(month: YearMonth) -> List<Date> {
  claim every day: Date { result.has(day) == (day.year_month() == month) }
  claim result.size == month.last_day().day and result.all_distinct(day => day)

  month.first_day().through(month.last_day())
}
