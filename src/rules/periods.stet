// What's promised of two periods together.
part of periods

// Two periods that are back to back share no day, and leave none out.
pub proof fn back_to_back(first: Period, second: Period, both: Period, day: Date) {
  require both.since == first.since, second.since == first.on, both.on == second.on
  claim both.has(day) == (first.has(day) or second.has(day))
  claim not (first.has(day) and second.has(day))
}
