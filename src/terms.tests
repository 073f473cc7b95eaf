import ./helpers { date, month }

// Each of the term's months, with the position of its floor.
fn described(began: Str, floor_count: Size) -> Text {
  term = Term { began: date(began), floor_count }
  var floors = List<Text>()
  term.for_each_month(each => {
    position = term.floor_position(each) else panic("each month of a term has a floor")
    floors.push("{each} {position}")
  })

  floors.join(", ")
}

test "a term that begins on the 1st has one month for each floor" {
  expect described("2026-11-01", 3) == "2026-11 0, 2026-12 1, 2027-01 2"
}

test "a month that has already begun has the first floor, and so does the next" {
  expect described(each("2026-04-02", "2026-04-30"), 3)
    == "2026-04 0, 2026-05 0, 2026-06 1, 2026-07 2"
}

test "with no floors a term has no months, and it has none past the calendar's end" {
  expect described(each("2026-04-01", "2026-04-16"), 0) == ""
  expect described("9999-12-01", 3) == "9999-12 0"
}

test "a term isn't over before it begins, or in its last month" {
  term = Term { began: date("2026-04-16"), floor_count: 1 }
  expect not term.has(month(each("2026-03", "2026-06")))
  expect not term.is_over_by(month(each("2026-03", "2026-04", "2026-05")))
  expect term.is_over_by(month(each("2026-06", "2030-01")))
}
