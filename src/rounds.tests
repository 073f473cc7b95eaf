import ./book { Book, Payment }
import ./helpers { cover, date, fee, handed_over, month, payment }
import ./settlement { settle }

fn round_of(name: Str, book: Book, day: Str) -> List<Stop> {
  households = settle(book, date(day)).households
  rounds_of(book.buildings, households, now_with(book, date(day)), open_month(date(day))).get(name)
    else []
}

test "a month is open until the close of its last day" {
  expect open_month(date(each("2028-01-31", "2028-02-01", "2028-02-28"))) == month("2028-02")
  expect open_month(date("2026-12-31")) == month("2027-01")
  expect open_month(date("9999-12-31")) is none
}

test "the new collector asks for all the arrears, and earned only part of them" {
  var book = handed_over("2026-03-01")
  book.covers.push(cover("lotus", "bina", "2026-02-01", "2026-02-07"))
  book.payments.push(payment("lotus", 30, "asha", "2026-01-02"))
  expect round_of("asha", book, "2026-03-31").is_empty()
  expect round_of("bina", book, "2026-03-31") == [
    Stop {
      building: "lotus",
      household: "lotus",
      next_due: month("2026-01"),
      arrears: 270,
      own_share: 125,
      unpaid: 100,
    },
  ]
}

test "on the eve of a handover, the new collector is sent, and the arrears aren't theirs" {
  book = handed_over("2026-03-01")
  expect round_of("bina", book, "2026-02-27").is_empty()
  expect round_of("asha", book, "2026-02-28").is_empty()
  expect round_of("bina", book, "2026-02-28").map(stop => "{stop.arrears} {stop.own_share}")
    == ["200 0.00"]
}

test "the calendar's last day goes by its own routes" {
  book = handed_over("9999-12-31")
  expect now_with(book, date("9999-12-29"))["lotus"] == "asha"
  expect now_with(book, date(each("9999-12-30", "9999-12-31")))["lotus"] == "bina"
}

test "what has been paid for the open month isn't asked for, even if older months are owed" {
  var book = handed_over("2026-03-01")
  for (day, rupees, unpaid) in [("2026-03-02", 30, 70), ("2026-03-03", 170, 0)] {
    book.payments.push(Payment {
      ..payment("lotus", rupees, "bina", day),
      for_month: month("2026-03"),
    })

    [stop] = round_of("bina", book, day) else panic("there's one household")
    expect stop.arrears == 200 and stop.unpaid == unpaid
  }
}

test "a household that has moved out is on the round only until it has paid" {
  var book = handed_over("2026-03-01")
  book.buildings[0].households[0].fees.push(fee("2026-02", 0))
  book.payments.push(payment("lotus", 100, "bina", "2026-03-10"))
  expect round_of("bina", book, "2026-03-09").map(stop => (stop.arrears, stop.unpaid == 0))
    == [(100, true)]
  expect round_of("bina", book, "2026-03-10").is_empty()
}
