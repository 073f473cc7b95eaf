import ./book { Book }
import ./helpers { book_of, building, cover, date, month, payment, redraw }
import ./settlement { settle }

fn statements_on(book: Book, day: Str) -> List<Statement> { settle(book, date(day)).households }

fn described(lines: [FeeLine]) -> Text {
  described = lines.map(line => {
    FeeLine { building, collected_by, earned_by, first_month, last_month, rupees } = line
    "{building} {collected_by}>{earned_by} {first_month}..{last_month} {rupees}"
  })

  described.join(", ")
}

fn new_in(book: Book, since: Str, on: Str) -> Text {
  described(new_payments(statements_on(book, on), Period(date(on), date(since))))
}

fn changed_in(book: Book, since: Str, on: Str) -> Text {
  period = Period(date(on), date(since))
  described(divided_again(statements_on(book, since), statements_on(book, on), period))
}

// Asha has taken a year's fees, at 300 rupees a month.
fn prepaid() -> Book {
  Book {
    ..book_of([building("lotus", "asha", 300)]),
    payments: [payment("lotus", 3600, "asha", "2026-01-02")],
  }
}

test "new payments have a line for each building, taker and earner, in that order" {
  var book = book_of([building("neem", "asha", 60), building("lotus", "devi", 100)])
  book.redraws.push(redraw("lotus", "bina", "2026-03-01"))
  book.payments = [
    payment("neem", 60, "chand", "2026-02-28"),
    payment("neem", 60, "asha", "2026-03-01"),
    payment("neem", 120, "chand", "2026-03-31"),
    payment("lotus", 300, "chand", "2026-03-01"),
    payment("lotus", 100, "asha", "2026-03-02"),
  ]

  expect new_in(book, "2026-02-28", "2026-03-31")
    == "lotus asha>bina 2026-04..2026-04 100.00, lotus chand>bina 2026-03..2026-03 100.00, "
      + "lotus chand>devi 2026-01..2026-02 200.00, neem chand>asha 2026-03..2026-04 120.00"
  expect changed_in(book, "2026-02-28", "2026-03-31") == ""
}

test "a prepaid building that's handed on is divided again, for just the months that changed" {
  var book = prepaid()
  book.redraws = [redraw("lotus", "bina", "2026-03-01"), redraw("lotus", "chand", "2026-11-01")]
  expect changed_in(book, "2026-10-31", "2026-11-01")
    == "lotus asha>bina 2026-11..2026-12 -600.00, lotus asha>chand 2026-11..2026-12 600.00"
  expect new_in(book, "2026-10-31", "2026-11-01") == ""
}

test "a month whose share is less than a paisa isn't among a line's months" {
  var book = book_of([building("lotus", "asha", 1)])
  book.rules.substitute_percent = 1
  book.covers = [
    cover("lotus", "devi", "2026-01-01", "2026-01-01"),
    cover("lotus", "devi", "2026-02-01", "2026-03-01"),
  ]

  book.payments = [
    payment("lotus", 1, "asha", "2026-01-02"),
    payment("lotus", 2, "asha", "2026-02-02"),
  ]

  expect new_in(book, "2025-12-31", "2026-01-31") == ""
  expect new_in(book, "2025-12-31", "2026-03-31") == "lotus asha>devi 2026-02..2026-02 0.01"
}

test "a month that's lost and then covered in full has no line" {
  var book = prepaid()
  book.redraws = [redraw("lotus", "bina", "2026-06-01"), redraw("lotus", "asha", "2026-12-01")]
  book.covers = [cover("lotus", "bina", "2026-12-01", "2026-12-31")]
  expect changed_in(book, "2026-11-30", "2026-12-01") == "lotus asha>bina 2026-12..2026-12 -290.32"
  expect changed_in(book, "2026-11-30", "2026-12-31") == ""
}

test "nor do months whose amounts cancel out" {
  parties = Parties { building: "lotus", collected_by: "asha", earned_by: "bina" }
  paisa = Money.units(1)
  amounts = Map.of_pairs([(month("2026-01"), -paisa), (month("2026-02"), paisa)])
  expect line_for(parties, amounts) is none
}
