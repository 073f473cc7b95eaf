import ./book { Household, PastTransfer }
import ./helpers { book_of, building, cover, date, fee, handed_over, payment, redraw }
import ./ledger { Entries }
import ./money { max_rupees }

fn transfers_on(book: Book, day: Str) -> Text {
  transfers = settle(book, date(day)).transfers
  transfers.map(transfer => "{transfer.from}>{transfer.to} {transfer.rupees}").join(", ")
}

test "a year paid ahead follows the building once it's handed over" {
  var book = handed_over("2026-04-01")
  book.payments.push(payment("lotus", 1200, "asha", "2026-01-02"))
  expect transfers_on(book, "2026-03-31") == ""
  expect transfers_on(book, "2026-04-01") == "asha>bina 900"
  expect settle(book, date("2026-04-01")).accounts[1].entries == Entries { prepaid: 900 }
}

test "arrears move only once they're collected" {
  var book = handed_over("2026-04-01")
  book.payments.push(payment("lotus", 400, "bina", "2026-04-20"))
  expect transfers_on(book, "2026-04-19") == ""
  expect transfers_on(book, "2026-04-20") == "bina>asha 300"
  expect settle(book, date("2026-04-20")).accounts[0].entries == Entries { arrears: 300 }
}

test "what has been handed over isn't asked for again, and a later redraw passes it on" {
  var book = handed_over("2026-04-01")
  book.payments.push(payment("lotus", 1200, "asha", "2026-01-02"))
  book.past_transfers.push(PastTransfer {
    from: "asha",
    to: "bina",
    on: date("2026-04-03"),
    rupees: 900,
  })

  book.redraws.push(redraw("lotus", "chand", "2026-10-01"))
  expect transfers_on(book, "2026-04-02") == "asha>bina 900"
  expect transfers_on(book, "2026-04-03") == ""
  expect transfers_on(book, "2026-10-01") == "bina>chand 300"
}

test "a one-day loan on a settlement's day moves the prepaid fees, and a cover doesn't" {
  var book = handed_over("2026-04-30")
  book.redraws.push(redraw("lotus", "asha", "2026-05-01"))
  book.payments.push(payment("lotus", 1200, "asha", "2026-01-02"))
  expect transfers_on(book, "2026-04-30") == "asha>bina 803"
  expect transfers_on(book, "2026-05-01") == "asha>bina 3"

  book.redraws = []
  book.covers.push(cover("lotus", "bina", "2026-04-30", "2026-04-30"))
  expect transfers_on(book, "2026-04-30") == "asha>bina 3"
}

test "a substitute is paid only for the days that they've worked so far" {
  var book = handed_over("2026-04-01")
  book.payments.push(payment("lotus", 400, "bina", "2026-04-01"))
  book.covers.push(cover("lotus", "devi", "2026-04-01", "2026-04-15"))
  expect transfers_on(book, "2026-04-03") == "bina>asha 300, bina>devi 10"
  expect transfers_on(book, "2026-04-30") == "bina>asha 300, bina>devi 50"
  expect settle(book, date("2026-04-30")).accounts[3].entries == Entries { same_month: 50 }
}

test "a substitute who covers a whole route is paid for each of its buildings" {
  var book = book_of([
    building("lotus", "asha", 300),
    building("neem", "asha", 60),
    building("palm", "asha", 30),
    building("rose", "asha", 3000),
  ])

  book.payments = book.buildings.map(each => payment(each.name, 12_000, "asha", "2026-01-02"))
  book.covers.push(cover("lotus", "devi", "2026-04-01", "2026-04-10"))
  book.covers[0].buildings = ["lotus", "neem", "palm"]
  expect transfers_on(book, "2026-04-30") == "asha>devi 130"
}

test "a fee is prepaid or arrears however many years apart its month and its payment are" {
  var book = handed_over("2026-04-01")
  book.payments.push(payment("lotus", 3600, "asha", "2026-01-02"))
  expect settle(book, date("2026-04-01")).accounts[1].entries == Entries { prepaid: 3300 }

  book.payments = [payment("lotus", 3600, "chand", "2028-06-30")]
  expect settle(book, date("2028-06-30")).accounts[1].entries
    == Entries { prepaid: 600, same_month: 100, arrears: 2600 }
}

test "an overpayment stays with whoever took it" {
  var book = handed_over("2026-04-01")
  book.payments.push(payment("lotus", 1200, "asha", "2026-01-02"))
  book.buildings[0].households[0].fees.push(fee("2026-06", 0))
  expect transfers_on(book, "2026-06-30") == "asha>bina 200"
  expect settle(book, date("2026-06-30")).households[0].receipts[0].overpaid == 700
}

test "half rupees don't pile up over many households" {
  var book = handed_over("2026-04-16")
  for flat in 0..200 {
    book.buildings[0].households.push(Household { name: "{flat}", fees: [fee("2026-04", 75)] })
    book.payments.push(payment("{flat}", 75, "asha", "2026-04-02"))
  }

  expect transfers_on(book, "2026-04-30") == "asha>bina 7500"
}

test "compensation is netted with fees once its month has ended" {
  var book = handed_over("2026-04-01")
  book.payments.push(payment("lotus", 1200, "asha", "2026-01-02"))
  book.rules.floor_percents = [80, 50]
  expect transfers_on(book, "2026-04-29") == "asha>bina 900"
  expect transfers_on(book, "2026-04-30") == "asha>bina 820"
  expect transfers_on(book, "2030-01-01") == "asha>bina 770"
}

test "what the fund owes is kept apart from the transfers, and is paid once" {
  var book = handed_over("2026-04-01")
  book.rules.floor_percents = [80, 50]
  book.rules.compensation_from = :fund
  book.past_payouts.push(PastPayout { collector: "asha", on: date("2026-05-02"), rupees: 80 })
  expect transfers_on(book, "2026-05-31") == ""
  expect settle(book, date("2026-05-01")).payouts == [Balance { collector: "asha", rupees: 80 }]
  expect settle(book, date("2026-05-02")).payouts.is_empty()
  expect settle(book, date("2026-05-31")).payouts == [Balance { collector: "asha", rupees: 50 }]
}

test "the largest payment, at the smallest fee, lasts to the end of the calendar" {
  var book = handed_over("2026-04-01")
  book.payments.push(payment("lotus", max_rupees, "asha", "2026-01-02"))
  book.buildings[0].households[0].fees = [fee("9900-01", 1)]
  expect transfers_on(book, "2026-04-01") == "asha>bina 1200"
  expect settle(book, date("2026-04-01")).households[0].receipts[0].overpaid == max_rupees - 1200
}

test "an empty book has nothing to settle, and a mistaken one is refused" {
  expect transfers_on(Book { collectors: [], buildings: [] }, "2026-01-01") == ""
  expect transfers_on(
    Book { ..handed_over("2026-04-01"), collectors: ["asha"] },
    "2026-01-01",
  ) fails :unknown(:collector, "bina", _)
}
