// Worked examples of which redraw a handover counts in, with the whole report for each.
import ./book { Book, Percent, Rules }
import ./helpers { building, date, handover }
import ./money { Rupees }
import ./report
import ./settlement { settle }

// Each building has a name, a first collector and a monthly fee.
fn ward(floor_percents: [Percent], buildings: [(Str, Str, Rupees)]) -> Book {
  var book = Book { rules: Rules { floor_percents }, collectors: [], buildings: [] }
  for (name, collector, rupees) in buildings {
    book.collectors.push_unique(collector)
    book.buildings.push(building(name, collector, rupees))
  }

  book
}

fn list(edit book: Book, name: Str, listed: Handover) {
  book.collectors.push_unique(listed.to)
  if edit book.redraws.first_where(redraw => redraw.name == name) is some(redraw) {
    redraw.handovers.push(listed)
  } else {
    book.redraws.push(Redraw { name, handovers: [listed] })
  }
}

fn report_on(book: Book, day: Str) -> Text { report.summary(settle(book, date(day))).trim_end() }

test "giving a building back the next day costs nobody anything" {
  var book = ward([90, 80, 70], [("Lotus", "Asha", 600)])
  list(edit book, "Spring", handover("Lotus", "Bina", "2026-04-01"))
  list(edit book, "Undo", handover("Lotus", "Asha", "2026-04-02"))
  expect report_on(book, "2026-08-31") == """
    Settlement to the end of 2026-08-31, in rupees

    No transfers are needed.

    Accounts (a minus means that the collector owes)
    Collector  Prepaid  Same month  Arrears  Compensation  Past transfers  Balance
    Asha          0.00        0.00     0.00             0               0        0
    Bina          0.00        0.00     0.00             0               0        0

    Arrears that aren't collected yet
    Earned by   Rupees
    Asha       4780.00
    Bina         20.00
    """
}

test "giving back half of a swap is a loss in the swap's redraw" {
  var book = ward([90, 80, 70], [("Lotus", "Asha", 600), ("Neem", "Bina", 600)])
  list(edit book, "Spring", handover("Lotus", "Bina", "2026-04-01"))
  list(edit book, "Spring", handover("Neem", "Asha", "2026-04-01"))
  list(edit book, "Undo", handover("Lotus", "Asha", "2026-06-30"))
  expect report_on(book, "2026-07-31") == """
    Settlement to the end of 2026-07-31, in rupees

    Transfers
    From  To    Rupees
    Asha  Bina     540

    Accounts (a minus means that the collector owes)
    Collector  Prepaid  Same month  Arrears  Compensation  Past transfers  Balance
    Asha          0.00        0.00     0.00          -540               0     -540
    Bina          0.00        0.00     0.00           540               0      540

    Compensation
    Month    Status    Redraw  Collector  Old route  Income  From collectors  From the fund
    2026-07  due       Spring  Asha             600    1200             -540              0
    2026-07  due       Spring  Bina             600       0              540              0
    2026-08  forecast  Spring  Asha             600    1200             -480              0
    2026-08  forecast  Spring  Bina             600       0              480              0
    2026-09  forecast  Spring  Asha             600    1200             -420              0
    2026-09  forecast  Spring  Bina             600       0              420              0

    Arrears that aren't collected yet
    Earned by   Rupees
    Asha       4820.00
    Bina       3580.00
    """
}

test "a building that goes back after its term is a loss in the redraw that lists it" {
  var book = ward([90], [("Lotus", "Asha", 600), ("Neem", "Chand", 300)])
  list(edit book, "Spring", handover("Neem", "Devi", "2026-04-01"))
  list(edit book, "Spring", handover("Lotus", "Bina", "2026-04-16"))
  list(edit book, "Undo", handover("Neem", "Chand", "2026-05-01"))
  list(edit book, "Undo", handover("Lotus", "Asha", "2026-05-01"))
  expect report_on(book, "2026-06-30") == """
    Settlement to the end of 2026-06-30, in rupees

    Transfers
    From  To    Rupees
    Bina  Asha     240
    Bina  Devi      15

    Accounts (a minus means that the collector owes)
    Collector  Prepaid  Same month  Arrears  Compensation  Past transfers  Balance
    Asha          0.00        0.00     0.00           240               0      240
    Bina          0.00        0.00     0.00          -255               0     -255
    Chand         0.00        0.00     0.00             0               0        0
    Devi          0.00        0.00     0.00            15               0       15

    Compensation
    Month    Status  Redraw  Collector  Old route  Income  From collectors  From the fund
    2026-04  due     Spring  Asha             600     300              240              0
    2026-04  due     Spring  Bina               0     300             -255              0
    2026-04  due     Spring  Chand            300       0              270              0
    2026-04  due     Spring  Devi               0     300             -255              0
    2026-05  due     Undo    Chand              0     300             -270              0
    2026-05  due     Undo    Devi             300       0              270              0

    Arrears that aren't collected yet
    Earned by   Rupees
    Asha       3300.00
    Bina        300.00
    Chand      1500.00
    Devi        300.00
    """
}
