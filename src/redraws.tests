// Worked examples of which redraw a handover counts in, with the whole report for each.
import ./book { Book, Percent, Rules }
import ./helpers { building, date, handover }
import ./money { Rupees }
import ./periods { Period }
import ./report
import ./settlement { settle }
import ./slip_report
import ./slips { slips_for }

// Each building has a name, a first collector and a monthly fee.
fn ward(floor_percents: [Percent], buildings: [(Str, Str, Rupees)]) -> Book {
  var book = Book { rules: Rules { floor_percents }, collectors: [], buildings: [] }
  for (name, collector, rupees) in buildings {
    book.collectors.push_unique(collector)
    book.buildings.push(building(name, collector, rupees))
  }

  book
}

fn list(edit book: Book, name: Str, listed: Handover) {
  book.collectors.push_unique(listed.to)
  if edit book.redraws.first_where(redraw => redraw.name == name) is some(redraw) {
    redraw.handovers.push(listed)
  } else {
    book.redraws.push(Redraw { name, handovers: [listed] })
  }
}

fn report_on(book: Book, day: Str) -> Text { report.summary(settle(book, date(day))).trim_end() }

test "giving a building back the next day costs nobody anything" {
  var book = ward([90, 80, 70], [("Lotus", "Asha", 600)])
  list(edit book, "Spring", handover("Lotus", "Bina", "2026-04-01"))
  list(edit book, "Undo", handover("Lotus", "Asha", "2026-04-02"))
  expect report_on(book, "2026-08-31") == """
    Settlement to the end of 2026-08-31, in rupees

    No transfers are needed.

    Accounts (a minus means that the collector owes)
    Collector  Prepaid  Same month  Arrears  Compensation  Past transfers  Balance
    Asha          0.00        0.00     0.00             0               0        0
    Bina          0.00        0.00     0.00             0               0        0

    Arrears that aren't collected yet
    Earned by   Rupees
    Asha       4780.00
    Bina         20.00
    """
}

test "giving back half of a swap is a loss in the swap's redraw" {
  var book = ward([90, 80, 70], [("Lotus", "Asha", 600), ("Neem", "Bina", 600)])
  list(edit book, "Spring", handover("Lotus", "Bina", "2026-04-01"))
  list(edit book, "Spring", handover("Neem", "Asha", "2026-04-01"))
  list(edit book, "Undo", handover("Lotus", "Asha", "2026-06-30"))
  expect report_on(book, "2026-07-31") == """
    Settlement to the end of 2026-07-31, in rupees

    Transfers
    From  To    Rupees
    Asha  Bina     540

    Accounts (a minus means that the collector owes)
    Collector  Prepaid  Same month  Arrears  Compensation  Past transfers  Balance
    Asha          0.00        0.00     0.00          -540               0     -540
    Bina          0.00        0.00     0.00           540               0      540

    Compensation
    Month    Status    Redraw  Collector  Old route  Income  From collectors  From the fund
    2026-07  due       Spring  Asha             600    1200             -540              0
    2026-07  due       Spring  Bina             600       0              540              0
    2026-08  forecast  Spring  Asha             600    1200             -480              0
    2026-08  forecast  Spring  Bina             600       0              480              0
    2026-09  forecast  Spring  Asha             600    1200             -420              0
    2026-09  forecast  Spring  Bina             600       0              420              0

    Arrears that aren't collected yet
    Earned by   Rupees
    Asha       4820.00
    Bina       3580.00
    """
}

test "a building that goes back after its term is a loss in the redraw that lists it" {
  var book = ward([90], [("Lotus", "Asha", 600), ("Neem", "Chand", 300)])
  list(edit book, "Spring", handover("Neem", "Devi", "2026-04-01"))
  list(edit book, "Spring", handover("Lotus", "Bina", "2026-04-16"))
  list(edit book, "Undo", handover("Neem", "Chand", "2026-05-01"))
  list(edit book, "Undo", handover("Lotus", "Asha", "2026-05-01"))
  expect report_on(book, "2026-06-30") == """
    Settlement to the end of 2026-06-30, in rupees

    Transfers
    From  To    Rupees
    Bina  Asha     240
    Bina  Devi      15

    Accounts (a minus means that the collector owes)
    Collector  Prepaid  Same month  Arrears  Compensation  Past transfers  Balance
    Asha          0.00        0.00     0.00           240               0      240
    Bina          0.00        0.00     0.00          -255               0     -255
    Chand         0.00        0.00     0.00             0               0        0
    Devi          0.00        0.00     0.00            15               0       15

    Compensation
    Month    Status  Redraw  Collector  Old route  Income  From collectors  From the fund
    2026-04  due     Spring  Asha             600     300              240              0
    2026-04  due     Spring  Bina               0     300             -255              0
    2026-04  due     Spring  Chand            300       0              270              0
    2026-04  due     Spring  Devi               0     300             -255              0
    2026-05  due     Undo    Chand              0     300             -270              0
    2026-05  due     Undo    Devi             300       0              270              0

    Arrears that aren't collected yet
    Earned by   Rupees
    Asha       3300.00
    Bina        300.00
    Chand      1500.00
    Devi        300.00
    """
}

test "a small loss in a late stage doesn't renew the protection for an early one" {
  var book = ward([90], [("Lotus", "Asha", 600), ("Neem", "Asha", 390), ("Palm", "Asha", 10)])
  list(edit book, "Ward", handover("Lotus", "Bina", "2026-02-01"))
  list(edit book, "Ward", handover("Palm", "Chand", "2026-12-01"))
  expect report_on(book, "2026-12-31") == """
    Settlement to the end of 2026-12-31, in rupees

    Transfers
    From  To    Rupees
    Bina  Asha     500

    Accounts (a minus means that the collector owes)
    Collector  Prepaid  Same month  Arrears  Compensation  Past transfers  Balance
    Asha          0.00        0.00     0.00           500               0      500
    Bina          0.00        0.00     0.00          -500               0     -500
    Chand         0.00        0.00     0.00             0               0        0

    Compensation
    Month    Status  Redraw  Collector  Old route  Income  From collectors  From the fund
    2026-02  due     Ward    Asha            1000     400              500              0
    2026-02  due     Ward    Bina               0     600             -500              0

    Arrears that aren't collected yet
    Earned by   Rupees
    Asha       5390.00
    Bina       6600.00
    Chand        10.00
    """
}

test "a small takeover in an early stage doesn't hide a loss in a late one" {
  var book = ward([90], [("Lotus", "Asha", 600), ("Neem", "Bina", 500), ("Palm", "Asha", 10)])
  list(edit book, "Ward", handover("Palm", "Bina", "2026-02-01"))
  list(edit book, "Ward", handover("Neem", "Chand", "2026-12-01"))
  list(edit book, "March", handover("Lotus", "Bina", "2026-03-01"))
  expect report_on(book, "2026-12-31") == """
    Settlement to the end of 2026-12-31, in rupees

    Transfers
    From   To    Rupees
    Chand  Asha     389
    Bina   Asha     151

    Accounts (a minus means that the collector owes)
    Collector  Prepaid  Same month  Arrears  Compensation  Past transfers  Balance
    Asha          0.00        0.00     0.00           540               0      540
    Bina          0.00        0.00     0.00          -151               0     -151
    Chand         0.00        0.00     0.00          -389               0     -389

    Compensation
    Month    Status  Redraw  Collector  Old route  Income  From collectors  From the fund
    2026-03  due     March   Asha             600       0              540              0
    2026-03  due     March   Bina             510    1110             -540              0
    2026-12  due     Ward    Bina            1110     610              389              0
    2026-12  due     Ward    Chand              0     500             -389              0

    Arrears that aren't collected yet
    Earned by    Rupees
    Asha        1210.00
    Bina       11610.00
    Chand        500.00
    """
}

test "a redraw lasts until a whole month is in none of its terms" {
  var book = ward(
    [90, 80],
    [("Lotus", "Asha", 600), ("Neem", "Asha", 200), ("Palm", "Asha", 100), ("Teak", "Asha", 100)],
  )
  list(edit book, "Ward", handover("Lotus", "Bina", "2026-02-01"))
  list(edit book, "Ward", handover("Palm", "Chand", "2026-03-01"))
  list(edit book, "Ward", handover("Neem", "Devi", "2026-05-31"))
  list(edit book, "Ward", handover("Teak", "Esha", "2026-09-01"))
  expect report_on(book, "2026-09-30") == """
    Settlement to the end of 2026-09-30, in rupees

    Transfers
    From   To    Rupees
    Bina   Asha    2958
    Chand  Asha     410
    Devi   Asha     338
    Esha   Asha      90

    Accounts (a minus means that the collector owes)
    Collector  Prepaid  Same month  Arrears  Compensation  Past transfers  Balance
    Asha          0.00        0.00     0.00          3796               0     3796
    Bina          0.00        0.00     0.00         -2958               0    -2958
    Chand         0.00        0.00     0.00          -410               0     -410
    Devi          0.00        0.00     0.00          -338               0     -338
    Esha          0.00        0.00     0.00           -90               0      -90

    Compensation
    Month    Status    Redraw  Collector  Old route  Income  From collectors  From the fund
    2026-02  due       Ward    Asha            1000     400              500              0
    2026-02  due       Ward    Bina               0     600             -500              0
    2026-03  due       Ward    Asha            1000     300              600              0
    2026-03  due       Ward    Bina               0     600             -514              0
    2026-03  due       Ward    Chand              0     100              -86              0
    2026-04  due       Ward    Asha            1000     300              500              0
    2026-04  due       Ward    Bina               0     600             -429              0
    2026-04  due       Ward    Chand              0     100              -71              0
    2026-05  due       Ward    Asha            1000     294              606              0
    2026-05  due       Ward    Bina               0     600             -515              0
    2026-05  due       Ward    Chand              0     100              -86              0
    2026-05  due       Ward    Devi               0       6               -5              0
    2026-06  due       Ward    Asha            1000     100              800              0
    2026-06  due       Ward    Bina               0     600             -533              0
    2026-06  due       Ward    Chand              0     100              -89              0
    2026-06  due       Ward    Devi               0     200             -178              0
    2026-07  due       Ward    Asha            1000     100              700              0
    2026-07  due       Ward    Bina               0     600             -467              0
    2026-07  due       Ward    Chand              0     100              -78              0
    2026-07  due       Ward    Devi               0     200             -155              0
    2026-09  due       Ward    Asha             100       0               90              0
    2026-09  due       Ward    Esha               0     100              -90              0
    2026-10  forecast  Ward    Asha             100       0               80              0
    2026-10  forecast  Ward    Esha               0     100              -80              0

    Arrears that aren't collected yet
    Earned by   Rupees
    Asha       2593.55
    Bina       4800.00
    Chand       700.00
    Devi        806.45
    Esha        100.00
    """
}

test "redraws that take from one collector on their first day share the cost" {
  var book = ward([70], [("Lotus", "Asha", 600), ("Neem", "Asha", 250), ("Palm", "Asha", 150)])
  list(edit book, "West", handover("Neem", "Chand", "2026-04-01"))
  list(edit book, "East", handover("Lotus", "Bina", "2026-04-01"))
  expect report_on(book, "2026-04-30") == """
    Settlement to the end of 2026-04-30, in rupees

    Transfers
    From   To    Rupees
    Bina   Asha     388
    Chand  Asha     162

    Accounts (a minus means that the collector owes)
    Collector  Prepaid  Same month  Arrears  Compensation  Past transfers  Balance
    Asha          0.00        0.00     0.00           550               0      550
    Bina          0.00        0.00     0.00          -388               0     -388
    Chand         0.00        0.00     0.00          -162               0     -162

    Compensation
    Month    Status  Redraw       Collector  Old route  Income  From collectors  From the fund
    2026-04  due     East + West  Asha            1000     150              550              0
    2026-04  due     East + West  Bina               0     600             -388              0
    2026-04  due     East + West  Chand              0     250             -162              0

    Arrears that aren't collected yet
    Earned by   Rupees
    Asha       3150.00
    Bina        600.00
    Chand       250.00
    """
}

test "so do those that are linked through another, and the rest stay apart" {
  var book = ward(
    [70],
    [("Lotus", "Asha", 600), ("Neem", "Asha", 400), ("Palm", "Devi", 200), ("Teak", "Esha", 100)],
  )
  list(edit book, "West", handover("Neem", "Chand", "2026-04-01"))
  list(edit book, "South", handover("Teak", "Farid", "2026-04-01"))
  list(edit book, "North", handover("Palm", "Chand", "2026-04-01"))
  list(edit book, "East", handover("Lotus", "Bina", "2026-04-01"))
  expect report_on(book, "2026-04-30") == """
    Settlement to the end of 2026-04-30, in rupees

    Transfers
    From   To    Rupees
    Bina   Asha     420
    Chand  Asha     280
    Chand  Devi     140
    Farid  Esha      70

    Accounts (a minus means that the collector owes)
    Collector  Prepaid  Same month  Arrears  Compensation  Past transfers  Balance
    Asha          0.00        0.00     0.00           700               0      700
    Bina          0.00        0.00     0.00          -420               0     -420
    Chand         0.00        0.00     0.00          -420               0     -420
    Devi          0.00        0.00     0.00           140               0      140
    Esha          0.00        0.00     0.00            70               0       70
    Farid         0.00        0.00     0.00           -70               0      -70

    Compensation
    Month    Status  Redraw               Collector  Old route  Income  From collectors  From the fund
    2026-04  due     East + North + West  Asha            1000       0              700              0
    2026-04  due     East + North + West  Bina               0     600             -420              0
    2026-04  due     East + North + West  Chand              0     600             -420              0
    2026-04  due     East + North + West  Devi             200       0              140              0
    2026-04  due     South                Esha             100       0               70              0
    2026-04  due     South                Farid              0     100              -70              0

    Arrears that aren't collected yet
    Earned by   Rupees
    Asha       3000.00
    Bina        600.00
    Chand       600.00
    Devi        600.00
    Esha        300.00
    Farid       100.00
    """
}

test "redraws don't stay joined once their joint redraw is over" {
  var book = ward(
    [100],
    [("Lotus", "Asha", 600), ("Neem", "Asha", 250), ("Palm", "Devi", 150), ("Teak", "Esha", 100)],
  )
  list(edit book, "East", handover("Lotus", "Bina", "2026-04-01"))
  list(edit book, "West", handover("Neem", "Chand", "2026-04-01"))
  list(edit book, "East", handover("Palm", "Bina", "2026-08-01"))
  list(edit book, "West", handover("Teak", "Chand", "2026-08-01"))
  awards = settle(book, date("2026-08-31")).compensation
  expect awards.map(award => "{award.month} {award.redraw}").join(", ")
    == "2026-04 East + West, 2026-08 East, 2026-08 West"
}

type JoinedCount = Int where 1 <= it <= 500

test "however many redraws are joined, every line fits on a page" (count: JoinedCount) {
  var book = ward([90], [])
  book.collectors.push("Asha")
  for at in 0..count {
    book.buildings.push(building("Block {at}", "Asha", 100))
    list(edit book, "Route {at}", handover("Block {at}", "Bina", "2026-04-01"))
  }

  slips = slips_for(book, Period(date("2026-04-30")))
  expect slips.all(slip => slip.activity.compensation.size == 1)
  for page in slips.map(slip => slip_report.text_of(slip, true)) + [report_on(book, "2026-04-30")] {
    expect page.lines().all(line => line.size <= 110)
  }
}
