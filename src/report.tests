import ./book { Book, PastTransfer, Rules }
import ./helpers { book_of, building, cover, date, fee, payment, redraw }
import ./settlement { settle }

// This has what examples/ward.json lacks: payouts, fees for the same month, several months of
// arrears, and an overpayment that a substitute took.
fn settled() -> Settlement {
  var book = Book {
    ..book_of([
      building("lotus", "chand", 300),
      building("neem", "chand", 60),
      building("palm", "devi", 10),
    ]),
    rules: Rules { substitute_percent: 50, floor_percents: [90], compensation_from: :fund },
    redraws: [redraw("lotus", "asha", "2026-04-01"), redraw("neem", "bina", "2026-03-01")],
    covers: [cover("lotus", "devi", "2026-04-01", "2026-04-10")],
    payments: [
      payment("lotus", 1400, "chand", "2026-04-02"),
      payment("neem", 121, "devi", "2026-04-03"),
    ],
    past_transfers: [PastTransfer { from: "chand", to: "asha", on: date("2026-04-09"), rupees: 7 }],
  }

  book.buildings[1].households[0].fees.push(fee("2026-03", 0))
  book.redraws.push(redraw("palm", "bina", "2026-02-01"))
  settle(book, date("2026-04-30"))
}

test "the summary has each amount in its own column" {
  expect summary(settled()) == """
    Settlement to the end of 2026-04-30, in rupees

    Transfers
    From   To    Rupees
    chand  asha     373
    devi   asha      70

    Owed by the cooperative's fund
    To     Rupees
    chand     270
    devi        9

    Accounts (a minus means that the collector owes)
    Collector  Prepaid  Same month  Arrears  Compensation  Past transfers  Balance
    asha        200.00      250.00     0.00             0              -7      443
    bina          0.00        0.00     0.00             0               0        0
    chand      -200.00     -300.00   120.00             0               7     -373
    devi          0.00       50.00  -120.00             0               0      -70

    Compensation
    Month    Status  Redraw            Collector  Old route  Income  From collectors  From the fund
    2026-02  due     palm 2026-02-01   devi              10       0                0              9
    2026-04  due     lotus 2026-04-01  chand            300       0                0            270

    Arrears that aren't collected yet
    Earned by  Rupees
    bina        30.00
    devi        10.00

    Overpaid, to be given back
    Household  Receipt          Held by  Rupees
    neem       neem 2026-04-03  devi          1

    """
}

test "the details add up all of a household's arrears" {
  expect details(settled()).ends_with("""
    Household  Building  Collector  Next due  Arrears
    lotus      lotus     asha       2026-05         0
    neem       neem      bina       nothing         0
    palm       palm      bina       2026-01        40

    """)
}
