import tasks
import ./book { PastPayout, PastTransfer, Redraw }
import ./helpers { book_of, building, cover, date, fee, handover, month, payment, redraw }

// Returns what's wrong with a sound book after a change to it.
fn mistake_after(change: fn(edit Book)) -> Text {
  var book = book_of([building("lotus", "asha", 100), building("neem", "bina", 100)])
  book.redraws.push(redraw("lotus", "bina", "2026-04-11"))
  book.covers.push(cover("lotus", "devi", "2026-02-01", "2026-02-10"))
  book.payments.push(payment("lotus", 100, "asha", "2026-01-05"))
  change(edit book)
  check_book(book) catch mistake { return mistake.text() }
  "nothing"
}

test "a name is listed only once" {
  expect mistake_after(_ => {}) == "nothing"
  expect mistake_after(book => book.collectors.push("asha")) == "collector 'asha' is listed twice"
  expect mistake_after(book => book.buildings[1].name = "lotus")
    == "building 'lotus' is listed twice"
  expect mistake_after(book => book.buildings[1].households[0].name = "lotus")
    == "household 'lotus' is listed twice"
  expect mistake_after(book => book.payments.push(payment("lotus", 50, "bina", "2026-01-05")))
    == "receipt 'lotus 2026-01-05' is listed twice"
  expect mistake_after(book => book.redraws.push(redraw("lotus", "chand", "2026-04-11")))
    == "redraw 'lotus 2026-04-11' is listed twice"
}

test "a collector who isn't listed is refused wherever they're named" {
  unknown = "names collector 'x', which isn't listed"
  expect mistake_after(book => book.buildings[0].first_collector = "x")
    == "building 'lotus' {unknown}"
  expect mistake_after(book => book.redraws[0].handovers[0].to = "x")
    == "redraw 'lotus 2026-04-11' {unknown}"
  expect mistake_after(book => book.covers[0].substitute = "x")
    == "the cover from 2026-02-01 {unknown}"
  expect mistake_after(book => book.payments[0].collected_by = "x")
    == "receipt 'lotus 2026-01-05' {unknown}"

  payout = PastPayout { collector: "x", on: date("2026-05-01"), rupees: 5 }
  expect mistake_after(book => book.past_payouts.push(payout))
    == "the payout on 2026-05-01 {unknown}"

  (from, to) = each(("x", "asha"), ("asha", "x"))
  transfer = PastTransfer { from, to, on: date("2026-05-01"), rupees: 5 }
  expect mistake_after(book => book.past_transfers.push(transfer))
    == "the transfer on 2026-05-01 {unknown}"
}

test "so is a building or a household" {
  expect mistake_after(book => book.redraws[0].handovers[0].building = "x")
    == "redraw 'lotus 2026-04-11' names building 'x', which isn't listed"
  expect mistake_after(book => book.covers[0].buildings.push("x"))
    == "the cover from 2026-02-01 names building 'x', which isn't listed"
  expect mistake_after(book => book.payments[0].household = "x")
    == "receipt 'lotus 2026-01-05' names household 'x', which isn't listed"
}

test "records that contradict each other are refused" {
  expect mistake_after(book => book.buildings[0].households[0].fees.push(fee("2026-01", 90)))
    == "household 'lotus' has two fees from 2026-01"

  again = Redraw { name: "again", handovers: [handover("lotus", "chand", "2026-04-11")] }
  expect mistake_after(book => book.redraws.push(again))
    == "building 'lotus' is handed over twice on 2026-04-11"

  expect mistake_after(book => book.payments[0].for_month = month("2026-01")) == "nothing"
  expect mistake_after(book => book.payments[0].for_month = month("2025-12"))
    == "receipt 'lotus 2026-01-05' is for 2025-12, before the household's first fee"
}

test "a building has at most one substitute on a day" {
  inside = cover("lotus", "devi", "2026-02-02", "2026-02-03")
  next = cover("lotus", "chand", "2026-02-11", "2026-02-12")
  elsewhere = cover("neem", "chand", "2026-02-01", "2026-02-10")
  expect mistake_after(book => book.covers.extend([inside, next, elsewhere])) == "nothing"

  overlapping = cover("lotus", "chand", "2026-02-10", "2026-02-12")
  expect mistake_after(book => book.covers.extend([overlapping, inside]))
    == "building 'lotus' has two substitutes on 2026-02-10"
}

test "a cover of thousands of buildings is checked in little memory" {
  var book = book_of(List.filled_by(3000, at => building("building {at}", "asha", 100)))
  book.covers.push(cover("building 0", "devi", "2026-02-01", "2026-02-10"))
  book.covers[0].buildings = book.buildings.map(each => each.name)
  tasks.isolated(limits: tasks.Limits { memory: 32 << 20 }, () => check_book(book))
}
