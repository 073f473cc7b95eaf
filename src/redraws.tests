// Which redraw each handover counts in. The examples with a whole report are in test/examples.
import ./book { Book, Percent, Rules }
import ./helpers { building, date, handover }
import ./money { Rupees }
import ./periods { Period }
import ./report
import ./settlement { settle }
import ./slip_report
import ./slips { slips_for }

// Each building has a name, a first collector and a monthly fee.
fn ward(floor_percents: [Percent], buildings: [(Str, Str, Rupees)]) -> Book {
  var book = Book { rules: Rules { floor_percents }, collectors: [], buildings: [] }
  for (name, collector, rupees) in buildings {
    book.collectors.push_unique(collector)
    book.buildings.push(building(name, collector, rupees))
  }

  book
}

fn list(edit book: Book, name: Str, listed: Handover) {
  book.collectors.push_unique(listed.to)
  if edit book.redraws.first_where(redraw => redraw.name == name) is some(redraw) {
    redraw.handovers.push(listed)
  } else {
    book.redraws.push(Redraw { name, handovers: [listed] })
  }
}

test "redraws don't stay joined once their joint redraw is over" {
  var book = ward(
    [100],
    [("Lotus", "Asha", 600), ("Neem", "Asha", 250), ("Palm", "Devi", 150), ("Teak", "Esha", 100)],
  )
  list(edit book, "East", handover("Lotus", "Bina", "2026-04-01"))
  list(edit book, "West", handover("Neem", "Chand", "2026-04-01"))
  list(edit book, "East", handover("Palm", "Bina", "2026-08-01"))
  list(edit book, "West", handover("Teak", "Chand", "2026-08-01"))
  awards = settle(book, date("2026-08-31")).compensation
  expect awards.map(award => "{award.month} {award.redraw}").join(", ")
    == "2026-04 East + West, 2026-08 East, 2026-08 West"
}

type JoinedCount = Int where 1 <= it <= 500

test "however many redraws are joined, every line fits on a page" (count: JoinedCount) {
  var book = ward([90], [])
  book.collectors.push("Asha")
  for at in 0..count {
    book.buildings.push(building("Block {at}", "Asha", 100))
    list(edit book, "Route {at}", handover("Block {at}", "Bina", "2026-04-01"))
  }

  slips = slips_for(book, Period(date("2026-04-30")))
  expect slips.all(slip => slip.activity.compensation.size == 1)
  summary = report.summary(settle(book, date("2026-04-30")))
  for page in slips.map(slip => slip_report.text_of(slip, true)) + [summary] {
    expect page.lines().all(line => line.size <= 110)
  }
}
