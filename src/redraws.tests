// Which redraw each handover counts in. The examples with a whole report are in test/examples.
import ./book { Rules }
import ./helpers { building, date, handover, redraw, three_routes }
import ./periods { Period }
import ./report
import ./settlement { settle }
import ./slip_report
import ./slips { slips_for }

fn names_and_sizes(redraws: [Redraw]) -> List<(Name, Size)> {
  counted_redraws(Routes(three_routes([90], redraws))).map(each => (each.name, each.handovers.size))
}

test "a return prolongs the redraw that it counts in, and not the one that lists it" {
  given = [handover("lotus", "bina", "2026-02-02"), handover("palm", "chand", "2026-05-01")]
  listing = [handover("teak", "devi", "2026-02-01"), handover("neem", "devi", "2026-04-01")]
  redraws = [
    Redraw { name: "given", handovers: given },
    Redraw { name: "listing", handovers: listing + [handover("lotus", "asha", "2026-03-31")] },
  ]

  expect names_and_sizes(redraws) == [("listing", 1), ("given", 3), ("listing", 1)]
}

test "a return doesn't begin the redraw that lists it, or link it to another" {
  listing = [handover("lotus", "asha", "2026-04-10"), handover("teak", "devi", "2026-04-10")]
  redraws = [
    Redraw { name: "listing", handovers: listing },
    redraw("lotus", "bina", "2026-04-01"),
    redraw("rose", "asha", "2026-04-10"),
  ]

  expect names_and_sizes(redraws)
    == [("lotus 2026-04-01", 2), ("listing", 1), ("rose 2026-04-10", 1)]
}

test "a return goes by the term of the latest handover that it fits" {
  days = ["04-01", "04-03", "04-04", "05-02", "05-03", "05-04", "06-01"]
  holders = ["bina", "asha", "bina", "chand", "bina", "asha", "bina"]
  redraws = List.filled_by(days.size, at => redraw("lotus", holders[at], "2026-{days[at]}"))
  expect names_and_sizes(redraws) == [("lotus 2026-04-01", 5), ("lotus 2026-05-02", 2)]
}

test "redraws stay joined until the joint one is over, and may then join again" {
  east = [
    handover("lotus", "bina", "2026-02-01"),
    handover("lotus", "devi", "2026-03-01"),
    handover("rose", "chand", "2026-06-01"),
    handover("lotus", "bina", "2026-10-01"),
  ]

  // Without East's handover in March, the joint redraw would be over by April.
  west = [
    handover("neem", "chand", "2026-02-01"),
    handover("neem", "devi", "2026-04-01"),
    handover("neem", "asha", "2026-06-01"),
    handover("neem", "bina", "2026-10-01"),
  ]

  redraws = [Redraw { name: "west", handovers: west }, Redraw { name: "east", handovers: east }]
  expect names_and_sizes(redraws)
    == [("east + west", 4), ("east", 1), ("west", 1), ("east + west", 2)]
}

type JoinedCount = Int where 1 <= it <= 500

test "however many redraws are joined, every line fits on a page" (count: JoinedCount) {
  var book = Book {
    rules: Rules { floor_percents: [90] },
    collectors: ["asha", "bina"],
    buildings: [],
  }

  for at in 0..count {
    book.buildings.push(building("Block {at}", "asha", 100))
    book.redraws.push(Redraw { ..redraw("Block {at}", "bina", "2026-04-01"), name: "Route {at}" })
  }

  slips = slips_for(book, Period(date("2026-04-30")))
  expect slips.all(slip => slip.activity.compensation.size == 1)
  summary = report.summary(settle(book, date("2026-04-30")))
  for page in slips.map(slip => slip_report.text_of(slip, true)) + [summary] {
    expect page.lines().all(line => line.size <= 110)
  }
}
