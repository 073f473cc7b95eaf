// Who is topped up in each month, and who pays. The examples with a whole report are in
// test/examples.
import ./helpers { book_of, building, cover, date, fee, handover, redraw, three_routes }
import ./money { max_rupees }

fn described(line: Line) -> Text {
  from_fund = if line.from_fund > 0 { " and {line.from_fund} from the fund" } else { "" }
  "{line.standing.collector} {line.from_collectors}{from_fund}"
}

fn schedule(book: Book) -> Text {
  awards = awards_of(book, date("9999-12-31"))
  awards.map(award => "{award.month}: {award.lines.map(described).join(", ")}").join("; ")
}

test "compensation follows the floors, and then stops" {
  redraws = [redraw("lotus", "bina", "2026-04-01")]
  expect schedule(three_routes([90, 60], redraws))
    == "2026-04: asha 500, bina -500; 2026-05: asha 200, bina -200"
  expect schedule(three_routes([], redraws)) == ""
  expect schedule(three_routes([40], redraws)) == ""
}

test "a month is due once it has ended" {
  book = three_routes([90, 60], [redraw("lotus", "bina", "2026-04-01")])
  expect awards_of(book, date("2026-04-29")).map(award => award.is_due) == [false, false]
  expect awards_of(book, date("2026-04-30")).map(award => award.is_due) == [true, false]
}

test "the rest of a month that has begun comes on top of the full months" {
  expect schedule(three_routes([90], [redraw("lotus", "bina", "2026-04-16")]))
    == "2026-04: asha 200, bina -200; 2026-05: asha 500, bina -500"
}

test "the rules may have the fund pay" {
  var book = three_routes([90], [redraw("lotus", "bina", "2026-04-01")])
  book.rules.compensation_from = :fund
  expect schedule(book) == "2026-04: asha 0 and 500 from the fund"
}

test "a swap whose handovers are days apart compensates only for the days between" {
  handovers = [handover("rose", "asha", "2026-03-28"), handover("lotus", "bina", "2026-04-01")]

  // Bina has no route for four days, so March brings her 435 rupees against a floor of 450.
  expect schedule(three_routes([90, 90], [Redraw { name: "swap", handovers }]))
    == "2026-03: asha -15, bina 15"
}

test "a fee cut, a substitute and a handover that changes nothing aren't compensated" {
  redraws = [redraw("palm", "bina", "2026-04-01"), redraw("lotus", "asha", "2026-04-01")]
  var book = three_routes([70], redraws)
  book.buildings[0].households[0].fees.push(fee("2026-04", 300))
  book.covers.push(cover("neem", "devi", "2026-04-01", "2026-04-30"))
  expect schedule(book) == ""
}

test "two small cuts add up while the first is still protected" {
  redraws = [redraw("palm", "bina", "2026-04-01"), redraw("neem", "chand", "2026-05-01")]
  expect schedule(three_routes([70, 70], redraws)) == "2026-05: asha 100, bina -100"
}

test "a fall that two redraws protect is made up once" {
  redraws = [redraw("neem", "bina", "2026-04-01"), redraw("lotus", "chand", "2026-05-01")]
  expect schedule(three_routes([100, 100], redraws))
    == "2026-04: asha 250, bina -250; 2026-05: asha 600, chand -600; 2026-05: asha 250, bina -250; "
      + "2026-06: asha 600, chand -600"
}

test "the fund pays for a gainer who has passed the building on" {
  redraws = [redraw("lotus", "bina", "2026-04-01"), redraw("lotus", "chand", "2026-05-01")]
  expect schedule(three_routes([45, 45], redraws))
    == "2026-04: asha 50, bina -50; 2026-05: asha 0 and 50 from the fund"
}

test "someone who only lost in a redraw doesn't pay for it, even if another made them better off" {
  handovers = [handover("rose", "devi", "2026-04-01"), handover("teak", "devi", "2026-04-01")]
  redraws = [Redraw { name: "april", handovers }, redraw("lotus", "bina", "2026-05-01")]

  // In May, Bina has 600 rupees where she had 500.
  expect schedule(three_routes([40, 40], redraws))
    == "2026-04: bina 200, chand 200, devi -400; 2026-05: chand 200, devi -200"
}

test "nobody pays for the months of a redraw that came before their own part in it" {
  handovers = [handover("lotus", "devi", "2026-04-01"), handover("palm", "bina", "2026-06-01")]
  redraws = [Redraw { name: "staged", handovers }, redraw("teak", "bina", "2026-05-01")]

  // In May, Bina's gain is all from Chand, and she already pays toward his floor.
  expect schedule(three_routes([50, 50], redraws))
    == "2026-04: asha 100, devi -100; 2026-05: bina -250, chand 250; 2026-05: asha 100, devi -100; "
      + "2026-06: bina -250, chand 250; 2026-06: asha 250, bina -100, devi -150; "
      + "2026-07: asha 250, bina -130, devi -120"
}

// These change nothing, but keep a redraw of February from being over until after December.
fn prolonging() -> List<Handover> {
  ["03", "05", "07", "09", "11"].map(month => handover("neem", "asha", "2026-{month}-02"))
}

test "a loss late in a redraw is measured on what the collector had by then" {
  var handovers: List<Handover> = [
    handover("teak", "devi", "2026-02-01"),
    handover("rose", "devi", "2026-12-01"),
  ]
  if each(false, true) { handovers.append(prolonging()) }
  redraws = [Redraw { name: "staged", handovers }, redraw("lotus", "bina", "2026-03-01")]

  // Bina has had 1,100 rupees a month since March, and falls to 600 in December.
  expect schedule(three_routes([90], redraws))
    == "2026-02: chand 450, devi -450; 2026-03: asha 500, bina -500; 2026-12: bina 390, devi -390"
}

test "so is a late swap, but what the swap gives them isn't protected" {
  var handovers: List<Handover> = [
    handover("teak", "devi", "2026-02-01"),
    handover("palm", "bina", "2026-11-01"),
    handover("rose", "devi", "2026-12-01"),
  ]

  if each(false, true) { handovers.append(prolonging()) }

  // Bina goes from 1,100 rupees to 1,250, and then to 750.
  redraws = [Redraw { name: "staged", handovers }, redraw("lotus", "bina", "2026-03-01")]
  expect schedule(three_routes([90], redraws)).ends_with("; 2026-12: bina 240, devi -240")
}

test "a swap is compensated if the redraw is over before its second half" {
  halves = [handover("lotus", "bina", "2026-02-01"), handover("rose", "asha", "2026-12-01")]
  expect schedule(three_routes([90], [Redraw { name: "swap", handovers: halves }]))
    == "2026-02: asha 500, bina -500; 2026-12: asha -390, bina 390"
  expect schedule(three_routes([90], [Redraw { name: "swap", handovers: prolonging() + halves }]))
    == "2026-02: asha 500, bina -500"
}

test "of two separate redraws that began on one day, the first by name is worked out first" {
  (first_name, second_name) = each(("a", "b"), ("aa", "b"), ("a", "bb"), ("10", "9"))
  first = Redraw { ..redraw("lotus", "bina", "2026-04-01"), name: first_name }

  // A handover that changes nothing begins this one, but doesn't link it to the other.
  handovers = [handover("palm", "asha", "2026-04-01"), handover("neem", "chand", "2026-04-02")]
  second = Redraw { name: second_name, handovers }
  expect schedule(three_routes([70], each([first, second], [second, first])))
    == "2026-04: asha 542, bina -542; 2026-05: asha 250 and 300 from the fund, chand -250"
}

test "a listed redraw may have the same name as a joint one, and stays apart from it" {
  redraws = [
    Redraw { ..redraw("lotus", "bina", "2026-04-01"), name: "a" },
    Redraw { ..redraw("neem", "bina", "2026-04-01"), name: "b" },
    Redraw { ..redraw("teak", "devi", "2026-04-01"), name: "a + b" },
  ]

  expect schedule(three_routes([90], each(copy redraws[..], redraws.reversed())))
    == "2026-04: asha 750, bina -750; 2026-04: chand 450, devi -450"
}

test "cutting a joint redraw's name short doesn't change which is worked out first" {
  redraws = [
    Redraw { ..redraw("lotus", "bina", "2026-04-01"), name: "a" },
    Redraw { ..redraw("neem", "bina", "2026-04-01"), name: "c" },
    Redraw { ..redraw("palm", "bina", "2026-04-01"), name: "d" },
    Redraw { ..redraw("rose", "asha", "2026-04-01"), name: "e" },
    Redraw { ..redraw("teak", "devi", "2026-04-01"), name: "a + b" },
  ]

  expect awards_of(three_routes([90], redraws), date("2026-04-30"))
      .map(award => award.redraw)
      .join(", ")
    == "a + b, a + 3 more"
}

fn with_floor(floor_rupees: Rupees, book: Book) -> Book {
  Book { ..book, rules: Rules { ..book.rules, floor_rupees } }
}

test "a floor in rupees applies in each month of the term, even at 0 percent, and in no other" {
  redraws = [redraw("lotus", "bina", "2026-04-01")]
  expect schedule(with_floor(700, three_routes([90, 60, 0], redraws)))
    == "2026-04: asha 500, bina -500; 2026-05: asha 300, bina -300; 2026-06: asha 300, bina -300"

  on = each("2026-04-01", "2026-04-16")
  expect schedule(with_floor(700, three_routes([], [redraw("lotus", "bina", on)]))) == ""
}

test "a floor in rupees is the whole amount in a month that has begun" {
  expect schedule(with_floor(800, three_routes([0], [redraw("lotus", "bina", "2026-04-16")])))
    == "2026-04: asha 100, bina -100; 2026-05: asha 400, bina -400"
}

test "a floor in rupees lifts nobody above their old route, and isn't for a gainer" {
  book = three_routes([50], [redraw("palm", "devi", "2026-04-01")])
  expect schedule(with_floor(each(1000, 1001, max_rupees), book)) == "2026-04: asha 150, devi -150"
}

test "a floor in rupees costs nothing once a handover is undone" {
  redraws = [redraw("rose", "asha", "2026-04-01"), redraw("rose", "bina", "2026-05-01")]
  expect schedule(with_floor(3500, three_routes([50, 50, 50], redraws)))
    == "2026-04: asha -500, bina 500"
}

test "each collector has the floor in rupees for their own term in a redraw" {
  handovers = [handover("rose", "devi", "2026-04-01"), handover("teak", "devi", "2026-05-01")]
  expect schedule(with_floor(300, three_routes([0], [Redraw { name: "staged", handovers }])))
    == "2026-04: bina 300, devi -300; 2026-05: chand 300, devi -300"
}

test "where redraws overlap, each holds the floor in rupees to its own old route" {
  redraws = [redraw("neem", "bina", "2026-04-01"), redraw("lotus", "chand", "2026-05-01")]

  // Before May's redraw, Asha had 750 rupees.
  expect schedule(with_floor(800, three_routes([0, 0], redraws)))
    == "2026-04: asha 50, bina -50; 2026-05: asha 600, chand -600; 2026-05: asha 50, bina -50; "
      + "2026-06: asha 600, chand -600"
}

test "half a rupee of route income is rounded up" {
  var book = book_of([building("lotus", "asha", 101)])
  book.rules.floor_percents = [100]
  book.redraws.push(redraw("lotus", "bina", "2026-04-16"))
  expect awards_of(book, date("2026-04-30"))[0].lines.map(line => line.standing.income) == [51, 51]
}

test "the calendar may end before the protection does" {
  expect schedule(three_routes([90, 90], [redraw("lotus", "bina", "9999-12-01")]))
    == "9999-12: asha 500, bina -500"
}
