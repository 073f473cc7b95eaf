// The rules that every settlement has to keep, on generated books. Each is judged by itself, and
// not by what the model would answer. slips.tests does the same for slips.
import time { YearMonth }
import ./book { Book, Handover, PastPayout, PastTransfer, Payment, Percent, Redraw, Rules }
import ./books { Dice, all_months, days_in, people }
import ./compensation { Award }
import ./helpers { date }
import ./model { Model, generated, generated_busy, pairs }
import ./money { max_rupees }
import ./settlement { Settlement, settle }

// Fees and transfers.

fn months_paid_and_owed(settlement: Settlement) -> List<List<(YearMonth, Int)>> {
  settlement.households.flat_map(statement => {
    statement.receipts.map(receipt => pairs(receipt.months)) + [pairs(statement.arrears)]
  })
}

test "households pay just what they would if their collector had never changed" (seed: u64) {
  Model { book, today } = generated(seed)
  payments = book.payments.map(payment => Payment { ..payment, collected_by: "asha" })
  unchanged = Book { ..book, redraws: [], covers: [], payments }
  expect months_paid_and_owed(settle(book, today)) == months_paid_and_owed(settle(unchanged, today))
}

test "which redraw a handover is in never changes who earns a fee" (seed: u64) {
  Model { book, today } = generated_busy(seed)
  handovers = book.redraws.flat_map(redraw => redraw.handovers)
  together = [Redraw { name: "all", handovers }]
  apart = handovers.map(one => Redraw { name: "{one.building} {one.on}", handovers: [one] })
  relisted = Book { ..book, redraws: each(copy together[..], apart) }
  expect settle(relisted, today).households == settle(book, today).households
}

test "however much is owed, no fees move if nothing is collected" (seed: u64) {
  Model { book, today } = generated(seed)
  rules = Rules { ..book.rules, floor_percents: [] }
  expect settle(Book { ..book, rules, payments: [], past_transfers: [] }, today).transfers
    .is_empty()
}

test "once a settlement is carried out, nothing is left to settle" (seed: u64) {
  model = generated(seed)
  settlement = settle(model.book, model.today)
  var book = copy model.book
  for each in settlement.transfers {
    past = PastTransfer { from: each.from, to: each.to, on: model.today, rupees: each.rupees }
    book.past_transfers.push(past)
  }

  for each in settlement.payouts {
    book.past_payouts.push(PastPayout {
      collector: each.collector,
      on: model.today,
      rupees: each.rupees,
    })
  }

  again = settle(book, model.today)
  expect again.transfers.is_empty() and again.payouts.is_empty()
}

test "the order of the book's lists doesn't change what anyone gets" (seed: u64) {
  model = each(generated(seed), generated_busy(seed))
  var book = copy model.book
  book.collectors.reverse()
  book.buildings.reverse()
  book.redraws.reverse()
  for edit redraw in book.redraws { redraw.handovers.reverse() }
  book.covers.reverse()
  book.payments.reverse()

  (first, second) = (settle(model.book, model.today), settle(book, model.today))
  expect first.accounts == second.accounts and first.compensation == second.compensation
  expect first.transfers == second.transfers and first.payouts == second.payouts
}

// Floors.

test "whoever loses a building is made up to the route that they had" (seed: u64) {
  var model = each(generated(seed), generated_busy(seed))
  model.book.rules.floor_percents = [100]
  awards = settle(model.book, model.today).compensation
  for redraw in model.redraws() {
    moves = model.moves(redraw)
    for (loser, loss) in moves {
      // What this redraw gave them earlier is the other half of a swap, and isn't protected.
      takeovers = moves.filter(each => each.1.to == loser).map(each => each.1.on)
      month = loss.on.year_month()
      had = model.income(loser, month, min(loss.on, takeovers.min() else loss.on))
      lines = awards.filter(award => award.month == month).flat_map(award => award.lines)
      top_ups = lines.filter(line => line.standing.collector == loser and line.total() > 0)
      expect model.income(loser, month) + top_ups.sum(line => line.total()) >= had
    }
  }
}

// What a collector is topped up by in a month, over all redraws.
fn topped_up(person: Str, month: YearMonth, awards: [Award]) -> Int {
  lines = awards.filter(award => award.month == month).flat_map(award => award.lines)
  lines.filter(line => line.standing.collector == person).sum(line => line.total())
}

test "a floor in rupees never leaves anyone with less from the fund" (seed: u64) {
  var model = each(generated(seed), generated_busy(seed))
  model.book.rules.compensation_from = :fund
  with_floor = settle(model.book, model.today).compensation
  model.book.rules.floor_rupees = 0
  without = settle(model.book, model.today).compensation
  for month in all_months() {
    for person in people {
      expect topped_up(person, month, with_floor) >= topped_up(person, month, without)
    }
  }
}

test "the largest floor in rupees costs just what protecting whole routes does" (seed: u64) {
  Model { book, today } = each(generated(seed), generated_busy(seed))
  largest = Rules { ..book.rules, floor_rupees: max_rupees }
  floor_percents = List.filled<Percent>(book.rules.floor_percents.size, 100)
  whole = Rules { ..book.rules, floor_percents, floor_rupees: 0 }

  first = settle(Book { ..book, rules: largest }, today)
  second = settle(Book { ..book, rules: whole }, today)
  expect first.accounts == second.accounts and first.payouts == second.payouts
}

// Returns, and what counts as one redraw.

test "a handover that's undone in its term costs nothing once both routes are back" (seed: u64) {
  var model = generated_busy(seed), dice = Dice(~seed)
  building = copy model.book.buildings[dice.below(model.book.buildings.size)]
  given = Handover { building: building.name, to: dice.person(), on: dice.day() }
  term = all_months().filter(month => model.is_in_term(given, month)).flat_map(days_in)
  later = term.filter(day => given.on < day)
  on = later[[0, later.size - 1, dice.below(later.size)][dice.below(3)]]
  pair = [given, Handover { building: building.name, to: building.first_collector, on }]

  // The book's other handovers stay, but each is now to whoever already has the building.
  listed = copy model.book.redraws
  for edit redraw in model.book.redraws { redraw.handovers.clear() }
  for each in pair {
    model.book.redraws[dice.below(listed.size)].handovers.push(each)
  }

  for at, redraw in listed {
    for each in redraw.handovers {
      if pair.any(own => own.building == each.building and own.on == each.on) { continue }
      held = model.book.buildings.first_where(one => one.name == each.building) else panic("listed")
      to = model.holder(held, day => day < each.on)
      model.book.redraws[at].handovers.push(Handover { ..each, to })
    }
  }

  for award in settle(model.book, model.today).compensation {
    expect days_in(award.month).any(day => given.on <= day < on)
  }
}

test "once every handover is undone in its term, no compensation moves" (seed: u64) {
  var book = generated_busy(seed).book, dice = Dice(~seed)
  book.redraws = dice.redraws_all_undone(book)
  last = book.handovers().map(handover => handover.on).max() else return
  for award in settle(book, date("2030-01-01")).compensation {
    expect award.month.first_day() < last
  }
}

test "after a month with no protection, only the routes matter, and not their past" (seed: u64) {
  var model = generated_busy(seed), dice = Dice(~seed)
  quiet = dice.month()
  model.book.redraws = model.book.redraws.map(redraw => {
    Redraw {
      ..redraw,
      handovers: redraw.handovers.filter(each => not model.is_in_term(each, quiet)),
    }
  })

  // This book begins with the routes as they were in that month.
  var fresh = copy model.book
  for edit building in fresh.buildings {
    building.first_collector = model.holder(building, on => on < quiet.first_day())
  }

  for edit redraw in fresh.redraws { redraw.handovers.retain(each => quiet.last_day() < each.on) }

  expect settle(model.book, model.today).compensation.filter(award => quiet <= award.month)
    == settle(fresh, model.today).compensation
}

test "who pays for one day's handovers doesn't depend on what their redraws are called" (
  seed: u64,
) {
  var book = generated_busy(seed).book, dice = Dice(~seed)
  on = dice.day()
  book.redraws = book.buildings.map(building => Redraw { name: building.name, handovers: [] })
  for building in book.buildings {
    handover = Handover { building: building.name, to: dice.person(), on }
    book.redraws[dice.below(book.buildings.size)].handovers.push(handover)
  }

  var renamed = copy book
  for at, redraw in book.redraws.reversed() { renamed.redraws[at].name = redraw.name }

  (first, second) = (settle(book, date("2030-01-01")), settle(renamed, date("2030-01-01")))
  expect first.accounts == second.accounts and first.payouts == second.payouts
}

test "a month's compensation is final once it has ended" (seed: u64) {
  book = each(generated(seed), generated_busy(seed)).book
  in_the_end = settle(book, date("2030-01-01")).compensation
  for month in all_months()[..18] {
    at_its_end = settle(book, month.last_day()).compensation
    expect at_its_end.filter(award => award.is_due)
      == in_the_end.filter(award => award.month <= month)
  }
}
