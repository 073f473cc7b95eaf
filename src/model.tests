// Compares whole settlements with a slow model, on generated books. The model follows README.md,
// and calls nothing of the library's but `settle`.
import time { Date, YearMonth }
import ./book { Book, Building, Handover, Household, PastPayout, PastTransfer, Payment, Redraw }
import ./book { Rules }
import ./books { Dice, all_months, days_in, people }
import ./helpers { date }
import ./settlement { Settlement, settle }
import ./statements { Earning }

data Model { book: Book, today: Date }

fn fee_of(household: Household, month: YearMonth) -> Int {
  household.fees.filter(fee => fee.from <= month).max_by(fee => fee.from)?.rupees else 0
}

// Replays the handovers that `counts` accepts, and that have happened.
fn Model.holder(self, building: Building, counts: fn(Date) -> Bool) -> Text {
  var holder = Text(building.first_collector)
  for handover in @book.redraws.flat_map(redraw => redraw.handovers).sorted_by(each => each.on) {
    if handover.building == building.name and handover.on <= @today and counts(handover.on) {
      holder = handover.to
    }
  }

  holder
}

// Each share has to be within a paisa of the exact one.
fn Model.check_shares(self, building: Building, earning: Earning) {
  days = days_in(earning.month)
  var hundredths = Map<Text, Int>()
  for day in days {
    var left = 100
    covers = @book.covers.filter(cover => cover.buildings.has(building.name))
    if covers.first_where(each => each.from <= day <= min(each.through, @today)) is some(cover) {
      hundredths.get_or_insert(cover.substitute, 0) += @book.rules.substitute_percent
      left -= @book.rules.substitute_percent
    }

    hundredths.get_or_insert(@holder(building, on => on <= day), 0) += left
  }

  for person in people {
    paise = earning.shares.filter(share => share.collector == person).sum(each => each.rupees.units)
    expect (paise * days.size - earning.rupees * (hundredths.get(person) else 0)).abs() < days.size
  }
}

fn pairs(earnings: [Earning]) -> List<(YearMonth, Int)> {
  earnings.map(earning => (earning.month, Int(earning.rupees)))
}

fn Model.check_household(self, building: Building, household: Household, settlement: Settlement) {
  statement = settlement.households.first_where(each => each.household == household.name)
    else panic("every household has a statement")
  payments = @book.payments.filter(each => each.household == household.name and each.on <= @today)
  expect statement.receipts.size == payments.size
  expect statement.collector == @holder(building, _ => true)

  var owes = Map.of(all_months(), month => (month, fee_of(household, month)))
  for at, payment in payments.sorted_by(each => (each.on, each.receipt[..])) {
    start = payment.for_month else all_months()[0]
    var left = Int(payment.rupees), months = List<(YearMonth, Int)>()
    for month in all_months().sorted_by(each => each < start) {
      rupees = min(left, owes[month])
      if rupees > 0 { months.push((month, rupees)) }
      owes[month] -= rupees
      left -= rupees
    }

    receipt = statement.receipts[at]
    expect receipt.receipt == payment.receipt and receipt.collected_by == payment.collected_by
    expect pairs(receipt.months) == months and receipt.overpaid == left
    for earning in receipt.months { @check_shares(building, earning) }
  }

  unpaid = owes.map((month, rupees) => (month, rupees)).filter(each => each.1 > 0)
  expect statement.next_due == unpaid.first().map(each => each.0)
  expect pairs(statement.arrears) == unpaid.filter(each => each.0.last_day() <= @today)
  for earning in statement.arrears { @check_shares(building, earning) }
}

// A route's fees for a month, counting only the handovers before `cutoff`.
fn Model.income(self, person: Str, month: YearMonth, cutoff: Date) -> Int {
  days = days_in(month)
  var total = 0
  for building in @book.buildings {
    held = days.count(day => @holder(building, on => on <= day and on < cutoff) == person)
    total += held * building.households.sum(household => fee_of(household, month))
  }

  (2 * total + days.size) / (2 * days.size)
}

// The handovers of a redraw that moved a building, each with the collector who lost it.
fn Model.moves(self, redraw: Redraw) -> List<(Text, Handover)> {
  var moves = List<(Text, Handover)>()
  for building in @book.buildings {
    for handover in redraw.handovers {
      if handover.building != building.name or handover.on > @today { continue }
      from = @holder(building, on => on < handover.on)
      if from != handover.to { moves.push((from, handover)) }
    }
  }

  moves
}

fn Model.floor(self, person: Str, redraw: Redraw, month: YearMonth) -> Int {
  losses = @moves(redraw).filter(each => each.0 == person).map(each => each.1.on)
  lost_on = losses.filter(on => on <= month.last_day()).max() else return 0
  full_months = all_months().count(each => lost_on <= each.first_day() and each <= month)
  @book.rules.floor_percents.get(max(full_months, 1) - 1) else 0
}

fn began(redraw: Redraw) -> Date {
  redraw.handovers.map(each => each.on).min() else date("9999-01-01")
}

fn Model.check_compensation(self, month: YearMonth, settlement: Settlement) {
  var incomes = Map.of(people, person => (person, @income(person, month, date("9999-01-01"))))
  for redraw in @book.redraws.sorted_by(each => (-began(each).day_number(), each.name[..])) {
    awards =
      settlement.compensation.filter(each => each.month == month and each.redraw == redraw.name)
    expect awards.all(award => award.is_due == (month.last_day() <= @today))

    lines = awards.flat_map(award => award.lines)
    var shortfalls = 0, gains = 0
    for person in people {
      old_route = @income(person, month, began(redraw))
      shortfall = max(old_route * @floor(person, redraw, month) / 100 - incomes[person], 0)
      pays = @book.rules.compensation_from == :gainers
        and @moves(redraw).any(each => each.1.to == person)
      gain = if pays { max(incomes[person] - old_route, 0) } else { 0 }
      own = lines.filter(line => line.standing.collector == person)
      awarded = own.sum(line => line.from_collectors + line.from_fund)
      expect if shortfall > 0 { awarded == shortfall } else { -gain <= awarded <= 0 }

      incomes[person] += awarded
      shortfalls += shortfall
      gains += gain
    }

    expect lines.sum(line => line.from_fund) == max(shortfalls - gains, 0)
  }
}

// A collector's balance is what they earned, less the cash that they hold for it.
fn Model.check_account(self, person: Str, settlement: Settlement) {
  var paise = 0, from_fund = 0
  for receipt in settlement.households.flat_map(statement => statement.receipts) {
    if receipt.collected_by == person { paise -= (receipt.rupees - receipt.overpaid) * 100 }
    for share in receipt.months.flat_map(earning => earning.shares) {
      if share.collector == person { paise += share.rupees.units }
    }
  }

  for line in settlement.compensation.filter(award => award.is_due).flat_map(award => award.lines) {
    if line.standing.collector != person { continue }
    paise += line.from_collectors * 100
    from_fund += line.from_fund
  }

  for past in @book.past_transfers.filter(each => each.on <= @today) {
    if past.from == person { paise += past.rupees * 100 }
    if past.to == person { paise -= past.rupees * 100 }
  }

  for past in @book.past_payouts {
    if past.collector == person and past.on <= @today { from_fund -= past.rupees }
  }

  paid_in = settlement.transfers.filter(each => each.to == person).sum(each => each.rupees)
  paid_out = settlement.transfers.filter(each => each.from == person).sum(each => each.rupees)
  expect ((paid_in - paid_out) * 100 - paise).abs() < 100
  expect settlement.payouts.filter(each => each.collector == person).sum(each => each.rupees)
    == from_fund
}

fn generated(seed: u64) -> Model {
  var dice = Dice(seed)
  Model {
    book: dice.book(),
    today: if dice.below(2) == 0 { dice.day() } else { date("2029-09-30") },
  }
}

test "a settlement agrees with the model" (seed: u64) {
  model = generated(seed)
  settlement = settle(model.book, model.today)
  for building in model.book.buildings {
    for household in building.households { model.check_household(building, household, settlement) }
  }

  for month in all_months() { model.check_compensation(month, settlement) }
  for person in people { model.check_account(person, settlement) }
}

fn months_paid_and_owed(settlement: Settlement) -> List<List<(YearMonth, Int)>> {
  settlement.households.flat_map(statement => {
    statement.receipts.map(receipt => pairs(receipt.months)) + [pairs(statement.arrears)]
  })
}

test "households pay just what they would if their collector had never changed" (seed: u64) {
  Model { book, today } = generated(seed)
  payments = book.payments.map(payment => Payment { ..payment, collected_by: "asha" })
  unchanged = Book { ..book, redraws: [], covers: [], payments }
  expect months_paid_and_owed(settle(book, today)) == months_paid_and_owed(settle(unchanged, today))
}

test "however much is owed, no fees move if nothing is collected" (seed: u64) {
  Model { book, today } = generated(seed)
  rules = Rules { ..book.rules, floor_percents: [] }
  expect settle(Book { ..book, rules, payments: [], past_transfers: [] }, today).transfers
    .is_empty()
}

test "once a settlement is carried out, nothing is left to settle" (seed: u64) {
  model = generated(seed)
  settlement = settle(model.book, model.today)
  var book = copy model.book
  for each in settlement.transfers {
    past = PastTransfer { from: each.from, to: each.to, on: model.today, rupees: each.rupees }
    book.past_transfers.push(past)
  }

  for each in settlement.payouts {
    book.past_payouts.push(PastPayout {
      collector: each.collector,
      on: model.today,
      rupees: each.rupees,
    })
  }

  again = settle(book, model.today)
  expect again.transfers.is_empty() and again.payouts.is_empty()
}

test "the order of the book's lists doesn't change what anyone gets" (seed: u64) {
  model = generated(seed)
  var book = copy model.book
  book.collectors.reverse()
  book.buildings.reverse()
  book.redraws.reverse()
  for edit redraw in book.redraws { redraw.handovers.reverse() }
  book.covers.reverse()
  book.payments.reverse()

  (first, second) = (settle(model.book, model.today), settle(book, model.today))
  expect first.accounts == second.accounts and first.compensation == second.compensation
  expect first.transfers == second.transfers and first.payouts == second.payouts
}
