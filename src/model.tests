// Compares whole settlements with a slow model, on generated books. The model follows README.md,
// and calls nothing of the library's but `settle`. must_hold.tests borrows its readings of a book.
import time { Date, YearMonth }
import ./book { Book, Building, Handover, Household, Redraw }
import ./books { Dice, all_months, days_in, people }
import ./compensation { Award }
import ./helpers { date }
import ./ledger { Entries }
import ./money { Money }
import ./settlement { Settlement, settle }
import ./statements { Earning }
import ./top_ups { Line, Standing }

pub data Model { book: Book, today: Date }

fn fee_of(household: Household, month: YearMonth) -> Int {
  household.fees.filter(fee => fee.from <= month).max_by(fee => fee.from)?.rupees else 0
}

// The building's handovers so far, in order of date.
fn Model.history(self, building: Building) -> List<Handover> {
  @book.redraws
    .flat_map(redraw => redraw.handovers)
    .filter(handover => handover.building == building.name and handover.on <= @today)
    .sorted_by(handover => handover.on)
}

// Who has the building after the handovers whose day `counts` accepts.
pub fn Model.holder(self, building: Building, counts: fn(Date) -> Bool) -> Text {
  history = @history(building)
  history.last_where(handover => counts(handover.on))?.to else building.first_collector
}

// Each share has to be within a paisa of the exact one.
fn Model.check_shares(self, building: Building, earning: Earning) {
  days = days_in(earning.month)
  var hundredths = Map<Text, Int>()
  for day in days {
    var left = 100
    covers = @book.covers.filter(cover => cover.buildings.has(building.name))
    if covers.first_where(each => each.from <= day <= min(each.through, @today)) is some(cover) {
      hundredths.get_or_insert(cover.substitute, 0) += @book.rules.substitute_percent
      left -= @book.rules.substitute_percent
    }

    hundredths.get_or_insert(@holder(building, on => on <= day), 0) += left
  }

  for person in people {
    paise = earning.shares.filter(share => share.collector == person).sum(each => each.rupees.units)
    expect (paise * days.size - earning.rupees * (hundredths.get(person) else 0)).abs() < days.size
  }
}

pub fn pairs(earnings: [Earning]) -> List<(YearMonth, Int)> {
  earnings.map(earning => (earning.month, Int(earning.rupees)))
}

fn Model.check_household(self, building: Building, household: Household, settlement: Settlement) {
  statement = settlement.households.first_where(each => each.household == household.name)
    else panic("every household has a statement")
  payments = @book.payments.filter(each => each.household == household.name and each.on <= @today)
  expect statement.receipts.size == payments.size
  expect statement.building == building.name and statement.collector == @holder(building, _ => true)

  var owes = Map.of(all_months(), month => (month, fee_of(household, month)))
  for at, payment in payments.sorted_by(each => (each.on, each.receipt[..])) {
    start = payment.for_month else all_months()[0]
    var left = Int(payment.rupees), months = List<(YearMonth, Int)>()
    for month in all_months().sorted_by(each => each < start) {
      rupees = min(left, owes[month])
      if rupees > 0 { months.push((month, rupees)) }
      owes[month] -= rupees
      left -= rupees
    }

    receipt = statement.receipts[at]
    expect receipt.receipt == payment.receipt and receipt.collected_by == payment.collected_by
    expect receipt.on == payment.on and receipt.rupees == payment.rupees
    expect pairs(receipt.months) == months and receipt.overpaid == left
    for earning in receipt.months { @check_shares(building, earning) }
  }

  unpaid = owes.map((month, rupees) => (month, rupees)).filter(each => each.1 > 0)
  expect statement.next_due == unpaid.first().map(each => each.0)
  expect pairs(statement.arrears) == unpaid.filter(each => each.0.last_day() <= @today)
  for earning in statement.arrears { @check_shares(building, earning) }
}

// The handovers before `cutoff`, then their returns, then the returns of those, in order of date.
fn Model.followed(self, building: Building, cutoff: Date) -> List<Handover> {
  returns = @returns(building)
  var followed = List<Handover>()
  for handover in @history(building) {
    if handover.on < cutoff or (returns.get(handover.on) is some(given) and followed.has(given)) {
      followed.push(handover)
    }
  }

  followed
}

// The month's fees for a route as it really is, or for one that's measured just before `cutoff`.
pub fn Model.income(self, person: Str, month: YearMonth, cutoff: Date? = none) -> Int {
  days = days_in(month)
  var total = 0
  for building in @book.buildings {
    followed = if cutoff is some(day) { @followed(building, day) } else { @history(building) }
    held = days.count(day => {
      (followed.last_where(each => each.on <= day)?.to else building.first_collector) == person
    })

    total += held * building.households.sum(household => fee_of(household, month))
  }

  (2 * total + days.size) / (2 * days.size)
}

// The handovers of a redraw that moved a building, each with the collector who lost it.
pub fn Model.moves(self, redraw: Redraw) -> List<(Text, Handover)> {
  var moves = List<(Text, Handover)>()
  for building in @book.buildings {
    for handover in redraw.handovers {
      if handover.building != building.name or handover.on > @today { continue }
      from = @holder(building, on => on < handover.on)
      if from != handover.to { moves.push((from, handover)) }
    }
  }

  moves
}

pub fn Model.is_in_term(self, handover: Handover, month: YearMonth) -> Bool {
  full_months = all_months().count(each => handover.on <= each.first_day() and each <= month)
  handover.on <= month.last_day() and max(full_months, 1) <= @book.rules.floor_percents.size
}

// By the day of each of the building's returns, the handover that it undoes.
fn Model.returns(self, building: Building) -> Map<Date, Handover> {
  var returns = Map<Date, Handover>(), holder = Text(building.first_collector)

  // What the holder might undo, whatever its term, each with whoever lost the building by it.
  var undoable = List<(Text, Handover)>(), undoable_before = Map<Date, List<(Text, Handover)>>()
  for handover in @history(building) {
    if handover.to == holder { continue }
    undoable_before[handover.on] = undoable
    fitting = undoable.filter(
      each => each.0 == handover.to and @is_in_term(each.1, handover.on.year_month())
    )
    undoable = [(holder, handover)]
    if fitting.max_by(each => each.1.on) is some((_, given)) {
      returns[handover.on] = given
      undoable.extend(undoable_before[given.on])
    }

    holder = handover.to
  }

  returns
}

// If this handover is a return, the one that it undoes.
fn Model.undone_by(self, handover: Handover) -> Handover? {
  building =
    @book.buildings.first_where(each => each.name == handover.building) else panic("listed")
  returns = @returns(building)
  returns.get(handover.on)
}

fn Model.is_over(self, redraw: Redraw, day: Date) -> Bool {
  passed = all_months().filter(month => began(redraw) <= month.last_day() < day)
  passed.any(month => not redraw.handovers.any(handover => @is_in_term(handover, month)))
}

// A redraw as it counts, with the names of the listed ones that began it.
data Joint { names: List<Text>, handovers: List<Handover> }

fn Joint.redraw(self) -> Redraw {
  name = if @names.size < 4 {
    @all_names()
  } else {
    "{@names.sorted()[0]} + {@names.size - 1} more"
  }

  Redraw { name, handovers: @handovers }
}

fn Joint.all_names(self) -> Text { @names.sorted().join(" + ") }

// Whether both begin on this day, and someone loses or takes over a building in both.
fn Model.are_linked(self, one: Redraw, another: Redraw, day: Date) -> Bool {
  began(one) == day and began(another) == day and people.any(person => {
    [one, another].all(
      redraw => @moves(redraw).any(each => each.0 == person or each.1.to == person)
    )
  })
}

fn Model.join_linked(self, edit joints: List<Joint>, day: Date) {
  for at in reverse 0..joints.size {
    one = joints[at].redraw()
    if joints[..at].find_where(each => @are_linked(one, each.redraw(), day)) is some(other) {
      Joint { names, handovers } = joints.remove(at)
      joints[other].names.append(names)
      joints[other].handovers.append(handovers)
    }
  }
}

// The redraws as they count, with the handovers so far, in the order that they're worked out in.
pub fn Model.redraws(self) -> List<Redraw> {
  var joints = List<Joint>()
  listed = @book.redraws.flat_map(redraw => redraw.handovers.map(each => (redraw.name, each)))
  for (name, handover) in listed.filter(each => each.1.on <= @today).sorted_by(each => each.1.on) {
    found = if @undone_by(handover) is some(given) {
      joints.find_where(each => each.handovers.has(given))
    } else {
      joints.find_where(each => each.names.has(name) and not @is_over(each.redraw(), handover.on))
    }

    if found is some(at) {
      joints[at].handovers.push(handover)
    } else {
      joints.push(Joint { names: [name], handovers: [handover] })
    }

    @join_linked(edit joints, handover.on)
  }

  joints.sort_by(joint => (-began(joint.redraw()).day_number(), joint.all_names()))
  joints.map(joint => joint.redraw())
}

// The month's percentage, or none if the person has no loss that's protected in it.
fn Model.floor(self, person: Str, redraw: Redraw, month: YearMonth) -> Int? {
  losses = @moves(redraw).filter(each => each.0 == person).map(each => each.1.on)
  lost_on = try losses.filter(on => on <= month.last_day()).max()
  full_months = all_months().count(each => lost_on <= each.first_day() and each <= month)
  @book.rules.floor_percents.get(max(full_months, 1) - 1).map(percent => Int(percent))
}

fn began(redraw: Redraw) -> Date {
  redraw.handovers.map(each => each.on).min() else panic("a redraw that counts has a handover")
}

fn Model.old_route(self, person: Str, redraw: Redraw, month: YearMonth) -> Int {
  var best = @income(person, month, began(redraw)), best_so_far = 0
  own = @moves(redraw).filter(each => each.0 == person or each.1.to == person)
  for (from, handover) in own.sorted_by(each => each.1.on) {
    if month.last_day() < handover.on { break }
    is_after_takeover = own.any(each => each.1.to == person and each.1.on < handover.on)
    if not is_after_takeover {
      best_so_far = max(best_so_far, @income(person, month, handover.on))
    }

    if from == person { best = max(best, best_so_far) }
  }

  best
}

fn Model.standing(self, person: Str, redraw: Redraw, month: YearMonth, income: Int) -> Standing {
  percent = @floor(person, redraw, month)
  Standing {
    collector: person,
    old_route: @old_route(person, redraw, month),
    income,
    floor_percent: percent else 0,
    floor_rupees: if percent is none { 0 } else { @book.rules.floor_rupees },
    contributes: @book.rules.compensation_from == :gainers
      and @moves(redraw).any(each => each.1.to == person and each.1.on <= month.last_day()),
  }
}

fn shortfall(standing: Standing) -> Int {
  larger = max(standing.floor_rupees, standing.old_route * standing.floor_percent / 100)
  max(min(larger, standing.old_route) - standing.income, 0)
}

fn gain(standing: Standing) -> Int {
  if standing.contributes { max(standing.income - standing.old_route, 0) } else { 0 }
}

// Whether `part` is within a rupee of what `weight` is worth, when all of `weights` are worth
// `pool`.
fn is_in_proportion(part: Int, pool: Int, weight: Int, weights: Int) -> Bool {
  if weight == 0 { part == 0 } else { (part * weights - pool * weight).abs() < weights }
}

fn check_lines(lines: [Line], standings: [Standing]) {
  (shortfalls, gains) = (standings.sum(shortfall), standings.sum(gain))
  pool = min(shortfalls, gains)
  expect lines.sum(line => line.from_fund) == shortfalls - pool
  expect lines.all(line => standings.has(line.standing))
  expect lines.all(line => line.from_collectors != 0 or line.from_fund != 0)
  expect is_rising(lines.map(line => line.standing.collector))

  for standing in standings {
    own = lines.filter(line => line.standing == standing)
    from_collectors = own.sum(line => line.from_collectors)
    from_fund = own.sum(line => line.from_fund)
    if shortfall(standing) > 0 {
      expect from_collectors + from_fund == shortfall(standing)
      expect is_in_proportion(from_collectors, pool, shortfall(standing), shortfalls)
    } else {
      expect from_fund == 0 and is_in_proportion(-from_collectors, pool, gain(standing), gains)
    }
  }
}

fn is_rising(names: [Text]) -> Bool { names == Set.of(names).keys().sorted() }

// Checks one month's awards, and returns them in the order that they were worked out in.
fn Model.checked_awards(
  self,
  month: YearMonth,
  redraws: [Redraw],
  settlement: Settlement,
) -> List<Award> {
  var incomes = Map.of(people, person => (person, @income(person, month)))
  var checked = List<Award>()
  for redraw in redraws {
    // Two stages of a redraw have the same name, but never a month in common.
    if not redraw.handovers.any(handover => @is_in_term(handover, month)) { continue }
    award = settlement.compensation.first_where(
      each => each.month == month and each.redraw == redraw.name
    )
    lines = award?.lines else []
    check_lines(lines, people.map(person => @standing(person, redraw, month, incomes[person])))
    for line in lines {
      incomes[line.standing.collector] += line.from_collectors + line.from_fund
    }

    if award is some(found) {
      expect found.is_due == (month.last_day() <= @today) and not lines.is_empty()
      checked.push(found)
    }
  }

  checked
}

// What a collector earned and others collected, less the reverse, of the fees whose month `counts`
// accepts, given the day that they were paid.
fn fees_owed(person: Str, settlement: Settlement, counts: fn(YearMonth, Date) -> Bool) -> Money {
  var paise = 0
  for receipt in settlement.households.flat_map(statement => statement.receipts) {
    for earning in receipt.months {
      if not counts(earning.month, receipt.on) { continue }
      if receipt.collected_by == person { paise -= earning.rupees * 100 }
      paise += earning.shares
        .filter(each => each.collector == person)
        .sum(each => each.rupees.units)
    }
  }

  Money.units(paise)
}

fn Model.entries(self, person: Str, settlement: Settlement) -> Entries {
  lines = settlement.compensation.filter(award => award.is_due).flat_map(award => award.lines)
  own_lines = lines.filter(line => line.standing.collector == person)
  past = @book.past_transfers.filter(each => each.on <= @today)
  Entries {
    prepaid: fees_owed(person, settlement, (month, on) => on < month.first_day()),
    same_month: fees_owed(person, settlement, (month, on) => days_in(month).has(on)),
    arrears: fees_owed(person, settlement, (month, on) => month.last_day() < on),
    compensation: own_lines.sum(line => line.from_collectors),
    past_transfers: past.filter(each => each.from == person).sum(each => each.rupees)
      - past.filter(each => each.to == person).sum(each => each.rupees),
  }
}

// A collector's balance is what they earned, less the cash that they hold for it.
fn Model.check_account(self, person: Str, settlement: Settlement) {
  var paise = 0, from_fund = 0
  for receipt in settlement.households.flat_map(statement => statement.receipts) {
    if receipt.collected_by == person { paise -= (receipt.rupees - receipt.overpaid) * 100 }
    for share in receipt.months.flat_map(earning => earning.shares) {
      if share.collector == person { paise += share.rupees.units }
    }
  }

  for line in settlement.compensation.filter(award => award.is_due).flat_map(award => award.lines) {
    if line.standing.collector != person { continue }
    paise += line.from_collectors * 100
    from_fund += line.from_fund
  }

  for past in @book.past_transfers.filter(each => each.on <= @today) {
    if past.from == person { paise += past.rupees * 100 }
    if past.to == person { paise -= past.rupees * 100 }
  }

  for past in @book.past_payouts {
    if past.collector == person and past.on <= @today { from_fund -= past.rupees }
  }

  paid_in = settlement.transfers.filter(each => each.to == person).sum(each => each.rupees)
  paid_out = settlement.transfers.filter(each => each.from == person).sum(each => each.rupees)
  expect ((paid_in - paid_out) * 100 - paise).abs() < 100
  expect settlement.payouts.filter(each => each.collector == person).sum(each => each.rupees)
    == from_fund
}

pub fn generated(seed: u64) -> Model {
  var dice = Dice(seed)
  Model {
    book: dice.book(),
    today: if dice.below(2) == 0 { dice.day() } else { date("2029-09-30") },
  }
}

// Its buildings change hands often, and its protection is short.
pub fn generated_busy(seed: u64) -> Model {
  var dice = Dice(seed)
  var book = dice.busy_book()
  book.rules.floor_percents = List.filled_by(1 + dice.below(3), _ => [100, 85][dice.below(2)])
  Model { book, today: date("2029-09-30") }
}

fn Model.check(self, settlement: Settlement) {
  households = @book.buildings.flat_map(building => building.households)
  expect settlement.on == @today
  expect settlement.households.map(each => each.household)
    == households.map(each => Text(each.name))
  for building in @book.buildings {
    for household in building.households { @check_household(building, household, settlement) }
  }

  redraws = @redraws()
  expect settlement.compensation
    == all_months().flat_map(month => @checked_awards(month, redraws, settlement))
  expect settlement.accounts.map(account => (account.collector, account.entries))
    == people.sorted().map(person => (person, @entries(person, settlement)))
  for person in people { @check_account(person, settlement) }

  expect is_rising(settlement.payouts.map(payout => payout.collector))
  expect settlement.payouts.all(payout => payout.rupees != 0)
}

test "a settlement agrees with the model" (seed: u64) {
  model = generated(seed)
  model.check(settle(model.book, model.today))
}

test "so does one whose buildings change hands often" (seed: u64) {
  model = generated_busy(seed)
  model.check(settle(model.book, model.today))
}

test "a settlement agrees with the model when handovers are undone in turn, or too late" (
  seed: u64,
) {
  var model = generated_busy(seed), dice = Dice(~seed)
  model.book.redraws = dice.redraws_all_undone(model.book)
  if dice.below(2) == 0 { model.book.rules.floor_percents.truncate(1) }
  model.check(settle(model.book, model.today))
}
