// Compares every table of a slip with a slow model, on generated books. The model follows
// README.md, and works from whole settlements, which model.tests checks.
import time { Date, YearMonth }
import ./book { Book }
import ./books { Dice, all_months, people }
import ./fee_lines { FeeLine }
import ./helpers { date }
import ./money { Money }
import ./periods { Period }
import ./rounds { Stop }
import ./settlement { Settlement, settle }
import ./slip_rows { ArrearsRow, AwardRow, OverpaidRow }
import ./slips { Slip, slips_for }
import ./statements { Earning }

// With no last settlement, `before` is one from before anything happened.
data Model { book: Book, before: Settlement, now: Settlement, name: Text }

fn Model.is_new(self, day: Date) -> Bool { @before.on < day <= @now.on }

fn paise_of(name: Str, earnings: [Earning]) -> Int {
  shares = earnings.flat_map(earning => earning.shares)
  shares.filter(share => share.collector == name).sum(share => share.rupees.units)
}

// What one collector took in a building, in the period or before it.
fn Model.taken(self, from: Settlement, building: Str, taker: Str, is_new: Bool) -> List<Earning> {
  from.households
    .filter(statement => statement.building == building)
    .flat_map(statement => statement.receipts)
    .filter(receipt => receipt.collected_by == taker and @is_new(receipt.on) == is_new)
    .flat_map(receipt => receipt.months)
}

fn Model.fee_line(self, building: Str, taker: Str, earner: Str, is_new: Bool) -> FeeLine? {
  if (@name == taker) == (@name == earner) { return none }
  (was, now) = (@taken(@before, building, taker, is_new), @taken(@now, building, taker, is_new))
  paise = paise_of(earner, now) - paise_of(earner, was)
  if paise == 0 { return none }

  months = all_months().filter(month => {
    paise_of(earner, now.filter(each => each.month == month))
      != paise_of(earner, was.filter(each => each.month == month))
  })

  FeeLine {
    building,
    collected_by: taker,
    earned_by: earner,
    first_month: months[0],
    last_month: months[months.size - 1],
    rupees: Money.units(if @name == taker { -paise } else { paise }),
  }
}

fn Model.building_names(self) -> List<Text> {
  @book.buildings.map(building => Text(building.name)).sorted()
}

fn Model.fee_lines(self, is_new: Bool) -> List<FeeLine> {
  @building_names().flat_map(building => people.sorted().flat_map(taker => {
    people.sorted().filter_map(earner => @fee_line(building, taker, earner, is_new))
  }))
}

fn Model.compensation(self) -> List<AwardRow> {
  awards = @now.compensation.filter(award => @before.on < award.month.last_day())
  awards.flat_map(award => {
    own = award.lines.filter(line => line.standing.collector == @name)
    is_due = @is_new(award.month.last_day())
    own.map(line => AwardRow { month: award.month, redraw: Frozen.of(award.redraw), is_due, line })
  })
}

// Whoever has the building on the day after the settlement.
fn Model.now_with(self, building: Str) -> Text {
  tomorrow = @now.on.plus_days(1) else @now.on
  handovers = @book.redraws.flat_map(redraw => redraw.handovers)
  so_far = handovers.filter(each => each.building == building and each.on <= tomorrow)
  if so_far.max_by(each => each.on) is some(latest) { return latest.to }
  @book.buildings.filter(each => each.name == building)[0].first_collector
}

fn Model.arrears(self) -> List<ArrearsRow> {
  @building_names().filter_map(building => {
    statements = @now.households.filter(statement => statement.building == building)
    paise = paise_of(@name, statements.flat_map(statement => statement.arrears))
    if paise == 0 { return none }
    ArrearsRow { building, now_with: @now_with(building), own_share: Money.units(paise) }
  })
}

fn Model.overpaid(self) -> List<OverpaidRow> {
  @now.households.flat_map(statement => {
    household = statement.household
    statement.receipts
      .filter(each => each.collected_by == @name and each.overpaid > 0)
      .map(each => OverpaidRow { household, receipt: each.receipt, rupees: each.overpaid })
  })
}

// What's unpaid of a month is what would be in arrears if it ended with no more payments.
fn Model.round(self, month: YearMonth) -> List<Stop> {
  payments = @book.payments.filter(payment => payment.on <= @now.on)
  later = settle(Book { ..@book, payments }, month.last_day()).households
  var stops = List<Stop>()
  for at, statement in @now.households {
    if @now_with(statement.building) != @name { continue }
    stops.push(Stop {
      building: statement.building,
      household: statement.household,
      next_due: statement.next_due else continue,
      arrears: statement.arrears.sum(earning => earning.rupees),
      own_share: Money.units(paise_of(@name, statement.arrears)),
      unpaid: later[at].arrears.filter(each => each.month == month).sum(each => each.rupees),
    })
  }

  stops
}

fn Model.check(self, slip: Slip) {
  Slip { activity, with_collectors: column, with_fund: fund, .. } = slip
  expect slip.collector == @name and slip.on == @now.on
  expect slip.transfers == @now.transfers.filter(each => each.from == @name or each.to == @name)
  expect activity.new_payments == @fee_lines(is_new: true)
  expect activity.earlier_payments == @fee_lines(is_new: false)
  expect column.new_payments.units == activity.new_payments.sum(line => line.rupees.units)
  expect column.earlier_payments.units == activity.earlier_payments.sum(line => line.rupees.units)

  expect activity.compensation == @compensation()
  due = @compensation().filter(row => row.is_due)
  expect column.compensation == due.sum(row => row.line.from_collectors)
  expect fund.compensation == due.sum(row => row.line.from_fund)

  past = @book.past_transfers.filter(each => @is_new(each.on))
  paid = past.filter(each => each.from == @name)
  got = past.filter(each => each.to == @name)
  expect activity.past_transfers
    == (paid + got).sorted_by(each => (each.on, each.from[..], each.to[..], each.rupees))
  expect column.handed_over == paid.sum(each => each.rupees) - got.sum(each => each.rupees)

  payouts = @book.past_payouts.filter(each => @is_new(each.on) and each.collector == @name)
  expect activity.past_payouts == payouts.sorted_by(each => (each.on, each.rupees))
  expect fund.handed_over == -payouts.sum(each => each.rupees)

  expect slip.arrears == @arrears() and slip.overpaid == @overpaid()
  month = all_months().filter(each => @now.on < each.last_day())[0]
  expect slip.open_month == month and slip.round == @round(month)
}

test "each slip agrees with the model" (seed: u64) {
  var dice = Dice(seed)
  book = each(dice.book(), dice.busy_book())
  last = if dice.below(3) == 0 { date("2029-09-30") } else { dice.day() }

  // Slips are often printed on the eve of a handover.
  eve = last.plus_days(-1) else panic("that's within the calendar")
  days = [dice.day(), each(last, eve)].sorted()
  since: Date? = if dice.below(4) == 0 { none } else { days[0] }
  (before, now) = (settle(book, since else date("2000-01-01")), settle(book, days[1]))

  slips = slips_for(book, Period(now.on, since))
  expect slips.size == people.size and slips.all(slip => slip.since == since)
  for at, name in people.sorted() { Model { book, before, now, name }.check(slips[at]) }
}
