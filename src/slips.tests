// The rules that every slip has to keep, on generated books.
import ./book { Payment }
import ./books { Dice, people }
import ./helpers { date }

// Each seed is tried with a plain book and a busy one. The days are in order, and some may be the
// same.
fn generated(seed: u64) -> (Book, List<Date>) {
  var dice = Dice(seed)
  book = each(dice.book(), dice.busy_book())
  (book, List.filled_by(3, _ => dice.day()).sorted() + [date("2029-09-30")])
}

fn owed_on(book: Book, day: Date, name: Str) -> (Money, Int, Int) {
  settlement = settle(book, day)
  account = settlement.accounts.first_where(each => each.collector == name) else panic("listed")
  payout = settlement.payouts.filter(each => each.collector == name).sum(each => each.rupees)
  (account.entries.total(), account.balance, payout)
}

test "a slip leads from one settlement to the next, to the paisa" (seed: u64) {
  (book, days) = generated(seed)
  (since, on) = (days[1], days[each(1, 2, 3)])
  slips = slips_for(book, Period(on, since))
  expect slips.map(slip => slip.collector) == people.sorted()
  for slip in slips {
    Slip { collector, with_collectors: column, with_fund: fund, .. } = slip
    (opening, _, opening_payout) = owed_on(book, since, collector)
    (_, balance, payout) = owed_on(book, on, collector)
    expect column.brought_forward == opening and fund.brought_forward == opening_payout
    expect column.balance == balance and fund.balance == payout
    expect opening + column.new_payments + column.earlier_payments + column.rounding
      == exact(balance - column.compensation - column.handed_over)
    expect opening_payout + fund.compensation + fund.handed_over == payout
    expect column.rounding.units.abs() < 100
  }
}

// The fees for each building, taker and earner, leaving out those that total 0.
fn fee_totals(activities: [Activity]) -> Map<(Text, Text, Text), Money> {
  var totals = Map<(Text, Text, Text), Money>()
  for line in activities.flat_map(each => each.new_payments + each.earlier_payments) {
    totals.get_or_insert((line.building, line.collected_by, line.earned_by), 0) += line.rupees
  }

  totals.filter((_, rupees) => rupees != 0)
}

test "back-to-back slips have just what one slip for the whole time has" (seed: u64) {
  (book, days) = generated(seed)
  periods = [Period(days[0])] + List.filled_by(3, at => Period(days[at + 1], days[at]))
  runs = periods.map(period => slips_for(book, period))
  for at, slip in slips_for(book, Period(days[3])) {
    (whole, parts) = (slip.activity, runs.map(slips => slips[at].activity))
    expect fee_totals(parts) == fee_totals([whole])
    expect parts.flat_map(part => part.compensation).filter(row => row.is_due)
      == whole.compensation.filter(row => row.is_due)
    expect parts.flat_map(part => part.past_transfers) == whole.past_transfers
    expect parts.flat_map(part => part.past_payouts) == whole.past_payouts
  }
}

test "every fee line is on exactly two slips, with opposite signs" (seed: u64) {
  (book, days) = generated(seed)
  is_new = each(true, false)
  var lines = List<(Text, FeeLine)>()
  for slip in slips_for(book, Period(days[2], days[0])) {
    table = if is_new { slip.activity.new_payments } else { slip.activity.earlier_payments }
    for line in table { lines.push((slip.collector, line)) }
  }

  for (name, line) in lines {
    other = if name == line.earned_by { line.collected_by } else { line.earned_by }
    reversed = FeeLine { ..line, rupees: -line.rupees }
    expect name != other and (name == line.earned_by or name == line.collected_by)
    expect lines.has((other, reversed))
    expect lines.count(each => each.1 == line or each.1 == reversed) == 2
  }
}

test "a household can pay all that its round asks, and then owes nothing more" (seed: u64) {
  (book, days) = generated(seed)
  period = Period(days[each(1, 2)])
  var paid = copy book
  for slip in slips_for(book, period) {
    for stop in slip.round {
      paid.payments.push(Payment {
        receipt: "z {stop.household}",
        household: stop.household,
        on: period.on,
        rupees: stop.arrears + (stop.unpaid else 0),
        collected_by: slip.collector,
      })
    }
  }

  // Anything that was asked for twice would be overpaid, or would go to a later month.
  open = open_month(period.on) else panic("that's within the calendar")
  for statement in settle(paid, period.on).households {
    for receipt in statement.receipts.filter(each => each.receipt.starts_with("z")) {
      expect receipt.overpaid == 0 and receipt.months.all(earning => earning.month <= open)
    }
  }

  for slip in slips_for(paid, period) {
    expect slip.round.all(stop => stop.arrears == 0 and stop.unpaid == 0 and open < stop.next_due)
  }
}

test "a household that will owe is on just one round, which is the next day's collector's" (
  seed: u64,
) {
  (book, days) = generated(seed)
  eves = book.handovers().filter_map(handover => handover.on.plus_days(-1))
  for day in Set.of(days + eves.first_items(4)) {
    slips = slips_for(book, Period(day))
    next_day = settle(book, day.plus_days(1) else panic("that's within the calendar")).households
    for at, statement in settle(book, day).households {
      sent = slips.flat_map(slip => {
        slip.round.filter(stop => stop.household == statement.household).map(_ => slip.collector)
      })

      expect sent == if statement.next_due is none { [] } else { [next_day[at].collector] }
    }
  }
}
