// What makes a statement right, in terms of the book. These are only for claims, and mustn't use
// the rosters or the dues, which are what they judge.
part of statements

// There's one statement for each home, in order. `payments` has everyone's, in the order that
// they're applied in.
pub spec fn are_statements_for(
  statements: [Statement],
  book: Book,
  homes: [Home],
  payments: [Payment],
  day: Date,
) -> Bool {
  statements.size == homes.size and every at, statement in statements {
    statement.is_right(
      book,
      homes[at],
      payments.filter(each => each.household == homes[at].household.name),
      day,
    )
  }
}

spec fn Statement.is_right(self, book: Book, home: Home, payments: [Payment], day: Date) -> Bool {
  opaque
  Home { building, household } = home
  @household == household.name
    and @building == building.name
    and are_receipts_for(@receipts, payments, household.fees)
    and @bills_once(household.fees, day)
    and @goes_to_workers(book, building)
}

spec fn are_receipts_for(receipts: [Receipt], payments: [Payment], fees: [Fee]) -> Bool {
  receipts.size == payments.size and every at, receipt in receipts {
    receipt.is_for(payments[at])
      and receipt.is_in_turn(receipts[..at], fees, payments[at].for_month)
  }
}

// Every paisa of the payment is somebody's share, or is overpaid.
spec fn Receipt.is_for(self, payment: Payment) -> Bool {
  @receipt == payment.receipt
    and @on == payment.on
    and @collected_by == payment.collected_by
    and @rupees == payment.rupees
    and @months.sum(paise_in) + @overpaid * 100 == payment.rupees * 100
}

// The receipt skips no month that's still unpaid, and is only overpaid if all of them are paid.
spec fn Receipt.is_in_turn(self, earlier: [Receipt], fees: [Fee], for_month: YearMonth?) -> Bool {
  every month: YearMonth {
    if paid_for(earlier, month) + toward(@months, month) < fee_for(fees, month) {
      @overpaid == 0
        and every earning in @months { not comes_before(month, earning.month, for_month) }
    }
  }
}

// No month is paid for beyond its fee. The arrears are just the rest of each month that has ended,
// and `next_due` is the oldest month that isn't paid in full.
spec fn Statement.bills_once(self, fees: [Fee], day: Date) -> Bool {
  every month: YearMonth {
    unpaid = fee_for(fees, month) - paid_for(@receipts, month)
    unpaid >= 0
      and toward(@arrears, month) == (if month.last_day() <= day { unpaid } else { 0 })
      and if unpaid == 0 { @next_due != month } else { @next_due is some(first) and first <= month }
  }
}

spec fn Statement.goes_to_workers(self, book: Book, building: Building) -> Bool {
  @receipts.all(receipt => receipt.months.all(earning => earning.goes_to_workers(book, building)))
    and @arrears.all(earning => earning.goes_to_workers(book, building))
}

// The shares add up, and each collector's is less than a paisa from what their days are worth. So
// someone who had no part in the month's work gets nothing.
spec fn Earning.goes_to_workers(self, book: Book, building: Building) -> Bool {
  days = days_of(@month).size
  paise_in(self) == @rupees * 100 and every name: Text {
    -days
      < paise_for(@shares, name) * days - @rupees * percents_earned(book, name, building, @month)
      < days
  }
}

spec fn percents_earned(book: Book, name: Str, building: Building, month: YearMonth) -> Int {
  days_of(month).sum(day => book.percent_earned(name, building, day))
}

spec fn paise_in(earning: Earning) -> Int { earning.shares.sum(share => share.rupees.units) }

pub spec fn paid_for(receipts: [Receipt], month: YearMonth) -> Int {
  receipts.sum(receipt => toward(receipt.months, month))
}

spec fn toward(earnings: [Earning], month: YearMonth) -> Int {
  earnings.sum(earning => if earning.month == month { earning.rupees } else { 0 })
}
