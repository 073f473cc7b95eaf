// Each household's statement: who earned each of its payments, and whom it still owes.
part rules/statements, proofs/statements

import time { Date, YearMonth }
import ./book { Book, Building, Fee, Home, Household, Payment, handovers_in, homes_in }
import ./book { homes_have_the_households }
import ./calendar { days_of }
import ./dues { Dues, Portion, comes_before, fee_for }
import ./money { Money, Rupees }
import ./roster { Roster, Share, Split, paise_for, rosters_of, weighs_as_the_book_does }

pub data Statement {
  household: Text,
  building: Text,
  collector: Text,       // Whose route the household is on now.
  next_due: YearMonth?,  // The oldest month that isn't paid in full, if there will ever be one.
  receipts: List<Receipt>,
  arrears: List<Earning>,  // What's unpaid of the months that have ended.
}

// `overpaid` had no month left to pay for. It stays with `collected_by`, who owes it back.
pub data Receipt {
  receipt: Text,
  on: Date,
  collected_by: Text,
  rupees: Rupees,
  months: List<Earning>,
  overpaid: Rupees,
}

// Some or all of one month's fee, and who earns it.
pub data Earning { month: YearMonth, rupees: Rupees, shares: List<Share> }

// Totals the households' arrears by who earned them.
pub fn uncollected(households: [Statement]) -> Map<Text, Money> {
  var totals = Map<Text, Money>()
  for statement in households {
    for earning in statement.arrears {
      for share in earning.shares { totals.get_or_insert(share.collector, 0) += share.rupees }
    }
  }

  totals
}

// One building's splits, each worked out when a household first needs it.
type Splits {
  book: read Book,
  building: read Building,
  roster: read Roster,
  known: Map<YearMonth, Split> = Map(),
}
  claim @roster.is_unambiguous()
  claim every name: Text {
    every day: Date {
      @roster.weight_on(day, name, @book.rules.substitute_percent)
        == @book.percent_earned(name, @building, day)
    }
  }

  claim every month, split in @known {
    split.whole() == days_of(month).size * 100 and every name: Text {
      split.weight_of(name) == percents_earned(@book, name, @building, month)
    }
  }

fn Splits.new(book: Book, building: Building, roster: Roster) -> Splits {
  proved require book.is_unambiguous()
  proved require roster.is_made_of(building, handovers_in(book.redraws), book.covers)

  prove every name: Text {
    every day: Date {
      roster.weight_on(day, name, book.rules.substitute_percent)
        == book.percent_earned(name, building, day)
    }
  } by {
    weighs_as_the_book_does(roster, book, building, name, day)
  }

  Splits { book, building, roster }
}

fn Splits.earning(edit self, month: YearMonth, rupees: Rupees) -> Earning {
  claim result.month == month and result.rupees == rupees and @is_like(old self)
  claim result.goes_to_workers(@book, @building)

  if not @known.has(month) {
    (roster, percent) = (@roster.during(month), @book.rules.substitute_percent)
    prove every name: Text {
      every day in days_of(month) {
        roster.weight_on(day, name, percent) == @book.percent_earned(name, @building, day)
      }
    }

    @known[month] = roster.split(month, percent)
  }

  Earning { month, rupees, shares: @known[month].shares(rupees) }
}

fn Splits.earnings(edit self, portions: [Portion]) -> List<Earning> {
  claim result.sum(paise_in) == portions.sum(portion => portion.rupees) * 100
  claim result.size == portions.size
  claim @is_like(old self) and every earning in result { earning.goes_to_workers(@book, @building) }
  claim every at, earning in result {
    earning.month == portions[at].month and earning.rupees == portions[at].rupees
  }

  var earnings = List<Earning>()
  for portion in portions { earnings.push(@earning(portion.month, portion.rupees)) }

  earnings
}

fn receipt_for(payment: Payment, edit dues: Dues, edit splits: Splits) -> Receipt {
  claim result.is_for(payment) and dues.fees == old dues.fees
  claim splits.is_like(old splits)
  claim every earning in result.months { earning.goes_to_workers(splits.book, splits.building) }
  claim every month: YearMonth {
    dues.paid_for(month) == (old dues).paid_for(month) + toward(result.months, month)
  }

  claim every month: YearMonth {
    if dues.unpaid_for(month) > 0 {
      result.overpaid == 0 and every earning in result.months {
        not comes_before(month, earning.month, payment.for_month)
      }
    }
  }

  applied = dues.pay(payment.rupees, payment.for_month)
  months = splits.earnings(applied.portions)
  Payment { receipt, on, collected_by, rupees, .. } = payment
  Receipt { receipt, on, collected_by, rupees, months, overpaid: applied.overpaid }
}

fn statement_for(
  household: Household,
  payments: [Payment],
  edit splits: Splits,
  day: Date,
) -> Statement {
  claim result.is_right(splits.book, Home { building: splits.building, household }, payments, day)
  claim splits.is_like(old splits)

  var dues = Dues(household.fees), receipts = List<Receipt>()
  for at, payment in payments {
    invariant dues.fees == household.fees
    invariant every month: YearMonth { dues.paid_for(month) == paid_for(receipts, month) }
    invariant are_receipts_for(receipts, payments[..at], household.fees)

    receipts.push(receipt_for(payment, edit dues, edit splits))
  }

  arrears = splits.earnings(dues.arrears(day))
  Statement {
    household: household.name,
    building: splits.building.name,
    collector: splits.roster.collector_on(day),
    next_due: dues.next_due,
    receipts,
    arrears,
  }
}

// Returns the payments in the order that they're applied in.
pub fn in_applied_order(payments: [Payment]) -> List<Payment> {
  claim is_permutation(result, payments)
  claim every at in 1..result.size {
    (result[at - 1].on, result[at - 1].receipt) <= (result[at].on, result[at].receipt)
  }

  payments.sorted_by(payment => (payment.on, payment.receipt[..]))
}

// Returns a statement for each household, in the book's order. The book must have passed its
// checks, and have nothing after `day`.
pub fn statements_of(book: Book, day: Date) -> List<Statement> {
  proved require book.is_unambiguous()
  claim are_statements_for(
    result,
    book,
    homes_in(book.buildings),
    in_applied_order(book.payments),
    day,
  )

  rosters = rosters_of(book)
  ordered = in_applied_order(book.payments)
  payments = ordered.group_by(payment => Text(payment.household))

  var statements = List<Statement>()
  for at, building in book.buildings {
    invariant are_statements_for(statements, book, homes_in(book.buildings[..at]), ordered, day)

    var splits = Splits(book, building, rosters[building.name])
    for done, household in building.households {
      invariant are_statements_for(
        statements,
        book,
        homes_in(book.buildings[..at])
          + building.households[..done].map(each => Home { building, household: each }),
        ordered,
        day,
      )
      invariant identical(splits.book, book) and identical(splits.building, building)

      its_payments: [Payment] = payments.get(household.name) else []
      statements.push(statement_for(household, its_payments, edit splits, day))
    }
  }

  statements
}
