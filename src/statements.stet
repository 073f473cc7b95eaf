// Each household's statement: who earned each of its payments, and whom it still owes.
import time { Date, YearMonth }
import ./book { Book, Payment, Percent }
import ./dues { Dues }
import ./money { Rupees }
import ./roster { Roster, Share, Split, rosters_of }

pub data Statement {
  household: Text,
  building: Text,
  collector: Text,       // Whose route the household is on now.
  next_due: YearMonth?,  // The oldest month that isn't paid in full, if there will ever be one.
  receipts: List<Receipt>,
  arrears: List<Earning>,  // What's unpaid of the months that have ended.
}

// `overpaid` had no month left to pay for. It stays with `collected_by`, who owes it back.
pub data Receipt {
  receipt: Text,
  on: Date,
  collected_by: Text,
  rupees: Rupees,
  months: List<Earning>,
  overpaid: Rupees,
}

// Some or all of one month's fee, and who earns it.
pub data Earning { month: YearMonth, rupees: Rupees, shares: List<Share> }

// One building's splits, each worked out when a household first needs it.
type Splits {
  roster: read Roster,
  substitute_percent: Percent,
  known: Map<YearMonth, Split> = Map(),
}

fn Splits.earning(edit self, month: YearMonth, rupees: Rupees) -> Earning {
  claim paise_in(result) == rupees * 100

  if not @known.has(month) { @known[month] = @roster.split(month, @substitute_percent) }
  Earning { month, rupees, shares: @known[month].shares(rupees) }
}

spec fn paise_in(earning: Earning) -> Int { earning.shares.sum(share => share.rupees.units) }

fn receipt_for(payment: Payment, edit dues: Dues, edit splits: Splits) -> Receipt {
  // Every paisa is somebody's share, or is overpaid.
  claim result.months.sum(paise_in) + result.overpaid * 100 == payment.rupees * 100

  applied = dues.pay(payment.rupees, payment.for_month)
  var months = List<Earning>()
  for portion in applied.portions { months.push(splits.earning(portion.month, portion.rupees)) }

  Payment { receipt, on, collected_by, rupees, .. } = payment
  Receipt { receipt, on, collected_by, rupees, months, overpaid: applied.overpaid }
}

// Returns a statement for each household, in the book's order. The book must have passed its
// checks, and have nothing after `day`.
pub fn statements_of(book: Book, day: Date) -> List<Statement> {
  rosters = rosters_of(book)
  in_order = book.payments.sorted_by(payment => (payment.on, payment.receipt[..]))
  payments = in_order.group_by(payment => Text(payment.household))

  var statements = List<Statement>()
  for building in book.buildings {
    roster = rosters[building.name]
    var splits = Splits { roster, substitute_percent: book.rules.substitute_percent }
    for household in building.households {
      var dues = Dues(household.fees), receipts = List<Receipt>()
      if payments.get(household.name) is some(its_payments) {
        for payment in its_payments { receipts.push(receipt_for(payment, edit dues, edit splits)) }
      }

      statements.push(Statement {
        household: household.name,
        building: building.name,
        collector: roster.collector_on(day),
        next_due: dues.next_due,
        receipts,
        arrears: dues.arrears(day).map(unpaid => splits.earning(unpaid.month, unpaid.rupees)),
      })
    }
  }

  statements
}
