// Which months a household has paid for. Nothing here knows about collectors or routes, so a
// handover can't change what a household owes.
import time { YearMonth }
import ./book { Fee }
import ./money { Rupees }

// Some or all of one month's fee.
pub data Portion { month: YearMonth, rupees: Rupees }

// Where a payment went. `overpaid` is what was left when there was no month left to pay for.
pub data Applied { portions: List<Portion>, overpaid: Rupees }

pub type Dues {
  fees: List<Fee>,
  paid: Map<YearMonth, Rupees>,
  // The oldest month that isn't paid in full, or none if nothing will ever be due again.
  pub readonly next_due: YearMonth?,
}
  // No month is ever paid for twice.
  claim every month, rupees in @paid { rupees <= fee_for(@fees, month) }

// Returns the fee for a month, which is 0 before the first fee begins. The fees may be in any
// order.
pub fn fee_for(fees: [Fee], month: YearMonth) -> Rupees {
  claim if fees.all(fee => month < fee.from) { result == 0 }
  claim if fees.any(fee => fee.from <= month) {
    any latest in fees {
      latest.rupees == result
        and latest.from <= month
        and every other in fees { other.from <= latest.from or month < other.from }
    }
  }

  var latest: Size? = none
  for at, fee in fees {
    invariant if latest is some(found) { found < at and fees[found].from <= month }
    invariant every i in 0..at {
      month < fees[i].from or (latest is some(found) and fees[i].from <= fees[found].from)
    }

    if fee.from <= month and (latest is not some(other) or fees[other].from < fee.from) {
      latest = at
    }
  }

  if latest is some(at) { fees[at].rupees } else { 0 }
}

pub fn Dues.new(fees: [Fee]) -> Dues {
  claim every month: YearMonth { result.paid_for(month) == 0 }

  var dues = Dues { fees, paid: Map(), next_due: none }
  dues.next_due = dues.first_unpaid(fees.map(fee => fee.from).min())
  dues
}

pub fn Dues.paid_for(self, month: YearMonth) -> Rupees { @paid.get(month) else 0 }

pub fn Dues.unpaid_for(self, month: YearMonth) -> Rupees {
  fee_for(@fees, month) - @paid_for(month)
}

// Returns the first month from `start` on that isn't paid in full.
fn Dues.first_unpaid(self, start: YearMonth?) -> YearMonth? {
  var month = try start
  while @unpaid_for(month) == 0 {
    // A month with no fee may begin a gap of any length, so go straight to the next fee.
    month = if fee_for(@fees, month) == 0 {
      try @fees.map(fee => fee.from).filter(from => from > month).min()
    } else {
      try month.plus_months(1)
    }
  }

  month
}

// Puts a payment toward the unpaid months in order, beginning at `for_month` if the household named
// one. It only goes back to older months when no later one is left.
pub fn Dues.pay(edit self, rupees: Rupees, for_month: YearMonth? = none) -> Applied {
  // Every rupee is accounted for.
  claim result.portions.sum(portion => portion.rupees) + result.overpaid == rupees

  // A month is credited with just what the result says, and keeps what was paid for it before.
  claim every month: YearMonth {
    @paid_for(month) == (old self).paid_for(month) + toward(result.portions, month)
  }

  claim @fees == old @fees

  var portions = List<Portion>(), left = rupees, named = for_month
  while left > 0 {
    invariant portions.sum(portion => portion.rupees) + left == rupees
    invariant every month: YearMonth {
      @paid_for(month) == (old self).paid_for(month) + toward(portions, month)
    }

    named = @first_unpaid(named)
    month = named else @next_due else break
    portion = Portion { month, rupees: min(left, @unpaid_for(month)) }
    @paid[month] = @paid_for(month) + portion.rupees
    @next_due = @first_unpaid(@next_due)
    left -= portion.rupees
    portions.push(portion)
  }

  Applied { portions, overpaid: left }
}

spec fn toward(portions: [Portion], month: YearMonth) -> Int {
  portions.sum(portion => if portion.month == month { portion.rupees } else { 0 })
}

// Lists what's unpaid of the months that have ended by the close of `day`, oldest first.
pub fn Dues.arrears(self, day: time.Date) -> List<Portion> {
  var unpaid = List<Portion>(), next = @next_due
  while next is some(month) and month.last_day() <= day {
    unpaid.push(Portion { month, rupees: @unpaid_for(month) })
    next = @first_unpaid(month.plus_months(1))
  }

  unpaid
}
