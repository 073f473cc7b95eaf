// Which months a household has paid for. Nothing here knows about collectors or routes, so a
// handover can't change what a household owes.
part rules/dues, proofs/dues

import time { YearMonth }
import ./book { Fee }
import ./money { Rupees }

// Some or all of one month's fee.
pub data Portion { month: YearMonth, rupees: Rupees }

// Where a payment went. `overpaid` is what was left when there was no month left to pay for.
pub data Applied { portions: List<Portion>, overpaid: Rupees }

pub type Dues {
  pub readonly fees: List<Fee>,
  paid: Map<YearMonth, Rupees>,
  // The oldest month that isn't paid in full, or none if nothing will ever be due again.
  pub readonly next_due: YearMonth?,
}
  // No month is ever paid for twice.
  claim every month, rupees in @paid { rupees <= fee_for(@fees, month) }
  // `next_due` is never out of date.
  claim is_first_unpaid(@fees, @paid, none, @next_due)

// Returns the fee for a month, which is 0 before the first fee begins. The fees may be in any
// order.
pub fn fee_for(fees: [Fee], month: YearMonth) -> Rupees {
  claim if fees.all(fee => month < fee.from) { result == 0 }
  claim if fees.any(fee => fee.from <= month) {
    any at, latest in fees {
      latest.rupees == result
        and latest.from <= month
        and every other in fees { other.from <= latest.from or month < other.from }
        and every i in 0..at { fees[i].from != latest.from }
    }
  }

  var latest: Size? = none
  for at, fee in fees {
    invariant if latest is some(found) { found < at and fees[found].from <= month }

    // No fee so far that has begun is later than the one that was found.
    invariant every i in 0..at {
      month < fees[i].from or (latest is some(found) and fees[i].from <= fees[found].from)
    }

    if fee.from <= month and (latest is not some(other) or fees[other].from < fee.from) {
      latest = at
    }
  }

  if latest is some(at) { fees[at].rupees } else { 0 }
}

pub fn Dues.new(fees: [Fee]) -> Dues {
  claim result.fees == fees
  claim every month: YearMonth { result.paid_for(month) == 0 }

  paid = Map<YearMonth, Rupees>()
  Dues { fees, paid, next_due: first_unpaid(fees, paid, fees.map(fee => fee.from).min()) }
}

pub fn Dues.paid_for(self, month: YearMonth) -> Rupees { @paid.get(month) else 0 }

pub fn Dues.unpaid_for(self, month: YearMonth) -> Rupees {
  fee_for(@fees, month) - @paid_for(month)
}

fn is_paid(fees: [Fee], paid: Map<YearMonth, Rupees>, month: YearMonth) -> Bool {
  fee_for(fees, month) <= (paid.get(month) else 0)
}

// Returns the first month from `start` on that isn't paid in full.
fn first_unpaid(fees: [Fee], paid: Map<YearMonth, Rupees>, start: YearMonth?) -> YearMonth? {
  claim if start is none { result is none } else { is_first_unpaid(fees, paid, start, result) }

  var month = try start
  while is_paid(fees, paid, month) {
    invariant every earlier: YearMonth {
      is_paid(fees, paid, earlier) or not is_from(start, earlier) or month <= earlier
    }

    // A month with no fee may begin a gap of any length, so go straight to the next fee.
    month = if fee_for(fees, month) == 0 {
      try fees.map(fee => fee.from).filter(from => from > month).min()
    } else {
      try month.plus_months(1)
    }
  }

  month
}

// Puts a payment toward the unpaid months in order, beginning at `for_month` if the household named
// one. It only goes back to older months when no later one is left.
pub fn Dues.pay(edit self, rupees: Rupees, for_month: YearMonth? = none) -> Applied {
  // Every rupee is accounted for.
  claim result.portions.sum(portion => portion.rupees) + result.overpaid == rupees

  // A month is credited with just what the result says, and keeps what was paid for it before.
  claim every month: YearMonth {
    @paid_for(month) == (old self).paid_for(month) + toward(result.portions, month)
  }

  // It skips no month that comes earlier in its turn, and is only overpaid if nothing is left to
  // pay.
  claim every portion in result.portions { @is_paid_up_to(portion.month, for_month) }
  claim if result.overpaid > 0 { @next_due is none }
  claim @fees == old @fees

  var portions = List<Portion>(), left = rupees, named = for_month
  while left > 0 {
    invariant every month: YearMonth {
      @paid_for(month) == (old self).paid_for(month) + toward(portions, month)
    }

    invariant every portion in portions { @is_paid_up_to(portion.month, for_month) }
    invariant named is not some(month) or (for_month is some(first) and first <= month)
    invariant if for_month is some(first) {
      every month: YearMonth {
        month < first or @unpaid_for(month) == 0 or (named is some(next) and next <= month)
      }
    }

    named = first_unpaid(@fees, @paid, named)
    month = named else @next_due else break
    portion = Portion { month, rupees: min(left, @unpaid_for(month)) }
    @paid[month] = @paid_for(month) + portion.rupees
    @next_due = first_unpaid(@fees, @paid, @next_due)
    left -= portion.rupees
    portions.push(portion)
  }

  Applied { portions, overpaid: left }
}

// Lists what's unpaid of the months that have ended by the close of `day`, oldest first.
pub fn Dues.arrears(self, day: time.Date) -> List<Portion> {
  claim every month: YearMonth {
    toward(result, month) == if month.last_day() <= day { @unpaid_for(month) } else { 0 }
  }

  var unpaid = List<Portion>(), next = @next_due
  while next is some(month) and month.last_day() <= day {
    invariant every each: YearMonth {
      is_listed = next is not some(first) or each < first
      toward(unpaid, each)
        == if is_listed and each.last_day() <= day { @unpaid_for(each) } else { 0 }
    }

    unpaid.push(Portion { month, rupees: @unpaid_for(month) })
    next = first_unpaid(@fees, @paid, month.plus_months(1))
  }

  unpaid
}
