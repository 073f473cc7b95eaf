// Why the dues skip no month, and credit none twice.
part of dues

// With no `start`, this is about all months.
spec fn is_first_unpaid(
  fees: [Fee],
  paid: Map<YearMonth, Rupees>,
  start: YearMonth?,
  first: YearMonth?,
) -> Bool {
  (first is not some(month) or (not is_paid(fees, paid, month) and is_from(start, month)))
    and every month: YearMonth {
      is_paid(fees, paid, month)
        or not is_from(start, month)
        or (first is some(found) and found <= month)
    }
}

spec fn is_from(start: YearMonth?, month: YearMonth) -> Bool {
  start is not some(first) or first <= month
}

spec fn Dues.is_paid_up_to(self, last: YearMonth, for_month: YearMonth?) -> Bool {
  every month: YearMonth {
    if comes_before(month, last, for_month) { @unpaid_for(month) == 0 }
  }
}

spec fn toward(portions: [Portion], month: YearMonth) -> Int {
  portions.sum(portion => if portion.month == month { portion.rupees } else { 0 })
}
