// What makes a slip right, in terms of the book and its settlements. These are only for claims.
part of slips

// The slip ends at the collector's balance and payout, and its rounding is the account's own.
spec fn Slip.ends_at(self, account: Account, payouts: [Balance]) -> Bool {
  @collector == account.collector
    and @with_collectors.balance == account.balance
    and @with_collectors.rounding.units == account.balance * 100 - account.entries.paise()
    and @with_fund.balance == owed(payouts, @collector)
}

spec fn Slip.begins_at(self, accounts: [Account], payouts: [Balance]) -> Bool {
  @with_collectors.brought_forward.units == paise_of(accounts, @collector)
    and @with_fund.brought_forward == owed(payouts, @collector)
}

spec fn paise_of(accounts: [Account], name: Str) -> Int {
  accounts.sum(account => if account.collector == name { account.entries.paise() } else { 0 })
}

// The rows between Brought forward and Rounding total the slip's own tables.
spec fn Slip.totals_its_tables(self) -> Bool {
  Activity { new_payments: new, earlier_payments, compensation, past_transfers, past_payouts } =
    @activity
  @with_collectors.new_payments.units == new.sum(line => line.rupees.units)
    and @with_collectors.earlier_payments.units == earlier_payments.sum(line => line.rupees.units)
    and @with_collectors.compensation == due_from_collectors(compensation)
    and @with_fund.compensation == due_from_fund(compensation)
    and @with_collectors.handed_over == past_transfers.sum(past => if past.from == @collector {
      past.rupees
    } else {
      -past.rupees
    })
    and @with_fund.handed_over == -past_payouts.sum(past => past.rupees)
}

// For each building, taker and earner, one table has the shares of the period's payments, and the
// other how those of older ones have changed. Both are on the earner's slip, and reversed on the
// taker's.
spec fn Slip.has_fees_of(self, before: [Statement], now: [Statement], period: Period) -> Bool {
  every parties: Parties {
    new = paise_owed(now, parties, day => period.has(day))
    older = paise_owed(now, parties, day => not period.has(day))
    paise_on(@activity.new_payments, parties) == as_seen_by(@collector, parties, new)
      and paise_on(@activity.earlier_payments, parties)
        == as_seen_by(@collector, parties, older - paise_owed(before, parties, _ => true))
  }
}

// It has each of the collector's past transfers and payouts that's dated in the period, as often as
// the book does, and no others.
spec fn Slip.has_records_of(self, book: Book, period: Period) -> Bool {
  (every past: PastTransfer {
    is_own = period.has(past.on) and (past.from == @collector or past.to == @collector)
    @activity.past_transfers.count_of(past)
      == if is_own { book.past_transfers.count_of(past) } else { 0 }
  })
    and every past: PastPayout {
      is_own = period.has(past.on) and past.collector == @collector
      @activity.past_payouts.count_of(past)
        == if is_own { book.past_payouts.count_of(past) } else { 0 }
    }
}
