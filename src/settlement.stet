// Settles a book between its collectors.
part rules/settlement

import json { Json }
import time { Date }
import ./book { Book, PastPayout, PastTransfer, homes_in }
import ./checks { check_book }
import ./compensation { Award, are_allowed, awards_of, have_true_incomes }
import ./ledger { Account, Cell, Ledger, paise_in }
import ./redraws { are_counted_from, counted_redraws }
import ./routes { Routes }
import ./statements {
  Statement, are_statements_for, have_distinct_households, in_applied_order, statements_of,
}
import ./transfers { Balance, Transfer, net, owed, received }

pub data Settlement is Json {
  on: Date,
  transfers: List<Transfer>,  // What has to be handed over now.
  payouts: List<Balance>,     // What the cooperative's fund owes, in order of name.
  accounts: List<Account>,    // The reasons for the transfers, in order of name.
  compensation: List<Award>,
  households: List<Statement>,
}

// Settles everything from the start of the book to the close of `day`, and ignores what's dated
// later, apart from fees. Fails with a `checks.Mistake` if the book contradicts itself.
pub fn settle(whole_book: Book, day: Date) -> Settlement {
  // A book that names a household or a receipt twice is refused, so no payment counts twice.
  claim if succeeds {
    whole_book.buildings
      .flat_map(building => building.households)
      .all_distinct(household => household.name)
  }

  claim if succeeds {
    result.households.all_distinct(statement => statement.household)
  }

  claim if succeeds { whole_book.payments.all_distinct(payment => payment.receipt) }

  // Each household has a statement, with a receipt for each of its payments so far. Those pay for
  // its months in turn, and it's asked for each month's fee just once, whoever its collectors were.
  // Each month's fee, paid or in arrears, is divided among those who did that month's work.
  spec payments = in_applied_order(whole_book.payments.filter(payment => payment.on <= day))
  claim if succeeds {
    are_statements_for(
      result.households,
      whole_book.as_of(day),
      homes_in(whole_book.buildings),
      payments,
      day,
    )
  }

  // Compensation is temporary, goes only to those who lost a building in that redraw, and is paid
  // only by those who took one over. It never takes anyone past their old route's income. That's
  // of the redraws as they count, which have each handover once, keep a return with what it undoes,
  // and never span a month that's in none of their terms.
  claim if succeeds {
    if Routes(whole_book.as_of(day)) returns routes {
      if counted_redraws(routes) returns redraws {
        are_counted_from(redraws, whole_book.as_of(day))
          and are_allowed(result.compensation, redraws, whole_book.as_of(day))
      }
    }
  }

  claim if succeeds {
    every award in result.compensation { award.is_due == (award.month.last_day() <= day) }
  }

  // Where redraws overlap, an award counts the earlier ones as income, so no month's fall is made
  // up twice.
  claim if succeeds {
    have_true_incomes(result.compensation, whole_book.as_of(day))
  }

  // All but the transfers is that day's reckoning, which is what a later slip begins from.
  claim if succeeds {
    whole_book.is_unambiguous()
      and if reckon(whole_book, day) returns reckoning {
        result.accounts == reckoning.accounts
          and result.payouts == reckoning.payouts
          and result.households == reckoning.households
      }
  }

  // The balances add up to zero, and the transfers clear each of them.
  claim if succeeds { result.accounts.sum(account => account.balance) == 0 }
  claim if succeeds {
    every name: Text {
      received(result.transfers, name) == balance_of(result.accounts, name)
    }
  }

  // Money goes straight from someone who owes to someone who is owed.
  claim if succeeds {
    every transfer in result.transfers {
      transfer.rupees > 0
        and result.accounts.any(payer => payer.collector == transfer.from and payer.balance < 0)
        and result.accounts.any(payee => payee.collector == transfer.to and payee.balance > 0)
    }
  }

  // A collector has one account, and its balance is its exact total to within a rupee.
  claim if succeeds { result.accounts.all_distinct(account => account.collector) }
  claim if succeeds {
    every account in result.accounts {
      -100 < account.balance * 100 - account.entries.paise() < 100
    }
  }

  // The accounts have each share of each receipt, each award that's due and each past transfer, and
  // nothing else. So arrears that haven't been collected move no money.
  claim if succeeds {
    every cell: Cell {
      paise_in(result.accounts, cell) == owed_in(
        cell,
        result.households,
        result.compensation.filter(award => award.is_due),
        whole_book.past_transfers.filter(past => past.on <= day),
      )
    }
  }

  // The fund owes its part of each award that's due, less what it has already paid.
  claim if succeeds {
    every name: Text {
      owed(result.payouts, name)
        == from_fund(result.compensation.filter(award => award.is_due), name)
          - paid_out(whole_book.past_payouts.filter(past => past.on <= day), name)
    }
  }

  check_book(whole_book)
  Reckoning { payouts, accounts, compensation, households } = take reckon(whole_book, day)
  proof have_distinct_households(
    households,
    whole_book.as_of(day),
    whole_book.buildings,
    payments,
    day,
  )
  balances =
    accounts.map(account => Balance { collector: account.collector, rupees: account.balance })
  Settlement { on: day, transfers: net(balances), payouts, accounts, compensation, households }
}

// A settlement without its transfers, which are slow to find when many collectors aren't square.
pub data Reckoning {
  payouts: List<Balance>,
  accounts: List<Account>,
  compensation: List<Award>,
  households: List<Statement>,
}

// Works out what everyone is owed at the close of `day`. The book must have passed its checks.
pub fn reckon(whole_book: Book, day: Date) -> Reckoning {
  proved require whole_book.is_unambiguous()

  book = whole_book.as_of(day)
  households = statements_of(book, day)
  compensation = awards_of(book, day)
  due = compensation.filter(award => award.is_due)

  accounts = ledger_of(book, households, due).accounts()
  Reckoning { payouts: payouts_owed(due, book.past_payouts), accounts, compensation, households }
}

fn ledger_of(book: Book, households: [Statement], awards: [Award]) -> Ledger {
  claim every cell: Cell {
    result.paise_in(cell) == owed_in(cell, households, awards, book.past_transfers)
  }

  var ledger = Ledger(book.collectors.map(name => Text(name)))
  for statement in households {
    for receipt in statement.receipts { ledger.add_receipt(receipt) }
  }

  for award in awards { ledger.add_award(award) }
  for past in book.past_transfers { ledger.add_past_transfer(past.from, past.to, past.rupees) }

  ledger
}

fn payouts_owed(awards: [Award], past_payouts: [PastPayout]) -> List<Balance> {
  claim every name: Text {
    owed(result, name) == from_fund(awards, name) - paid_out(past_payouts, name)
  }

  var totals = Map<Text, Int>()
  for award in awards {
    for line in award.lines {
      totals.get_or_insert(line.standing.collector, 0) += line.from_fund
    }
  }

  for payout in past_payouts { totals.get_or_insert(payout.collector, 0) -= payout.rupees }

  prove every name: Text {
    (totals.get(name) else 0) == from_fund(awards, name) - paid_out(past_payouts, name)
  }

  payouts = totals.map((collector, rupees) => Balance { collector, rupees })
  prove every name: Text { owed(payouts, name) == (totals.get(name) else 0) }
  payouts.filter(payout => payout.rupees != 0).sorted_by(payout => payout.collector[..])
}
