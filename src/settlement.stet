// The library's entry point, which settles a book between its collectors.
import json { Json }
import time { Date }
import ./book { Book, PastPayout }
import ./checks { check_book }
import ./compensation { Award, awards_of }
import ./ledger { Account, Ledger, timing }
import ./statements { Receipt, Statement, statements_of }
import ./transfers { Balance, Transfer, net, received }

pub data Settlement is Json {
  on: Date,
  transfers: List<Transfer>,  // What has to be handed over now.
  payouts: List<Balance>,     // What the cooperative's fund owes, in order of name.
  accounts: List<Account>,    // The reasons for the transfers, in order of name.
  compensation: List<Award>,
  households: List<Statement>,
}

// Settles everything from the start of the book to the close of `day`, and ignores what's dated
// later. Fails with a `checks.Mistake` if the book contradicts itself.
pub fn settle(whole_book: Book, day: Date) -> Settlement {
  // The balances add up to zero, and the transfers clear each of them.
  claim if succeeds { result.accounts.sum(account => account.balance) == 0 }
  claim if succeeds {
    every name: Text {
      received(result.transfers, name) == balance_of(result.accounts, name)
    }
  }

  check_book(whole_book)
  book = whole_book.as_of(day)
  households = statements_of(book, day)
  compensation = awards_of(book, day)
  due = compensation.filter(award => award.is_due)

  var ledger = Ledger(book.collectors.map(name => Text(name)))
  for statement in households {
    for receipt in statement.receipts { enter_receipt(edit ledger, receipt) }
  }

  for award in due { ledger.add_award(award) }
  for past in book.past_transfers { ledger.add_past_transfer(past.from, past.to, past.rupees) }

  accounts = ledger.accounts()
  balances =
    accounts.map(account => Balance { collector: account.collector, rupees: account.balance })
  payouts = payouts_owed(due, book.past_payouts)
  Settlement { on: day, transfers: net(balances), payouts, accounts, compensation, households }
}

spec fn balance_of(accounts: [Account], name: Str) -> Int {
  accounts.sum(account => if account.collector == name { account.balance } else { 0 })
}

fn enter_receipt(edit ledger: Ledger, receipt: Receipt) {
  for earning in receipt.months {
    when_paid = timing(earning.month, receipt.on)
    for share in earning.shares {
      ledger.add_fee(receipt.collected_by, share.collector, when_paid, share.rupees)
    }
  }
}

fn payouts_owed(awards: [Award], past_payouts: [PastPayout]) -> List<Balance> {
  var owed = Map<Text, Int>()
  for award in awards {
    for line in award.lines {
      owed.get_or_insert(line.standing.collector, 0) += line.from_fund
    }
  }

  for payout in past_payouts { owed.get_or_insert(payout.collector, 0) -= payout.rupees }

  payouts = owed.map((collector, rupees) => Balance { collector, rupees })
  payouts.filter(payout => payout.rupees != 0).sorted_by(payout => payout.collector[..])
}
