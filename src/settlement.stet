// The library's entry point, which settles a book between its collectors.
import json { Json }
import time { Date }
import ./book { Book }
import ./checks { check_book }
import ./ledger { Account, Ledger, timing }
import ./statements { Receipt, Statement, statements_of }
import ./transfers { Balance, Transfer, net, owed, received }

pub data Settlement is Json {
  on: Date,
  transfers: List<Transfer>,  // What has to be handed over now.
  accounts: List<Account>,    // Why, for each collector, in order of name.
  households: List<Statement>,
}

// Settles everything from the start of the book to the close of `day`, and ignores what's dated
// later. Fails with a `checks.Mistake` if the book contradicts itself.
pub fn settle(whole_book: Book, day: Date) -> Settlement {
  // The balances add up to zero, and the transfers clear each of them.
  claim if succeeds { result.accounts.sum(account => account.balance) == 0 }
  claim if succeeds {
    every name: Text {
      received(result.transfers, name) == balance_of(result.accounts, name)
    }
  }

  check_book(whole_book)
  book = whole_book.as_of(day)
  households = statements_of(book, day)

  var ledger = Ledger(book.collectors.map(name => Text(name)))
  for statement in households {
    for receipt in statement.receipts { enter_receipt(edit ledger, receipt) }
  }

  for past in book.past_transfers { ledger.add_past_transfer(past.from, past.to, past.rupees) }

  accounts = ledger.accounts()
  balances =
    accounts.map(account => Balance { collector: account.collector, rupees: account.balance })
  Settlement { on: day, transfers: net(balances), accounts, households }
}

spec fn balance_of(accounts: [Account], name: Str) -> Int {
  accounts.sum(account => if account.collector == name { account.balance } else { 0 })
}

fn enter_receipt(edit ledger: Ledger, receipt: Receipt) {
  for earning in receipt.months {
    when_paid = timing(earning.month, receipt.on)
    for share in earning.shares {
      ledger.add_fee(receipt.collected_by, share.collector, when_paid, share.rupees)
    }
  }
}
