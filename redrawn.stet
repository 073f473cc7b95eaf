// Settles fees and compensation between waste collectors whose routes were redrawn. This is all
// that other projects can use, and each type is described in the module that it comes from.

pub module

import time { Date }
import ./src/book
import ./src/checks
import ./src/compensation
import ./src/ledger
import ./src/money
import ./src/roster
import ./src/settlement
import ./src/statements
import ./src/top_ups
import ./src/transfers

// Settles everything from the start of the book to the close of `day`. Fails if the book
// contradicts itself.
pub fn settle(whole_book: Book, day: Date) -> Settlement fails Mistake {
  claim same as settlement.settle

  settlement.settle(whole_book, day)
}

// The cooperative's records.
pub type Book = book.Book
pub type Rules = book.Rules
pub type Payer = book.Payer
pub type Building = book.Building
pub type Household = book.Household
pub type Fee = book.Fee
pub type Redraw = book.Redraw
pub type Handover = book.Handover
pub type Cover = book.Cover
pub type Payment = book.Payment
pub type PastTransfer = book.PastTransfer
pub type PastPayout = book.PastPayout

// What's worked out from them.
pub type Settlement = settlement.Settlement
pub type Transfer = transfers.Transfer
pub type Balance = transfers.Balance
pub type Account = ledger.Account
pub type Entries = ledger.Entries
pub type Award = compensation.Award
pub type Line = top_ups.Line
pub type Standing = top_ups.Standing
pub type Statement = statements.Statement
pub type Receipt = statements.Receipt
pub type Earning = statements.Earning
pub type Share = roster.Share

// Why a book is refused.
pub type Mistake = checks.Mistake
pub type Kind = checks.Kind

// Names and amounts.
pub type Name = book.Name
pub type Percent = book.Percent
pub type Rupees = money.Rupees
pub type SignedRupees = money.SignedRupees
pub type Money = money.Money
