// Settles fees and compensation between waste collectors whose routes were redrawn. This is all
// that other projects can use, and each type is described in the module that it comes from.

pub module

import time { Date }
import ./src/book
import ./src/checks
import ./src/compensation
import ./src/fee_lines
import ./src/ledger
import ./src/money
import ./src/periods
import ./src/roster
import ./src/rounds
import ./src/settlement
import ./src/slip_rows
import ./src/slips
import ./src/statements
import ./src/top_ups
import ./src/transfers

// Settles everything from the start of the book to the close of `day`. Fails if the book
// contradicts itself.
pub fn settle(whole_book: Book, day: Date) -> Settlement fails Mistake {
  claim same as settlement.settle

  settlement.settle(whole_book, day)
}

// Returns a slip for each collector, in order of name, that explains their part of the settlement
// at the end of the period. Fails if the book contradicts itself.
pub fn slips_for(whole_book: Book, period: Period) -> List<Slip> fails Mistake {
  claim same as slips.slips_for

  slips.slips_for(whole_book, period)
}

// The cooperative's records.
pub type Book = book.Book
pub type Rules = book.Rules
pub type Payer = book.Payer
pub type Building = book.Building
pub type Household = book.Household
pub type Fee = book.Fee
pub type Redraw = book.Redraw
pub type Handover = book.Handover
pub type Cover = book.Cover
pub type Payment = book.Payment
pub type PastTransfer = book.PastTransfer
pub type PastPayout = book.PastPayout

// What's worked out from them.
pub type Settlement = settlement.Settlement
pub type Transfer = transfers.Transfer
pub type Balance = transfers.Balance
pub type Account = ledger.Account
pub type Entries = ledger.Entries
pub type Award = compensation.Award
pub type Line = top_ups.Line
pub type Standing = top_ups.Standing
pub type Statement = statements.Statement
pub type Receipt = statements.Receipt
pub type Earning = statements.Earning
pub type Share = roster.Share

// The days that a slip covers, as in `Period(on, since)`, which fails if `since` is later.
pub type Period = periods.Period
pub type LateSince = periods.LateSince

// What's on a slip.
pub type Slip = slips.Slip
pub type CollectorsColumn = slips.CollectorsColumn
pub type FundColumn = slips.FundColumn
pub type Activity = slips.Activity
pub type FeeLine = fee_lines.FeeLine
pub type AwardRow = slip_rows.AwardRow
pub type ArrearsRow = slip_rows.ArrearsRow
pub type OverpaidRow = slip_rows.OverpaidRow
pub type Stop = rounds.Stop

// Why a book is refused.
pub type Mistake = checks.Mistake
pub type Kind = checks.Kind

// Names and amounts.
pub type Name = book.Name
pub type Percent = book.Percent
pub type Rupees = money.Rupees
pub type SignedRupees = money.SignedRupees
pub type Money = money.Money
