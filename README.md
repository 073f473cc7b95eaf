# Collection Routes Redrawn

A library that settles between doorstep waste collectors when buildings change hands, with a small command that drives it. Given the cooperative's book and a date, it works out who earned each payment, who is owed compensation for a smaller route, and a few whole-rupee transfers that leave everyone square.

## The command

    stet build
    tmp/main examples/ward.json --on 2026-04-30

That prints these transfers, and then the accounts behind them:

    From  To    Rupees
    Asha  Bina      58
    Asha  Devi      36

`--details` adds who earned each payment and what each household owes, and `--json` prints it all as JSON. It exits with 1 for a mistake in the book, 2 for a wrong command line or a file that can't be read, 3 if output was lost, and 141 if a pipe was closed.

## The library
`settle`, in redrawn.stet, is the one call. It reads no files and keeps nothing. Add this folder to your project with `stet add DIR coop/redrawn`, and then:

```stet
import json
import time
import coop/redrawn { Book, settle }

fn print_transfers(book_json: Str, day: time.Date) {
  for transfer in settle(json.decode_strict<Book>(book_json), day).transfers {
    Console.print("{transfer.from} pays {transfer.to} {transfer.rupees}")
  }
}
```

## The book
[examples/ward.json](examples/ward.json) has every part, and src/book.stet describes each field.

| Part | What it holds |
|-|-|
| `collectors` | Everyone's name, including substitutes |
| `buildings` | Each building's first collector, its households, and their monthly fees over time |
| `redraws` | Handovers that were decided together, each with the new collector's first day |
| `covers` | The days on which a substitute worked some buildings |
| `payments` | What households paid, when and to whom |
| `past_transfers`, `past_payouts` | What collectors, and the cooperative's fund, have already handed over |
| `rules` | `substitute_percent` (100 if it's left out), `floor_percents` (none) and `compensation_from` (`"gainers"`, or else `"fund"`) |

A settlement covers everything from the start of the book to the end of the given day, and ignores what's dated later. Later fees do count, since a payment may be for their months. Once its transfers and payouts are made, add them to the book, and the next settlement asks only for what's new.

## How it's worked out
- **Payments** go to a household's oldest unpaid months, or from `for_month` onward if the receipt has one.
- **A month's fee** is divided by calendar days among those who had the building. A substitute gets `substitute_percent` of each day that they covered. Days still to come count for whoever has the building now.
- **Arrears** are divided in the same way, but are only listed until somebody collects them.
- **Compensation** tops up a collector who lost a building to a floor. That's a percentage of what their old route would have brought in that month. `floor_percents` has one for each full month after the loss, and the rest of a month that has already begun uses the first. Each month is a forecast until it ends.
- **Those who took over buildings** in that redraw pay for it, in proportion to their gains and never more than those. A gain is how far their whole income is above their old route's. The fund pays the rest, or all of it if the rules say so.
- **Shares** are kept to the paisa, and each collector's total is rounded once.

## What counts as one redraw
For compensation, a handover counts in the redraw that lists it, except as follows. Its *term* is the months for which a loss on its day is protected. With three floors, that's April to June for 1 April, and April to July for 2 April.

- **A return** gives a building back to whoever its holder got it from, within the term of the handover by which they got it. It counts in the same redraw as that handover, and can itself be returned.
- **A redraw is over** once a whole calendar month passes that's in the term of none of the handovers counted in it so far. Its next listed handover that isn't a return begins a new redraw of the same name, with its own first day, old routes, losers and gainers. So a swap whose halves are that far apart is compensated.
- **Redraws that begin on the same day** count as one if some collector loses or takes over a building in both on that day. So do those linked through others, and it makes no difference if one is a new stage. Their later handovers count in the joint redraw until it's over. Its name is theirs, in order of name, as in "East + West".

A handover to whoever already has the building is never a return, nor the one by which they got it. It still begins or prolongs its redraw.

Two limits remain:
- A building that's passed on to a third collector is protected, however briefly it was held.
- Protection runs from a collector's latest loss until the redraw is over. So while the redraw lasts, even a small loss starts the floors again for all that they've lost in it.

## What's proved
These hold for every settlement that `settle` returns, judged against the book that it was given. Its claims are at the top of the function in src/settlement.stet, and src/statement_rules.stet, src/redraw_rules.stet and src/award_rules.stet define their terms.

**Households**
- Each household has one statement, with one receipt for each of its payments so far. A book that lists a household or a receipt twice is refused.
- No month is paid for beyond its fee. A household's arrears are exactly the unpaid part of the months that have ended, and its next due month is the oldest that isn't paid in full.
- Payments are applied by date and then by receipt. Each goes to the oldest unpaid months, or from the month that it names, and is only overpaid if no month is left to pay for. None of that depends on who the collector is.

**Fees**
- Every paisa of a payment is somebody's share, or is listed as overpaid.
- Each collector's share of a month's fee, paid or in arrears, is less than a paisa from what their days are worth by the book's handovers and covers, whichever redraws those count in. Someone who neither worked the building nor had it on their route that month gets nothing.

**Accounts and transfers**
- An account holds exactly the shares of collected payments (each under prepaid, same month or arrears), the compensation that's due and the past transfers. So uncollected arrears move no money.
- The balances are whole rupees, add up to zero, and are each less than a rupee from the account's exact total. The transfers clear every balance, and go only from someone who owes to someone who is owed.
- The fund owes each collector its part of the awards that are due, less what it has already paid them.

**Redraws,** as they count
- Every handover so far counts in exactly one.
- A return counts in the same one as the handover that it undoes.
- None goes on across a whole month that's in none of its handovers' terms.

**Compensation,** for each award that's made. Its redraw is one of those, as the library counted them.
- Its incomes and old routes are what the book's fees and handovers make them, by the rule in NOTES.md. An income includes that month's earlier awards, so no fall is made up twice in one month.
- Only someone who lost a building in that redraw is topped up. That's never before the month of the loss, or more months after it than `floor_percents` has entries.
- It brings them to their floor, which is one of `floor_percents`, to within a rupee. It never lifts them past that, or past their old route's income. They may still have to pay toward another redraw.
- Only someone who has taken over a building in that redraw by the end of the month pays, only if the rules say so, and never so much that their income falls below their old route's. What they pay from may have come from another redraw.

One more is proved only of the step that works out an award, given who contributes: the fund pays nothing until they've all given up their whole gain.

## What's only tested
Whole settlements are compared with a slow model on generated books, and so are refusals. There are also worked examples, and each loss in a generated book is checked for its top-up. Only those tests cover:
- that everyone who should get or pay compensation is in an award, since the proofs would allow one to be left out
- which of `floor_percents` applies in a month, the order in which overlapping redraws are worked out, and that gainers pay in proportion
- the rest of what counts as one redraw: that one isn't ended early, which ones are joined and which stay apart, and their names
- that an undone handover costs nothing once both routes are as they were
- that later handovers don't change the compensation for a month that has ended
- that a sound book is accepted, and that most kinds of mistake are refused
- who gets a spare paisa or rupee, how few transfers there are, the order of most lists, and the current collector on a statement
- reading the book, what the command prints, and that another project can call the library
- that a long list in the book doesn't need much memory

The proofs are about calls that return. That the arithmetic doesn't overflow is checked at run time.

A book of 100,000 households and 1.3 million payments took about 10 seconds and 1.7 GB.
