# Collection Routes Redrawn

A library that settles between doorstep waste collectors when buildings change hands, with a small command that drives it. Given the cooperative's book and a date, it works out who earned each payment, who is owed compensation for a smaller route, and a few whole-rupee transfers that leave everyone square.

## The command

    stet build
    tmp/main examples/ward.json --on 2026-04-30

That prints these transfers, and then the accounts behind them:

    From  To    Rupees
    Asha  Bina      58
    Asha  Devi      36

`--details` adds who earned each payment and what each household owes, and `--json` prints it all as JSON. It exits with 1 for a mistake in the book, 2 for a wrong command line or a file that can't be read, and 3 if output was lost.

## The library
`settle`, in src/settlement.stet, is the one call. It reads no files and keeps nothing. From a module in src/:

```stet
import json
import time
import ./book { Book }
import ./settlement { settle }

fn print_transfers(book_json: Str, day: time.Date) {
  for transfer in settle(json.decode_strict<Book>(book_json), day).transfers {
    Console.print("{transfer.from} pays {transfer.to} {transfer.rupees}")
  }
}
```

## The book
[examples/ward.json](examples/ward.json) has every part, and src/book.stet describes each field.

| Part | What it holds |
|-|-|
| `collectors` | Everyone's name, including substitutes |
| `buildings` | Each building's first collector, its households, and their monthly fees over time |
| `redraws` | Handovers that were decided together, each with the new collector's first day |
| `covers` | The days on which a substitute worked some buildings |
| `payments` | What households paid, when and to whom |
| `past_transfers`, `past_payouts` | What collectors, and the cooperative's fund, have already handed over |
| `rules` | `substitute_percent` (100 if it's left out), `floor_percents` (none) and `compensation_from` (`"gainers"`, or else `"fund"`) |

A settlement covers everything from the start of the book to the end of the given day, and ignores what's dated later. Once its transfers and payouts are made, add them to the book, and the next settlement asks only for what's new.

## How it's worked out
- **Payments** go to a household's oldest unpaid months, or from `for_month` onward if the receipt has one.
- **A month's fee** is divided by calendar days among those who had the building. A substitute gets `substitute_percent` of each day that they covered. Days still to come count for whoever has the building now.
- **Arrears** are divided in the same way, but are only listed until somebody collects them.
- **Compensation** tops up a collector who lost a building to a floor. That's a percentage of what their old route would have brought in that month. `floor_percents` has one for each full month after the loss, and the rest of a month that has already begun uses the first. Each month is a forecast until it ends.
- **Those who took over buildings** in that redraw pay for it, in proportion to their gains and never more than those. The fund pays the rest, or all of it if the rules say so.
- **Shares** are kept to the paisa, and each collector's total is rounded once.

## What's proved
- No month is credited with more than its fee, and a month that's been paid for stays paid.
- Every paisa of a payment is somebody's share, or is listed as overpaid.
- Given a building's handovers and covers, only those who worked it or had it on their route during a month get any of that month's fee. Each share is within a paisa of what their days are worth.
- The collectors' balances are whole rupees, add up to zero, and are each less than a rupee from the account's exact total. The transfers clear every balance, and go only from someone who owes to someone who is owed.
- Given the incomes and floors for one redraw and month, everyone reaches their floor to within a rupee, and nobody is topped up past it or past their old route's income. Nobody pays more than they gained, and the fund pays only what the gains can't cover.
- A floor never applies before the month of a loss, or more months after it than `floor_percents` has entries.

## What's only tested
Whole settlements are compared with a slow model on generated books, and there are worked examples. Only those tests cover:
- which month a payment goes to, and that changing a household's collector doesn't change that
- finding each building's handovers and covers, and reusing its split for each household
- entering each share and award on the right account, and that uncollected arrears are left out
- route incomes, which month's floor applies, overlapping redraws and the fund's payouts
- refusing a mistaken book, and what the command prints

The proofs are about calls that return. That the arithmetic doesn't overflow is checked at run time.

A book of 100,000 households and 1.3 million payments took about 10 seconds and 1.7 GB.
