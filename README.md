# Collection Routes Redrawn

Doorstep waste collectors in a cooperative earn monthly fees directly from the households on their routes. When routes are redrawn, buildings change hands, and the money no longer lines up with the work. Some households have paid the old collector a year ahead, and others still owe for months that the old collector worked. Someone may also be left with a much smaller route.

This library, and the small command that drives it, sorts that out. You give it a date and the cooperative's *book*, which is one JSON file of collectors, buildings, fees, handovers and payments. It works out a *settlement*: who earned each payment, who is owed compensation for a smaller route, and a few whole-rupee transfers that leave everyone square. No household ever pays for a month twice. It can also print a *slip* for each collector, which explains their part.

## An example
Run these from the top of the project:

    stet build
    tmp/main examples/ward.json --on 2026-04-30

The settlement begins with these transfers, and goes on to the accounts behind them:

    From  To    Rupees
    Asha  Bina      58
    Asha  Devi      36

In that book, [examples/ward.json](examples/ward.json), Asha hands Lotus Court over to Bina on 1 April. Its two households each pay 100 rupees a month.

**Bina is owed 58 rupees,** which is 900 − 200 − 142 − 500.
- One household paid Asha for the whole year. The nine months from April are Bina's work, so she's owed 900.
- The other paid Bina late for January and February. She didn't work those months, so she owes that 200.
- With Lotus Court, Asha's route would have brought in 290 in April, and without it she has 90. This cooperative guarantees her 80 percent of the 290 for the first month, which is 232. Bina gained the building, so she pays the missing 142.
- Asha has already handed Bina 500.

**Devi is owed 36 rupees.** She worked Lotus Court as a substitute for 5 of February's 28 days, so she earned 17.86 of each household's fee. That comes to 35.72, which is rounded to 36. Bina collected half of it, but debts are netted, so Asha pays it all.

The second household hasn't paid for March yet. That 100 is Asha's, but it moves no money until somebody collects it.

## Settling each month
A settlement covers everything from the start of the book to the end of the given day, and ignores what's dated later. Later fees do count, since a payment may be for their months. Once its transfers are made, add them to the book, and the next settlement asks only for what's new.

1. Print the slips, giving the last settlement's day as `--since`. With `--details`, each slip also has the collector's *round*, which says what to ask for at each door.

       tmp/main examples/ward.json --on 2026-04-30 --since 2026-03-31 --slips --details

2. Record what was handed over. Money between collectors goes in the book's `past_transfers`, and money from the cooperative's own fund goes in `past_payouts`.
3. Next time, give that day as `--since`.

       tmp/main examples/ward.json --on 2026-05-31 --since 2026-04-30 --slips --details

Each slip begins its account with Brought forward, which is what the collector was owed at the end of `--since`. **A record that's entered late, with an older date, shows only there,** so it then differs from where the last slip ended. That's any record dated on or before `--since`, so it includes a transfer that was made on that very day, after the slips were printed.

## How it's worked out
The cooperative's rules, such as `floor_percents`, are written in [the book](#the-book).

### Fees
- **Payments** go to a household's oldest unpaid months, or from `for_month` onward if the receipt has one.
- **A month's fee** is divided by calendar days among those who had the building. A substitute gets `substitute_percent` of each day that they covered. Days still to come count for whoever has the building on the settlement's day.
- **Arrears** are divided in the same way, but are only listed until somebody collects them.
- **A statement** says, for one household, who earned each of its payments and what it still owes.
- **Shares** are kept to the paisa, and each collector's total is rounded once.

### Compensation
A *handover* gives one building to a new collector from a given day, and a *redraw* is a set of handovers that were decided together. A collector who loses a building in a redraw is protected for a few months.

- **The old route** is the buildings that a collector had before the redraw. It's worth what they would have brought in during the month that's being worked out.
- **The floor** is a percentage of the old route's worth, and a collector whose income is below it is topped up to it. `floor_percents` has one for each full month after the loss, and the rest of a month that has already begun uses the first. Each month is a forecast until it ends.
- **A handover's term** is the months for which a loss on its day is protected. With three floors, that's April to June for 1 April, and April to July for 2 April.
- **Those who took over buildings** in that redraw pay for the top-ups, in proportion to their gains and never more than those. A gain is how far their whole income is above their old route's. The cooperative's fund pays the rest, or all of it if the rules say so.
- **`floor_rupees`** is the floor in any month of the term whose percentage gives less, even a percentage of 0. With percentages of 80 and 60 and a `floor_rupees` of 3,500, an old route of 5,000 is topped up to 4,000 and then to 3,500. **It stops at the old route,** so one of 3,000 is topped up only to 3,000. In a month that has already begun, it's the whole amount, against that whole month's income. It makes no term longer, so it does nothing without `floor_percents`.

### What counts as one redraw
For compensation, a handover counts in the redraw that lists it, except as follows.

- **A return** gives a building back to whoever its holder got it from, within the term of the handover by which they got it. It counts in the same redraw as that handover, and can itself be returned. Someone who gets a building back by a return may also make any return that they could have made just before the handover that it undid, if the earlier handover's term is still running. If several fit, the latest is undone. So a building that went from Asha to Bina to Chand may go back the same way.
- **A redraw is over** once a whole calendar month passes that's in the term of none of the handovers counted in it so far. Its next listed handover that isn't a return begins a new *stage*, which is a redraw of the same name with its own first day, old routes, losers and gainers. So a swap whose halves are that far apart is compensated.
- **Redraws that begin on the same day** count as one if some collector loses or takes over a building in both on that day. So do those linked through others, and it makes no difference if one is a new stage. Their later handovers count in the joint redraw until it's over, and they don't stay joined after that. Its name is theirs, in order of name, as in "East + West". Four or more are named by the first and a count of the others, as in "East + 3 more", in JSON too.

A handover to whoever already has the building is neither a loss nor a gain, so it links no redraws. It's never a return, nor the one by which they got it. It still begins or prolongs its redraw.

### How an old route is measured
It's measured just before the redraw began. Once the collector has lost a building in that redraw, it's also measured just before each of their own handovers in it, as far as their latest loss, and the best counts. It isn't measured again after the redraw has given them a building, since that's the other half of a swap. So a swap's halves are compensated separately unless they count in one redraw.

**An old route follows returns.** If a handover came before the route was measured and is returned afterward, then from the return's day the building counts for whoever got it back. Returns of those returns are followed too. That holds for those who pay as well as for those who are topped up.

## Limits
- A building that's passed on to a third collector is protected, however briefly it was held, unless those handovers are undone in turn.
- Protection runs from a collector's latest loss until the redraw is over. So while the redraw lasts, even a small loss starts the floors again for all that they've lost in it.
- A loss in one redraw can renew the protection for a loss in another. If the first redraw began before both, its old route still has the building that the other took.
- A small takeover can hide a later loss. Once a redraw has given someone a building, their old route isn't measured again in it, so what they get from other redraws after that isn't protected there.
- A newly built building counts in its first collector's old route, even if its fees begin after the loss. So they may be topped up though their income never fell.
- A past transfer that's entered twice counts twice, and a receipt with a mistyped month pays for that month. Neither is noticed.
- A month that's paid in parts can be a few paise out, since each payment is divided and rounded by itself. A third of a fee of 100 that's paid in ten parts comes to 33.30.
- A one-day loan of a building on a settlement's day moves its prepaid fees to the borrower until the next settlement, even if its return is already in the book. Record such a day in `covers`, and not as a handover.
- A settlement or slip that's saved as JSON and read back has lost `floor_rupees`, which the JSON leaves out. Its amounts are unchanged, and `floor_percent` is still the month's percentage.

## What's proved
The compiler proves the following for every settlement that the library's `settle` returns, judged against the book that it was given. The claims are at the top of that function in src/settlement.stet, and the files in src/rules define their words. They also rely on a few of the program's own functions, such as those for a month's fee and for the book as it stood on a day. You don't need to read src/proofs, which only says why the claims are true.

**Households**
- Each household has one statement, with one receipt for each of its payments so far. A book that lists a household or a receipt twice is refused.
- No month is paid for beyond its fee. A household's arrears are exactly the unpaid part of the months that have ended, and its next due month is the oldest that isn't paid in full.
- Payments are applied by date and then by receipt. Each goes to the oldest unpaid months, or from the month that it names, and is only overpaid if no month is left to pay for. None of that depends on who the collector is.

**Fees**
- Every paisa of a payment is somebody's share, or is listed as overpaid.
- Each collector's share of what one payment puts toward a month, or of a month's arrears, is less than a paisa from what their days are worth by the book's handovers and covers so far, whichever redraws the handovers count in. Someone who neither worked the building nor had it on their route that month gets nothing.

**Accounts and transfers**
- An account holds exactly the shares of collected payments (each under prepaid, same month or arrears), the compensation that's due and the past transfers. So uncollected arrears move no money.
- The balances are whole rupees, add up to zero, and are each less than a rupee from the account's exact total. The transfers clear every balance, and go only from someone who owes to someone who is owed.
- The fund owes each collector its part of the awards that are due, less what it has already paid them.

**Redraws,** as they count
- Every handover so far counts in exactly one.
- A return counts in the same one as the handover that it undoes, including when several are undone in turn.
- None goes on across a whole month that's in none of its handovers' terms.

**Compensation,** for each collector who gets or pays something in an *award*, which is one month's compensation for one of those redraws
- Their income is what the book's fees and handovers make it. It includes that month's earlier awards, so no fall is made up twice in one month.
- Their old route is the best of those that [it's measured on](#how-an-old-route-is-measured). It follows the returns of earlier handovers, and the returns of those, and nothing else that came after the measuring.
- Only someone who lost a building in that redraw is topped up. That's never before the month of the loss, or more months after it than there are `floor_percents`.
- In the term of their loss, they're brought up to `floor_rupees`, or to their old route's income if that's less. `floor_rupees` does nothing outside that term.
- They're brought up to the percentage that the award gives them, to within a rupee. That's one of `floor_percents`, or 0.
- They're never lifted past the larger of those two floors, or past their old route's income.
- Only someone who has taken over a building in that redraw by the end of the month pays, only if the rules say so, and never so much that their income falls below their old route's.

**That everyone who is due compensation gets it, at the right percentage, is only tested.** The proofs would allow a collector to be left out, or to be given 0 percent or another month's percentage. After a loss on the 1st, they'd also allow a percentage for one month too many.

Those rules hold for each award by itself. Someone who is topped up in one redraw may still pay toward another, and so end the month below their floor.

The fund pays nothing until those who contribute have given up their whole gain. That's proved only of the step that divides the cost, and it's only tested that every gainer who should contribute does.

**Slips,** for each one that `slips_for` returns. Its claims are at the top of that function in src/slips.stet, and [Slips](#slips) below describes the tables.
- Each account in that day's settlement has one slip, which ends at its balance and payout. Rounding is just what the settlement rounded, and Brought forward is what the settlement for `--since` owed them before rounding.
- For each building, taker and earner, New payments totals the shares of the period's payments, and Earlier payments the change in the shares of older ones between those two settlements. That amount is on the earner's slip, is reversed on the taker's, and is 0 on every other.
- The compensation that's due on it totals their awards for the months that ended in the period. It has each of their past transfers and payouts in the period as often as the book does, and no others. The account's rows total these tables.
- Periods that are back to back share no day, and leave none out.
- Each household on a round is in a building that the book puts on that collector's route on the day after `--on`, or on that day if it's the calendar's last. No household is on two rounds.
- It's asked for its statement's arrears, of which Own share is that of the slip's collector, and for the fee of the first month that hasn't ended, less what it has paid toward that. So it's never asked for what it had paid by that day.

That a slip's two columns add up is checked on every call, and isn't proved, since it relies on an ended month's compensation being final. If one didn't, the call would panic and no slip would be printed.

## What's only tested
Whole settlements and slips are compared with a slow model on generated books, and so are refusals. Each loss in a generated book is checked for its top-up, and [test/examples](test/examples) has worked examples, sorted by rule. Only tests cover the following.
- Everyone who is due compensation gets it at the right percentage, every gainer who should pay does so in proportion, and overlapping redraws are worked out in the right order.
- A redraw isn't ended early, the right ones are joined or stay apart, and they have the right names.
- `floor_rupees` never lowers anyone's floor, and setting it to 0 changes nothing that's printed.
- No compensation moves once every handover has been undone, latest first and within its term.
- Later handovers don't change the compensation for a month that has ended.
- A sound book is accepted, and most kinds of mistake are refused.
- A spare paisa or rupee goes to the right person, there are few transfers, most lists are in the right order, and a statement names the current collector.
- Back-to-back slips, taken together, have just what one slip for the whole time has.
- A slip has the right transfers, arrears (with "Now with"), overpayments and rows of compensation, and each table is in order. Each fee line has the right months, and none is repeated or totals 0. A round has each household once.
- The command reads the book and prints the answer correctly, and another project can call the library.
- A long list in the book doesn't need much memory, slips for many collectors don't take long, and the time grows in step with a book's years.

The proofs are about calls that return. That the arithmetic doesn't overflow is checked at run time.

A book of 100,000 households and 1.3 million payments took about 4 seconds and 1.7 GB to settle, and 8 seconds and 2 GB for all its slips with `--since`. With 500 routes of 200 households that rotate every 30 days for three years, and no payments, that was about 3 seconds and 6. Twice the years take about twice as long.

## Reference
### The book
[examples/ward.json](examples/ward.json) has every part, and src/book.stet describes each field.

| Part | What it holds |
|-|-|
| `collectors` | Everyone's name, including substitutes |
| `buildings` | Each building's first collector, its households, and their monthly fees over time |
| `redraws` | Handovers that were decided together, each with the new collector's first day |
| `covers` | The days on which a substitute worked some buildings |
| `payments` | What households paid, when and to whom |
| `past_transfers`, `past_payouts` | What collectors, and the cooperative's fund, have already handed over |
| `rules` | `substitute_percent` (100 if it's left out), `floor_percents` (none), `floor_rupees` (0; whole rupees, up to ten crore) and `compensation_from` (`"gainers"`, or else `"fund"`) |

### The command

    tmp/main BOOK --on DATE [OPTIONS]

BOOK is a file, or `-` for standard input. If an option is repeated, the last one counts.

| Option | What it does |
|-|-|
| `--on DATE` | Settles to the end of this day, as in `2026-04-30` |
| `--details` | Adds who earned each payment and what each household owes, or adds the round to a slip |
| `--json` | Prints it all as JSON |
| `--slips` | Prints a slip for every collector, in order of name, in place of the settlement |
| `--collector NAME` | With `--slips`, prints only that collector's |
| `--since DATE` | With `--slips`, gives the last settlement's day. It may equal `--on`, but can't be later |

The command exits with 1 for a mistake in the book, 2 for a wrong command line or a file that can't be read, 3 if output was lost, and 141 if a pipe was closed.

### Slips
A slip's *period* runs from the day after `--since` through `--on`. Without `--since`, it's the whole book. [test/examples/slips/ward_april.out](test/examples/slips/ward_april.out) has the example's slips for April. Empty tables are left out.

| Table | What it has |
|-|-|
| Transfers | Those of the settlement that the collector pays or gets |
| Account | A column for the other collectors and one for the fund. Brought forward is what they were owed at the end of `--since`, before rounding, by the book as it now stands. The next four rows total the tables below, and Rounding leads to the settlement's balance |
| New payments | The shares of the period's payments that one person took and another earned, by building, taker and earner. The taker's slip reverses the sign. A line that totals 0 is left out, and Months gives the first and last month whose amount isn't 0 |
| Earlier payments, divided again | Such lines for how the shares of older payments have changed, as when a prepaid building is handed over or covered |
| Compensation | Their rows for the months that ended in the period, and their forecasts, which aren't in the account |
| Past transfers, Past payouts | Theirs that are dated in the period, which make up Handed over |
| Arrears that aren't collected yet | Their share in each building, and who has it on the day after `--on`. This isn't in the account |
| Overpaid | All that they hold, however old |
| Round, with `--details` | The households on their route on the day after `--on`, except those with no next due month. It gives that month, the arrears, their own share of those, and what's unpaid of the first month that hasn't ended. That may be 0 while older months are owed |

So a handover on the 1st is already in the rounds and "Now with" of the slips for the day before. The settlement and the rest of a slip ignore it. The calendar's last day goes by its own routes.

### Slips as JSON
`--slips --json` prints an array with an object for each slip, even with `--collector`, and always with rounds. Amounts are numbers of rupees, with the signs that the text has. Dates are like `"2026-04-30"`, and months like `"2026-04"`. An empty table is `[]`.

| Field | What it holds |
|-|-|
| `collector`, `since`, `on` | Whose slip it is, and its period. `since` is left out if it wasn't given |
| `transfers` | A list of `from`, `to` and `rupees` |
| `with_collectors` | `brought_forward`, `new_payments`, `earlier_payments`, `compensation`, `handed_over`, `rounding` and `balance` |
| `with_fund` | `brought_forward`, `compensation`, `handed_over` and `balance` |
| `activity.new_payments`, `activity.earlier_payments` | Lists of `building`, `collected_by`, `earned_by`, `first_month`, `last_month` and `rupees` |
| `activity.compensation` | A list of `month`, `redraw`, `is_due` and `line`. A line has `from_collectors`, `from_fund` and a `standing`, with `collector`, `old_route`, `income`, `floor_percent` and `contributes` |
| `activity.past_transfers`, `activity.past_payouts` | Lists of records as they are in the book |
| `arrears` | A list of `building`, `now_with` and `own_share` |
| `overpaid` | A list of `household`, `receipt` and `rupees` |
| `open_month` | The first month that hasn't ended. On 9999-12-31 it's left out, and so is each `unpaid` |
| `round` | A list of `building`, `household`, `next_due`, `arrears`, `own_share` and `unpaid`, which is for the open month |

### The library
redrawn.stet has two calls, `settle` and `slips_for`. They read no files and keep nothing. Add this folder to your project with `stet add DIR coop/redrawn`, and then:

```stet
import json
import time
import coop/redrawn { Book, settle }

fn print_transfers(book_json: Str, day: time.Date) {
  for transfer in settle(json.decode_strict<Book>(book_json), day).transfers {
    Console.print("{transfer.from} pays {transfer.to} {transfer.rupees}")
  }
}
```

`slips_for(book, Period(on, since))` returns the slips that the command prints, with their rounds. `since` may be left out, and `Period` fails with `LateSince` if it's later than `on`.
