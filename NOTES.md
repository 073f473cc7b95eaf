# Notes

## Open questions
None.

## Rules that must always hold
1. A household never pays again for a month because its collector changed. It's never on two rounds, or asked for money that it has paid.
2. Every rupee that a household pays is accounted for: it goes to a month's fee, or is listed as overpaid.
3. A month's fee goes to the people who did that month's work, whoever collected it and however late, and whichever redraws the handovers count in. Arrears move no money until they're collected.
4. Transfers between collectors add up to zero in whole rupees, and leave everyone square.
5. Every handover counts in exactly one redraw.
6. Compensation is temporary, and never takes anyone past what their old route would bring in: nobody is lifted above it, and nobody pays so much toward a redraw that they fall below it.
7. Nobody's floor is ever lower than their percentage alone would make it.
8. Once a month has ended, later handovers don't change its compensation.
9. If each building's handovers are all undone, latest first and within their terms, no compensation moves for the months that follow. If just one is made and undone, none moves for any month in which both routes are as they were.
10. A slip adds up, to the paisa, to the balance and payout in that day's settlement. Back-to-back slips from one book miss nothing and count nothing twice, and every fee line is on exactly two slips, with opposite signs.

## Other rules
These are the ones that neither SPEC.md nor README.md gives.

**The book**
- Fees, payments and past transfers are whole rupees, up to ten crore each, which keeps the sums from overflowing.
- Names are compared exactly, and a household's is unique in the whole book.
- A book is refused if it repeats a name or a receipt, names something that isn't listed, or has a field that isn't known. It's also refused for two fees that begin in the same month, two handovers of a building on one day, two substitutes for a building on one day, or a receipt for a month before the household's first fee. That holds even for records dated after the settlement.

**Fees and payments**
- Fees are for whole calendar months. A household that moves out gets a fee of 0 from the next month.
- Paying ahead doesn't fix the price. If the fee rises, the money covers fewer months. To honor the old price, start that household's new fee after its prepaid months.
- Receipts are compared as text, so "10" is applied before "9" on the same day.
- A new collector can put off the old one's arrears by naming their own month on a receipt. If that month is already paid, the money goes to the next unpaid one. With no later month to pay for, it goes to the household's older arrears, and then is overpaid.
- An overpayment stays with whoever took it. Once they give it back, lower that payment in the book.
- A part payment is divided among the whole month's workers.
- A month is in arrears from the end of its last day. In an account, a fee counts as prepaid, same month or arrears by the day that it was paid.

**Transfers and payouts**
- The largest fractions of a rupee are rounded up, and a tie goes by name. So a later settlement can move a rupee for someone whose own account hasn't changed.
- Transfers are netted across the cooperative, so a collector may pay someone whose buildings they never had.
- A negative payout means that the fund has paid a collector too much.

**Compensation**
- Someone who gives up a building by choice, or retires, is compensated like anyone else.
- Route income is the fees that a route's households are charged, whether or not they pay, and even for days that a substitute covered. So poor collecting, a fee cut or a household that moves out earns no compensation. Someone who takes over a building pays compensation in cash even if its households pay nothing, and a fee rise there raises the old collector's floor too.
- Route income is rounded to the nearest rupee, and a floor is rounded down.
- A collector's gain in a redraw may come partly from a later redraw, and isn't capped at the buildings that they took over.
- Where redraws overlap, the newest is worked out first, and an older one counts those awards as income. So a gainer who has passed a building on may pass on their top-up too. Each holds `floor_rupees` to its own old route, so the newer one makes up the fall as far as its old route, and the older one may add the rest.
- Redraws that began together but stay apart are worked out in order of name, and a joint one goes by all of its names, even if they aren't all printed.

**Slips**
- All the slips take at most about three times as long as a settlement.
- A round, like the rest of a slip, goes by the payments through `--on`. So one for a past day doesn't know of later payments.
- On the calendar's last day every month has ended, so a round has no column for the month that hasn't.
- A `--since` that's too late is refused before the book is read. A `--collector` is looked up only in a sound book, so a mistake in the book is reported first.
