# Notes

## Open questions
None.

## Rules that must always hold
1. A household never pays again for a month because its collector changed.
2. Every rupee that a household pays is accounted for: it goes to a month's fee, or is listed as overpaid.
3. A month's fee goes to the people who did that month's work, whoever collected it and however late.
4. Old arrears move no money until they're collected.
5. Transfers between collectors add up to zero in whole rupees, and leave everyone square.
6. Compensation is temporary, and never lifts anyone above what their old route would bring in.
7. Nobody pays so much toward a redraw that their income falls below their old route's.
8. Once a month has ended, later handovers don't change its compensation.
9. If each building's handovers are all undone, latest first and within their terms, no compensation moves for the months that follow. If just one is made and undone, none moves for any month in which both routes are as they were.
10. Every handover counts in exactly one redraw, and which one never changes who earns a fee.
11. A slip adds up, to the paisa, to the balance and payout in that day's settlement.
12. Back-to-back slips from one book miss nothing and count nothing twice, and every fee line is on exactly two slips, with opposite signs.
13. No household is on two rounds, and none is asked for money that it has paid.
14. Nobody's floor is ever lower than their percentage alone would make it.
15. A book without `floor_rupees`, or with 0, prints exactly what its percentages alone give, with no extra field or column.

## Other rules
- Fees, payments and past transfers are whole rupees, up to ten crore each, which keeps the sums from overflowing.
- A book is refused, even for records dated after the settlement, if it repeats a name or a receipt, names something that isn't listed, or has a field that isn't known. Names are compared exactly, and a household's is unique in the whole book.
- It's also refused for two fees that begin in the same month, two handovers of a building on one day, two substitutes for a building on one day, or a receipt for a month before the household's first fee.
- Fees are for whole calendar months. A household that moves out gets a fee of 0 from the next month.
- Paying ahead doesn't fix the price. If the fee rises, the money covers fewer months. To honor the old price, start that household's new fee after its prepaid months.
- A receipt that names a month pays for it even if older ones are unpaid. So a new collector can put off the old one's arrears by naming their own month.
- Payments on the same day are applied in order of receipt, compared as text, so "10" comes before "9". One for a month that's already paid goes to the next unpaid month.
- Money with no later month to pay for goes to the household's older arrears, and then is overpaid. It stays with whoever took it. Once they give it back, lower that payment in the book.
- A part payment is divided among the whole month's workers.
- A month is in arrears from the end of its last day. In an account, a fee counts as prepaid, same month or arrears by the day that it was paid.
- The largest fractions of a rupee are rounded up, and a tie goes by name. So a later settlement can move a rupee for someone whose own account hasn't changed.
- Transfers are netted across the cooperative, so a collector may pay someone whose buildings they never had.
- Someone who gives up a building by choice, or retires, is compensated like anyone else.
- Route income is the fees that a route's households are charged, whether or not they pay. So poor collecting, a fee cut or a household that moves out earns no compensation. Someone who takes over a building pays compensation in cash even if its households pay nothing, and a fee rise there raises the old collector's floor too.
- The old route is the one from just before the redraw's first handover, or from just before one of the collector's own handovers in it, as far as their latest loss, if that's worth more. Once the redraw has given them a building, it isn't measured again. So a swap's halves are compensated separately unless they count in one redraw.
- Route income is rounded to the nearest rupee, and a floor is rounded down. Days that a substitute covered still count toward the route's income.
- A handover to whoever already has the building is neither a loss nor a gain, so it links no redraws.
- Redraws don't stay joined once their joint redraw is over. After "East + West", East's next handover begins a redraw called "East", which only joins West's if they're linked again on that day.
- A percentage of 0 still counts as a month of a term, so `floor_rupees` applies in it.
- Each redraw holds `floor_rupees` to its own old route. So where two overlap, the newer one makes up the fall as far as its old route, and the older one may add the rest.
- A collector pays toward a redraw only from the month of their own first takeover in it. Their gain is measured on their whole route, so it may come partly from a later redraw, and isn't capped at the buildings that they took over.
- Where redraws overlap, the newest is worked out first (by name if they began together but stay apart, and a joint one by all of its names, even if they aren't all printed), and an older one counts those awards as income. So a fall is made up once in a month, and a gainer who has passed a building on may pass on their top-up too.
- A negative payout means that the fund has paid a collector too much.
- Every listed collector gets a slip, even one with nothing on it. All the slips take at most about three times as long as a settlement.
- A round, like the rest of a slip, goes by the payments through `--on`. So one for a past day doesn't know of later payments.
- On the calendar's last day every month has ended, so a round has no column for the month that hasn't.
- A `--since` that's too late is refused before the book is read. A `--collector` is looked up only in a sound book, so a mistake in the book is reported first.
