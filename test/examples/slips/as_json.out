# One collector's slip as JSON is still an array, and has its round.
$ tmp/main test/examples/settlements/as_json.json --on 2026-04-30 --slips --since 2026-03-31 --collector Bina --json
[{"collector":"Bina","since":"2026-03-31","on":"2026-04-30","transfers":[{"from":"Bina","to":"Asha","rupees":120}],"with_collectors":{"brought_forward":0.00,"new_payments":0.00,"earlier_payments":150.00,"compensation":-270,"handed_over":0,"rounding":0.00,"balance":-120},"with_fund":{"brought_forward":0,"compensation":0,"handed_over":0,"balance":0},"activity":{"new_payments":[],"earlier_payments":[{"building":"Lotus Court","collected_by":"Asha","earned_by":"Bina","first_month":"2026-04","last_month":"2026-04","rupees":150.00}],"compensation":[{"month":"2026-04","redraw":"April","is_due":true,"line":{"standing":{"collector":"Bina","old_route":0,"income":300,"floor_percent":0,"contributes":true},"from_collectors":-270,"from_fund":0}}],"past_transfers":[],"past_payouts":[]},"arrears":[{"building":"Lotus Court","now_with":"Bina","own_share":150.00}],"overpaid":[],"open_month":"2026-05","round":[{"building":"Lotus Court","household":"Lotus society","next_due":"2026-04","arrears":150,"own_share":150.00,"unpaid":300}]}]
