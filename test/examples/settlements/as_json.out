# A settlement as JSON has the month's percentage, and no field for the floor in rupees.
$ tmp/main test/examples/settlements/as_json.json --on 2026-04-30 --json
{"on":"2026-04-30","transfers":[{"from":"Bina","to":"Asha","rupees":120}],"payouts":[],"accounts":[{"collector":"Asha","entries":{"prepaid":-150.00,"same_month":0.00,"arrears":0.00,"compensation":270,"past_transfers":0},"balance":120},{"collector":"Bina","entries":{"prepaid":150.00,"same_month":0.00,"arrears":0.00,"compensation":-270,"past_transfers":0},"balance":-120}],"compensation":[{"month":"2026-04","redraw":"April","is_due":true,"lines":[{"standing":{"collector":"Asha","old_route":300,"income":0,"floor_percent":80,"contributes":false},"from_collectors":270,"from_fund":0},{"standing":{"collector":"Bina","old_route":0,"income":300,"floor_percent":0,"contributes":true},"from_collectors":-270,"from_fund":0}]}],"households":[{"household":"Lotus society","building":"Lotus Court","collector":"Bina","next_due":"2026-04","receipts":[{"receipt":"A-1","on":"2026-03-05","collected_by":"Asha","rupees":450,"months":[{"month":"2026-03","rupees":300,"shares":[{"collector":"Asha","rupees":300.00}]},{"month":"2026-04","rupees":150,"shares":[{"collector":"Bina","rupees":150.00}]}],"overpaid":0}],"arrears":[{"month":"2026-04","rupees":150,"shares":[{"collector":"Bina","rupees":150.00}]}]}]}
