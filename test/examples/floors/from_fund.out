# A slip shows what the fund pays toward a floor in rupees.
$ tmp/main test/examples/floors/from_fund.json --on 2026-05-31 --since 2026-04-30 --slips --collector Asha
Slip for Asha, after 2026-04-30, to the end of 2026-05-31, in rupees

No transfers are needed.

Account (a minus means that the collector owes)
Entry             With collectors  With the fund
Brought forward              0.00           2000
New payments                 0.00              0
Earlier payments             0.00              0
Compensation                 0.00           1500
Handed over                  0.00          -2000
Rounding                     0.00              0
Balance                      0.00           1500

Compensation
Month    Status  Redraw  Old route  Income  From collectors  From the fund
2026-05  due     April        5000    2000                0           1500

Past payouts
On          Rupees
2026-05-03    2000

Arrears that aren't collected yet
Building    Now with  Own share
Neem House  Asha        4000.00
