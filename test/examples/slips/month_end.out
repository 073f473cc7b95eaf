# Month-end slips send whoever has the building the next day.
$ tmp/main test/examples/slips/month_end.json --on 2026-04-30 --since 2026-03-31 --slips --details
Slip for Asha, after 2026-03-31, to the end of 2026-04-30, in rupees

No transfers are needed.

Account (a minus means that the collector owes)
Entry             With collectors  With the fund
Brought forward              0.00              0
New payments                 0.00              0
Earlier payments             0.00              0
Compensation                 0.00              0
Handed over                  0.00              0
Rounding                     0.00              0
Balance                      0.00              0

Arrears that aren't collected yet
Building     Now with  Own share
Lotus Court  Bina         600.00

Round
Building    Household     Next due  Arrears  Own share  Unpaid for 2026-05
Neem House  Neem society  2026-06         0       0.00                   0

Slip for Bina, after 2026-03-31, to the end of 2026-04-30, in rupees

No transfers are needed.

Account (a minus means that the collector owes)
Entry             With collectors  With the fund
Brought forward              0.00              0
New payments                 0.00              0
Earlier payments             0.00              0
Compensation                 0.00              0
Handed over                  0.00              0
Rounding                     0.00              0
Balance                      0.00              0

Round
Building     Household      Next due  Arrears  Own share  Unpaid for 2026-05
Lotus Court  Lotus society  2026-04       600       0.00                1000
