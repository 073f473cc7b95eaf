# Slips show how prepaid fees are divided again after a handover.
$ tmp/main test/examples/slips/handed_on.json --on 2026-05-31 --since 2026-04-15 --slips
Slip for Asha, after 2026-04-15, to the end of 2026-05-31, in rupees

Transfers
From  To     Rupees
Asha  Chand     100

Account (a minus means that the collector owes)
Entry             With collectors  With the fund
Brought forward           -800.00             40
New payments                 0.00              0
Earlier payments             0.00              0
Compensation                 0.00            300
Handed over                700.00           -190
Rounding                     0.00              0
Balance                   -100.00            150

Earlier payments, divided again
Building  Collected by  Earned by  Months                Rupees
Lotus     Asha          Bina       2026-05 to 2026-08   1200.00
Lotus     Asha          Chand      2026-05 to 2026-08  -1200.00

Compensation
Month    Status  Redraw  Old route  Income  From collectors  From the fund
2026-04  due     Spring        300       0                0            150
2026-05  due     Spring        300       0                0            150

Past transfers
On          From  To    Rupees
2026-04-16  Asha  Bina     500
2026-05-20  Asha  Bina     200

Past payouts
On          Rupees
2026-05-02     200
2026-05-09     -10

Slip for Bina, after 2026-04-15, to the end of 2026-05-31, in rupees

Transfers
From  To     Rupees
Bina  Chand    1100

Account (a minus means that the collector owes)
Entry             With collectors  With the fund
Brought forward            800.00              0
New payments                 0.00              0
Earlier payments         -1200.00              0
Compensation                 0.00            240
Handed over               -700.00              0
Rounding                     0.00              0
Balance                  -1100.00            240

Earlier payments, divided again
Building  Collected by  Earned by  Months                Rupees
Lotus     Asha          Bina       2026-05 to 2026-08  -1200.00

Compensation
Month    Status    Redraw  Old route  Income  From collectors  From the fund
2026-05  due       Summer        300       0                0            240
2026-06  forecast  Summer        300       0                0            150
2026-07  forecast  Summer        300       0                0            150

Past transfers
On          From  To    Rupees
2026-04-16  Asha  Bina     500
2026-05-20  Asha  Bina     200

Slip for Chand, after 2026-04-15, to the end of 2026-05-31, in rupees

Transfers
From  To     Rupees
Bina  Chand    1100
Asha  Chand     100

Account (a minus means that the collector owes)
Entry             With collectors  With the fund
Brought forward              0.00              0
New payments                 0.00              0
Earlier payments          1200.00              0
Compensation                 0.00              0
Handed over                  0.00              0
Rounding                     0.00              0
Balance                   1200.00              0

Earlier payments, divided again
Building  Collected by  Earned by  Months               Rupees
Lotus     Asha          Chand      2026-05 to 2026-08  1200.00
