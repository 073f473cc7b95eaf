# Slips show how prepaid fees are divided again after a cover.
$ tmp/main test/examples/slips/covered.json --on 2026-02-28 --since 2026-02-10 --slips --details
Slip for Asha, after 2026-02-10, to the end of 2026-02-28, in rupees

Transfers
From  To    Rupees
Bina  Asha     259
Devi  Asha     196

Account (a minus means that the collector owes)
Entry             With collectors  With the fund
Brought forward            241.43              0
New payments               -25.71              0
Earlier payments           239.29              0
Compensation                 0.00              0
Handed over                  0.00              0
Rounding                    -0.01              0
Balance                    455.00              0

New payments
Building  Collected by  Earned by  Months   Rupees
Palm      Asha          Devi       2026-02  -25.71

Earlier payments, divided again
Building  Collected by  Earned by  Months              Rupees
Neem      Bina          Asha       2026-02 to 2026-06  259.29
Palm      Devi          Asha       2026-02             -20.00

Arrears that aren't collected yet
Building  Now with  Own share
Palm      Asha          90.00

Round
Building  Household  Next due  Arrears  Own share  Unpaid for 2026-03
Palm      Palm 2     2026-03         0       0.00                  70
Palm      Palm 1     2026-01        90      90.00                  90

Slip for Bina, after 2026-02-10, to the end of 2026-02-28, in rupees

Transfers
From  To    Rupees
Bina  Asha     259

Account (a minus means that the collector owes)
Entry             With collectors  With the fund
Brought forward              0.00              0
New payments                 0.00              0
Earlier payments          -259.29              0
Compensation                 0.00              0
Handed over                  0.00              0
Rounding                     0.29              0
Balance                   -259.00              0

Earlier payments, divided again
Building  Collected by  Earned by  Months               Rupees
Neem      Bina          Asha       2026-02 to 2026-06  -259.29

Round
Building  Household  Next due  Arrears  Own share  Unpaid for 2026-03
Neem      Neem 1     2026-07         0       0.00                   0

Slip for Devi, after 2026-02-10, to the end of 2026-02-28, in rupees

Transfers
From  To    Rupees
Devi  Asha     196

Account (a minus means that the collector owes)
Entry             With collectors  With the fund
Brought forward           -241.43              0
New payments                25.71              0
Earlier payments            20.00              0
Compensation                 0.00              0
Handed over                  0.00              0
Rounding                    -0.28              0
Balance                   -196.00              0

New payments
Building  Collected by  Earned by  Months   Rupees
Palm      Asha          Devi       2026-02   25.71

Earlier payments, divided again
Building  Collected by  Earned by  Months   Rupees
Palm      Devi          Asha       2026-02   20.00

Slip for Esha, after 2026-02-10, to the end of 2026-02-28, in rupees

No transfers are needed.

Account (a minus means that the collector owes)
Entry             With collectors  With the fund
Brought forward              0.00              0
New payments                 0.00              0
Earlier payments             0.00              0
Compensation                 0.00              0
Handed over                  0.00              0
Rounding                     0.00              0
Balance                      0.00              0
