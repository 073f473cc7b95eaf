# These are the slips for one month of README.md's example.
$ tmp/main examples/ward.json --on 2026-04-30 --since 2026-03-31 --slips
Slip for Asha, after 2026-03-31, to the end of 2026-04-30, in rupees

Transfers
From  To    Rupees
Asha  Bina      58
Asha  Devi      36

Account (a minus means that the collector owes)
Entry             With collectors  With the fund
Brought forward            -17.86              0
New payments               182.14              0
Earlier payments          -900.00              0
Compensation               142.00              0
Handed over                500.00              0
Rounding                    -0.28              0
Balance                    -94.00              0

New payments
Building     Collected by  Earned by  Months              Rupees
Lotus Court  Bina          Asha       2026-01 to 2026-02  182.14

Earlier payments, divided again
Building     Collected by  Earned by  Months               Rupees
Lotus Court  Asha          Bina       2026-04 to 2026-12  -900.00

Compensation
Month    Status    Redraw        Old route  Income  From collectors  From the fund
2026-04  due       April redraw        290      90              142              0
2026-05  forecast  April redraw        290      90               84              0

Past transfers
On          From  To    Rupees
2026-04-02  Asha  Bina     500

Arrears that aren't collected yet
Building     Now with  Own share
Lotus Court  Bina         100.00
Palm Row     Asha          90.00

Overpaid, to be given back
Household  Receipt  Rupees
Neem 1     A-2          80

Slip for Bina, after 2026-03-31, to the end of 2026-04-30, in rupees

Transfers
From  To    Rupees
Asha  Bina      58

Account (a minus means that the collector owes)
Entry             With collectors  With the fund
Brought forward              0.00              0
New payments              -200.00              0
Earlier payments           900.00              0
Compensation              -142.00              0
Handed over               -500.00              0
Rounding                     0.00              0
Balance                     58.00              0

New payments
Building     Collected by  Earned by  Months               Rupees
Lotus Court  Bina          Asha       2026-01 to 2026-02  -182.14
Lotus Court  Bina          Devi       2026-02              -17.86

Earlier payments, divided again
Building     Collected by  Earned by  Months              Rupees
Lotus Court  Asha          Bina       2026-04 to 2026-12  900.00

Compensation
Month    Status    Redraw        Old route  Income  From collectors  From the fund
2026-04  due       April redraw          0     200             -142              0
2026-05  forecast  April redraw          0     200              -84              0

Past transfers
On          From  To    Rupees
2026-04-02  Asha  Bina     500

Slip for Devi, after 2026-03-31, to the end of 2026-04-30, in rupees

Transfers
From  To    Rupees
Asha  Devi      36

Account (a minus means that the collector owes)
Entry             With collectors  With the fund
Brought forward             17.86              0
New payments                17.86              0
Earlier payments             0.00              0
Compensation                 0.00              0
Handed over                  0.00              0
Rounding                     0.28              0
Balance                     36.00              0

New payments
Building     Collected by  Earned by  Months   Rupees
Lotus Court  Bina          Devi       2026-02   17.86
