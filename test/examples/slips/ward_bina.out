# Without --since, a slip covers the whole book.
$ tmp/main examples/ward.json --on 2026-04-25 --slips --collector Bina --details
Slip for Bina, to the end of 2026-04-25, in rupees

Transfers
From  To    Rupees
Asha  Bina     200

Account (a minus means that the collector owes)
Entry             With collectors  With the fund
Brought forward              0.00              0
New payments               700.00              0
Earlier payments             0.00              0
Compensation                 0.00              0
Handed over               -500.00              0
Rounding                     0.00              0
Balance                    200.00              0

New payments
Building     Collected by  Earned by  Months               Rupees
Lotus Court  Asha          Bina       2026-04 to 2026-12   900.00
Lotus Court  Bina          Asha       2026-01 to 2026-02  -182.14
Lotus Court  Bina          Devi       2026-02              -17.86

Compensation
Month    Status    Redraw        Old route  Income  From collectors  From the fund
2026-04  forecast  April redraw          0     200             -142              0
2026-05  forecast  April redraw          0     200              -84              0

Past transfers
On          From  To    Rupees
2026-04-02  Asha  Bina     500

Round
Building     Household  Next due  Arrears  Own share  Unpaid for 2026-04
Lotus Court  Lotus 1    2027-01         0       0.00                   0
Lotus Court  Lotus 2    2026-03       100       0.00                   0
