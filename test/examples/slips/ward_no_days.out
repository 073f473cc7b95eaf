# A slip may cover no days at all.
$ tmp/main examples/ward.json --on 2026-04-30 --since 2026-04-30 --slips --collector Asha --details
Slip for Asha, after 2026-04-30, to the end of 2026-04-30, in rupees

Transfers
From  To    Rupees
Asha  Bina      58
Asha  Devi      36

Account (a minus means that the collector owes)
Entry             With collectors  With the fund
Brought forward            -93.72              0
New payments                 0.00              0
Earlier payments             0.00              0
Compensation                 0.00              0
Handed over                  0.00              0
Rounding                    -0.28              0
Balance                    -94.00              0

Compensation
Month    Status    Redraw        Old route  Income  From collectors  From the fund
2026-05  forecast  April redraw        290      90               84              0

Arrears that aren't collected yet
Building     Now with  Own share
Lotus Court  Bina         100.00
Palm Row     Asha          90.00

Overpaid, to be given back
Household  Receipt  Rupees
Neem 1     A-2          80

Round
Building  Household  Next due  Arrears  Own share  Unpaid for 2026-05
Palm Row  Palm 1     2026-04        90      90.00                  90
