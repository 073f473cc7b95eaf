# This is README.md's example, with its details.
$ tmp/main examples/ward.json --on 2026-04-30 --details
Settlement to the end of 2026-04-30, in rupees

Transfers
From  To    Rupees
Asha  Bina      58
Asha  Devi      36

Accounts (a minus means that the collector owes)
Collector  Prepaid  Same month  Arrears  Compensation  Past transfers  Balance
Asha       -917.86        0.00   182.14           142             500      -94
Bina        900.00        0.00  -200.00          -142            -500       58
Devi         17.86        0.00    17.86             0               0       36

Compensation
Month    Status    Redraw        Collector  Old route  Income  From collectors  From the fund
2026-04  due       April redraw  Asha             290      90              142              0
2026-04  due       April redraw  Bina               0     200             -142              0
2026-05  forecast  April redraw  Asha             290      90               84              0
2026-05  forecast  April redraw  Bina               0     200              -84              0

Arrears that aren't collected yet
Earned by  Rupees
Asha       190.00

Overpaid, to be given back
Household  Receipt  Held by  Rupees
Neem 1     A-2      Asha         80

Payments
Household  Receipt  Collected by  Month     Rupees  Earned by
Lotus 1    A-1      Asha          2026-01      100  Asha
Lotus 1    A-1      Asha          2026-02      100  Asha 82.14, Devi 17.86
Lotus 1    A-1      Asha          2026-03      100  Asha
Lotus 1    A-1      Asha          2026-04      100  Bina
Lotus 1    A-1      Asha          2026-05      100  Bina
Lotus 1    A-1      Asha          2026-06      100  Bina
Lotus 1    A-1      Asha          2026-07      100  Bina
Lotus 1    A-1      Asha          2026-08      100  Bina
Lotus 1    A-1      Asha          2026-09      100  Bina
Lotus 1    A-1      Asha          2026-10      100  Bina
Lotus 1    A-1      Asha          2026-11      100  Bina
Lotus 1    A-1      Asha          2026-12      100  Bina
Lotus 2    B-1      Bina          2026-04      100  Bina
Lotus 2    B-2      Bina          2026-01      100  Asha
Lotus 2    B-2      Bina          2026-02      100  Asha 82.14, Devi 17.86
Neem 1     A-2      Asha          2026-01       80  Asha
Neem 1     A-2      Asha          2026-02       80  Asha
Neem 1     A-2      Asha          2026-03       80  Asha
Neem 1     A-2      Asha          overpaid      80  nobody

Households
Household  Building     Collector  Next due  Arrears
Lotus 1    Lotus Court  Bina       2027-01         0
Lotus 2    Lotus Court  Bina       2026-03       100
Neem 1     Neem House   Asha       nothing         0
Palm 1     Palm Row     Asha       2026-04        90
