# Where redraws overlap, a fall to the floor in rupees is made up only once.
$ tmp/main test/examples/floors/overlapping.json --on 2026-06-30
Settlement to the end of 2026-06-30, in rupees

Transfers
From   To    Rupees
Chand  Asha    1600
Bina   Asha     200

Accounts (a minus means that the collector owes)
Collector  Prepaid  Same month  Arrears  Compensation  Past transfers  Balance
Asha          0.00        0.00     0.00          1800               0     1800
Bina          0.00        0.00     0.00          -200               0     -200
Chand         0.00        0.00     0.00         -1600               0    -1600

Compensation
Month    Status  Redraw  Collector  Old route  Income  From collectors  From the fund
2026-04  due     April   Asha            7000    4000              200              0
2026-04  due     April   Bina               0    3000             -200              0
2026-05  due     May     Asha            4000    3000              800              0
2026-05  due     May     Chand              0    1000             -800              0
2026-06  due     May     Asha            4000    3000              800              0
2026-06  due     May     Chand              0    1000             -800              0

Arrears that aren't collected yet
Earned by    Rupees
Asha       10000.00
Bina        9000.00
Chand       2000.00
