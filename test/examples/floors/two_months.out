# Each month's floor is the larger of its percentage and the floor in rupees.
$ tmp/main test/examples/floors/two_months.json --on 2026-06-30
Settlement to the end of 2026-06-30, in rupees

Transfers
From  To    Rupees
Bina  Asha    3500

Accounts (a minus means that the collector owes)
Collector  Prepaid  Same month  Arrears  Compensation  Past transfers  Balance
Asha          0.00        0.00     0.00          3500               0     3500
Bina          0.00        0.00     0.00         -3500               0    -3500

Compensation
Month    Status  Redraw  Collector  Old route  Income  From collectors  From the fund
2026-04  due     April   Asha            5000    2000             2000              0
2026-04  due     April   Bina            4000    7000            -2000              0
2026-05  due     April   Asha            5000    2000             1500              0
2026-05  due     April   Bina            4000    7000            -1500              0

Arrears that aren't collected yet
Earned by    Rupees
Asha        6000.00
Bina       21000.00
