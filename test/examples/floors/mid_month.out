# The floor in rupees holds in a month that has begun, and in forecasts.
$ tmp/main test/examples/floors/mid_month.json --on 2026-05-15
Settlement to the end of 2026-05-15, in rupees

Transfers
From  To    Rupees
Bina  Asha     300

Accounts (a minus means that the collector owes)
Collector  Prepaid  Same month  Arrears  Compensation  Past transfers  Balance
Asha          0.00        0.00     0.00           300               0      300
Bina          0.00        0.00     0.00          -300               0     -300

Compensation
Month    Status    Redraw  Collector  Old route  Income  From collectors  From the fund
2026-04  due       April   Asha            5000    3500              300              0
2026-04  due       April   Bina            4000    5500             -300              0
2026-05  forecast  April   Asha            5000    2000             1800              0
2026-05  forecast  April   Bina            4000    7000            -1800              0
2026-06  forecast  April   Asha            5000    2000             1800              0
2026-06  forecast  April   Bina            4000    7000            -1800              0

Arrears that aren't collected yet
Earned by   Rupees
Asha       3500.00
Bina       5500.00
