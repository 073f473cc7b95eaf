# In one redraw, the floor in rupees may be the larger for one collector, and the percentage for another.
$ tmp/main test/examples/floors/two_losers.json --on 2026-04-30
Settlement to the end of 2026-04-30, in rupees

Transfers
From  To     Rupees
Devi  Asha     1508
Bina  Chand     800
Bina  Asha      492

Accounts (a minus means that the collector owes)
Collector  Prepaid  Same month  Arrears  Compensation  Past transfers  Balance
Asha          0.00        0.00     0.00          2000               0     2000
Bina          0.00        0.00     0.00         -1292               0    -1292
Chand         0.00        0.00     0.00           800               0      800
Devi          0.00        0.00     0.00         -1508               0    -1508
Esha          0.00        0.00     0.00             0               0        0

Compensation
Month    Status  Redraw  Collector  Old route  Income  From collectors  From the fund
2026-04  due     April   Asha            5000    2000             2000              0
2026-04  due     April   Bina            4000    7000            -1292              0
2026-04  due     April   Chand           9000    5500              800              0
2026-04  due     April   Devi               0    3500            -1508              0

Arrears that aren't collected yet
Earned by   Rupees
Asha       2000.00
Bina       7000.00
Chand      5500.00
Devi       3500.00
Esha       1000.00
