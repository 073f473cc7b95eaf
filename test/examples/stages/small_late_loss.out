# A small loss in a late stage doesn't renew the protection for an early one.
$ tmp/main test/examples/stages/small_late_loss.json --on 2026-12-31
Settlement to the end of 2026-12-31, in rupees

Transfers
From  To    Rupees
Bina  Asha     500

Accounts (a minus means that the collector owes)
Collector  Prepaid  Same month  Arrears  Compensation  Past transfers  Balance
Asha          0.00        0.00     0.00           500               0      500
Bina          0.00        0.00     0.00          -500               0     -500
Chand         0.00        0.00     0.00             0               0        0

Compensation
Month    Status  Redraw  Collector  Old route  Income  From collectors  From the fund
2026-02  due     Ward    Asha            1000     400              500              0
2026-02  due     Ward    Bina               0     600             -500              0

Arrears that aren't collected yet
Earned by   Rupees
Asha       5390.00
Bina       6600.00
Chand        10.00
