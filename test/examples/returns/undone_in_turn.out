# Handovers may be undone in turn.
$ tmp/main test/examples/returns/undone_in_turn.json --on 2026-07-31
Settlement to the end of 2026-07-31, in rupees

Transfers
From   To    Rupees
Chand  Bina      14

Accounts (a minus means that the collector owes)
Collector  Prepaid  Same month  Arrears  Compensation  Past transfers  Balance
Asha          0.00        0.00     0.00             0               0        0
Bina          0.00        0.00     0.00            14               0       14
Chand         0.00        0.00     0.00           -14               0      -14

Compensation
Month    Status  Redraw  Collector  Old route  Income  From collectors  From the fund
2026-04  due     Second  Bina              60      40               14              0
2026-04  due     Second  Chand              0      20              -14              0

Arrears that aren't collected yet
Earned by   Rupees
Asha       2340.00
Bina         40.00
Chand        20.00
