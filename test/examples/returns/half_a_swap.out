# Giving back half of a swap is a loss in the swap's redraw.
$ tmp/main test/examples/returns/half_a_swap.json --on 2026-07-31
Settlement to the end of 2026-07-31, in rupees

Transfers
From  To    Rupees
Asha  Bina     540

Accounts (a minus means that the collector owes)
Collector  Prepaid  Same month  Arrears  Compensation  Past transfers  Balance
Asha          0.00        0.00     0.00          -540               0     -540
Bina          0.00        0.00     0.00           540               0      540

Compensation
Month    Status    Redraw  Collector  Old route  Income  From collectors  From the fund
2026-07  due       Spring  Asha             600    1200             -540              0
2026-07  due       Spring  Bina             600       0              540              0
2026-08  forecast  Spring  Asha             600    1200             -480              0
2026-08  forecast  Spring  Bina             600       0              480              0
2026-09  forecast  Spring  Asha             600    1200             -420              0
2026-09  forecast  Spring  Bina             600       0              420              0

Arrears that aren't collected yet
Earned by   Rupees
Asha       4820.00
Bina       3580.00
