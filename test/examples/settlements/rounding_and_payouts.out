# Of two half rupees, the first by name is rounded up. A payout is negative if the fund has paid too
# much.
$ tmp/main test/examples/settlements/rounding_and_payouts.json --on 2026-05-31
Settlement to the end of 2026-05-31, in rupees

Transfers
From  To    Rupees
Bina  Asha      38

Owed by the cooperative's fund
To    Rupees
Bina     -63

Accounts (a minus means that the collector owes)
Collector  Prepaid  Same month  Arrears  Compensation  Past transfers  Balance
Asha          0.00       37.50     0.00             0               0       38
Bina          0.00      -37.50     0.00             0               0      -38

Compensation
Month    Status  Redraw  Collector  Old route  Income  From collectors  From the fund
2026-05  due     April   Bina              75       0                0             37

Arrears that aren't collected yet
Earned by  Rupees
Asha        75.00
