# An old route follows returns, so a building that was borrowed for two days isn't protected.
$ tmp/main test/examples/old_routes/short_loan.json --on 2026-07-31
Settlement to the end of 2026-07-31, in rupees

No transfers are needed.

Accounts (a minus means that the collector owes)
Collector  Prepaid  Same month  Arrears  Compensation  Past transfers  Balance
Asha          0.00        0.00     0.00             0               0        0
Bina          0.00        0.00     0.00             0               0        0
Chand         0.00        0.00     0.00             0               0        0

Arrears that aren't collected yet
Earned by    Rupees
Asha        4160.33
Bina       11800.00
Chand         39.67
