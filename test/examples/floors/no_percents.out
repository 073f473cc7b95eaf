# A floor in rupees does nothing without floor_percents.
$ tmp/main test/examples/floors/no_percents.json --on 2026-04-30
Settlement to the end of 2026-04-30, in rupees

No transfers are needed.

Accounts (a minus means that the collector owes)
Collector  Prepaid  Same month  Arrears  Compensation  Past transfers  Balance
Asha          0.00        0.00     0.00             0               0        0
Bina          0.00        0.00     0.00             0               0        0

Arrears that aren't collected yet
Earned by   Rupees
Asha       2000.00
Bina       7000.00
