# Giving a building back the next day costs nobody anything.
$ tmp/main test/examples/returns/next_day.json --on 2026-08-31
Settlement to the end of 2026-08-31, in rupees

No transfers are needed.

Accounts (a minus means that the collector owes)
Collector  Prepaid  Same month  Arrears  Compensation  Past transfers  Balance
Asha          0.00        0.00     0.00             0               0        0
Bina          0.00        0.00     0.00             0               0        0

Arrears that aren't collected yet
Earned by   Rupees
Asha       4780.00
Bina         20.00
