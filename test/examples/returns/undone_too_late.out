# A handover can't be undone in turn once its term has run out.
$ tmp/main test/examples/returns/undone_too_late.json --on 2026-06-30
Settlement to the end of 2026-06-30, in rupees

No transfers are needed.

Accounts (a minus means that the collector owes)
Collector  Prepaid  Same month  Arrears  Compensation  Past transfers  Balance
Asha          0.00        0.00     0.00             0               0        0
Bina          0.00        0.00     0.00             0               0        0
Chand         0.00        0.00     0.00             0               0        0

Compensation
Month    Status  Redraw  Collector  Old route  Income  From collectors  From the fund
2026-04  due     First   Asha             600       0              540              0
2026-04  due     First   Bina               0     580             -540              0
2026-05  due     Fourth  Asha               0     600             -540              0
2026-05  due     Fourth  Bina             600       0              540              0

Arrears that aren't collected yet
Earned by   Rupees
Asha       1200.00
Bina        580.00
Chand        20.00
