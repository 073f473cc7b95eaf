# This has what README.md's example lacks: payouts, fees for the same month, several months of
# arrears, and an overpayment that a substitute took.
$ tmp/main test/examples/settlements/every_column.json --on 2026-04-30 --details
Settlement to the end of 2026-04-30, in rupees

Transfers
From   To    Rupees
chand  asha     373
devi   asha      70

Owed by the cooperative's fund
To     Rupees
chand     270
devi        9

Accounts (a minus means that the collector owes)
Collector  Prepaid  Same month  Arrears  Compensation  Past transfers  Balance
asha        200.00      250.00     0.00             0              -7      443
bina          0.00        0.00     0.00             0               0        0
chand      -200.00     -300.00   120.00             0               7     -373
devi          0.00       50.00  -120.00             0               0      -70

Compensation
Month    Status  Redraw            Collector  Old route  Income  From collectors  From the fund
2026-02  due     palm 2026-02-01   devi              10       0                0              9
2026-04  due     lotus 2026-04-01  chand            300       0                0            270

Arrears that aren't collected yet
Earned by  Rupees
bina        30.00
devi        10.00

Overpaid, to be given back
Household  Receipt          Held by  Rupees
neem       neem 2026-04-03  devi          1

Payments
Household  Receipt           Collected by  Month     Rupees  Earned by
lotus      lotus 2026-04-02  chand         2026-01      300  chand
lotus      lotus 2026-04-02  chand         2026-02      300  chand
lotus      lotus 2026-04-02  chand         2026-03      300  chand
lotus      lotus 2026-04-02  chand         2026-04      300  devi 50.00, asha 250.00
lotus      lotus 2026-04-02  chand         2026-05      200  asha
neem       neem 2026-04-03   devi          2026-01       60  chand
neem       neem 2026-04-03   devi          2026-02       60  chand
neem       neem 2026-04-03   devi          overpaid       1  nobody

Households
Household  Building  Collector  Next due  Arrears
lotus      lotus     asha       2026-05         0
neem       neem      bina       nothing         0
palm       palm      bina       2026-01        40
