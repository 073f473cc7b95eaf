# A redraw lasts until a whole month is in none of its terms.
$ tmp/main test/examples/stages/quiet_month.json --on 2026-09-30
Settlement to the end of 2026-09-30, in rupees

Transfers
From   To    Rupees
Bina   Asha    2958
Chand  Asha     410
Devi   Asha     338
Esha   Asha      90

Accounts (a minus means that the collector owes)
Collector  Prepaid  Same month  Arrears  Compensation  Past transfers  Balance
Asha          0.00        0.00     0.00          3796               0     3796
Bina          0.00        0.00     0.00         -2958               0    -2958
Chand         0.00        0.00     0.00          -410               0     -410
Devi          0.00        0.00     0.00          -338               0     -338
Esha          0.00        0.00     0.00           -90               0      -90

Compensation
Month    Status    Redraw  Collector  Old route  Income  From collectors  From the fund
2026-02  due       Ward    Asha            1000     400              500              0
2026-02  due       Ward    Bina               0     600             -500              0
2026-03  due       Ward    Asha            1000     300              600              0
2026-03  due       Ward    Bina               0     600             -514              0
2026-03  due       Ward    Chand              0     100              -86              0
2026-04  due       Ward    Asha            1000     300              500              0
2026-04  due       Ward    Bina               0     600             -429              0
2026-04  due       Ward    Chand              0     100              -71              0
2026-05  due       Ward    Asha            1000     294              606              0
2026-05  due       Ward    Bina               0     600             -515              0
2026-05  due       Ward    Chand              0     100              -86              0
2026-05  due       Ward    Devi               0       6               -5              0
2026-06  due       Ward    Asha            1000     100              800              0
2026-06  due       Ward    Bina               0     600             -533              0
2026-06  due       Ward    Chand              0     100              -89              0
2026-06  due       Ward    Devi               0     200             -178              0
2026-07  due       Ward    Asha            1000     100              700              0
2026-07  due       Ward    Bina               0     600             -467              0
2026-07  due       Ward    Chand              0     100              -78              0
2026-07  due       Ward    Devi               0     200             -155              0
2026-09  due       Ward    Asha             100       0               90              0
2026-09  due       Ward    Esha               0     100              -90              0
2026-10  forecast  Ward    Asha             100       0               80              0
2026-10  forecast  Ward    Esha               0     100              -80              0

Arrears that aren't collected yet
Earned by   Rupees
Asha       2593.55
Bina       4800.00
Chand       700.00
Devi        806.45
Esha        100.00
