# An old route follows the returns of returns.
$ tmp/main test/examples/old_routes/second_loan.json --on 2026-05-31
Settlement to the end of 2026-05-31, in rupees

Transfers
From   To    Rupees
Asha   Bina    1350
Chand  Bina    1250

Accounts (a minus means that the collector owes)
Collector  Prepaid  Same month  Arrears  Compensation  Past transfers  Balance
Asha          0.00        0.00     0.00         -1350               0    -1350
Bina          0.00        0.00     0.00          2600               0     2600
Chand         0.00        0.00     0.00         -1250               0    -1250

Compensation
Month    Status  Redraw  Collector  Old route  Income  From collectors  From the fund
2026-04  due     Ward    Bina            2500    1600              650              0
2026-04  due     Ward    Chand              0     900             -650              0
2026-04  due     Loan    Asha            2000    3500            -1350              0
2026-04  due     Loan    Bina            4000    2250             1350              0
2026-05  due     Ward    Bina            4000    3000              600              0
2026-05  due     Ward    Chand              0    1000             -600              0

Arrears that aren't collected yet
Earned by   Rupees
Asha       5500.00
Bina       4600.00
Chand      1900.00
