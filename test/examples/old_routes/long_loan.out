# A borrowed building counts in an old route only until it's returned.
$ tmp/main test/examples/old_routes/long_loan.json --on 2026-07-31
Settlement to the end of 2026-07-31, in rupees

Transfers
From   To    Rupees
Chand  Bina    1367
Asha   Bina     133

Owed by the cooperative's fund
To    Rupees
Bina     200

Accounts (a minus means that the collector owes)
Collector  Prepaid  Same month  Arrears  Compensation  Past transfers  Balance
Asha          0.00        0.00     0.00          -133               0     -133
Bina          0.00        0.00     0.00          1500               0     1500
Chand         0.00        0.00     0.00         -1367               0    -1367

Compensation
Month    Status  Redraw  Collector  Old route  Income  From collectors  From the fund
2026-04  due     Ward    Asha            5000    4333              167              0
2026-04  due     Ward    Chand              0     667             -167              0
2026-04  due     Loan    Asha            3000    4500            -1500              0
2026-04  due     Loan    Bina            3000    1000             1500            200
2026-05  due     Ward    Asha            3000    2000              700              0
2026-05  due     Ward    Chand              0    1000             -700              0
2026-06  due     Ward    Asha            3000    2000              400              0
2026-06  due     Ward    Chand              0    1000             -400              0
2026-07  due     Ward    Asha            3000    2000              100              0
2026-07  due     Ward    Chand              0    1000             -100              0

Arrears that aren't collected yet
Earned by    Rupees
Asha       10333.33
Bina       10000.00
Chand       3666.67
