# Redraws don't stay joined once their joint redraw is over.
$ tmp/main test/examples/joint_redraws/apart_again.json --on 2026-08-31
Settlement to the end of 2026-08-31, in rupees

Transfers
From   To    Rupees
Bina   Asha     750
Chand  Devi     150
Chand  Asha     100
Chand  Esha     100

Accounts (a minus means that the collector owes)
Collector  Prepaid  Same month  Arrears  Compensation  Past transfers  Balance
Asha          0.00        0.00     0.00           850               0      850
Bina          0.00        0.00     0.00          -750               0     -750
Chand         0.00        0.00     0.00          -350               0     -350
Devi          0.00        0.00     0.00           150               0      150
Esha          0.00        0.00     0.00           100               0      100

Compensation
Month    Status  Redraw       Collector  Old route  Income  From collectors  From the fund
2026-04  due     East + West  Asha             850       0              850              0
2026-04  due     East + West  Bina               0     600             -600              0
2026-04  due     East + West  Chand              0     250             -250              0
2026-08  due     East         Bina             600     750             -150              0
2026-08  due     East         Devi             150       0              150              0
2026-08  due     West         Chand            250     350             -100              0
2026-08  due     West         Esha             100       0              100              0

Arrears that aren't collected yet
Earned by   Rupees
Asha       2550.00
Bina       3150.00
Chand      1350.00
Devi       1050.00
Esha        700.00
