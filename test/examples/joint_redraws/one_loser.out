# Redraws that take from one collector on their first day share the cost.
$ tmp/main test/examples/joint_redraws/one_loser.json --on 2026-04-30
Settlement to the end of 2026-04-30, in rupees

Transfers
From   To    Rupees
Bina   Asha     388
Chand  Asha     162

Accounts (a minus means that the collector owes)
Collector  Prepaid  Same month  Arrears  Compensation  Past transfers  Balance
Asha          0.00        0.00     0.00           550               0      550
Bina          0.00        0.00     0.00          -388               0     -388
Chand         0.00        0.00     0.00          -162               0     -162

Compensation
Month    Status  Redraw       Collector  Old route  Income  From collectors  From the fund
2026-04  due     East + West  Asha            1000     150              550              0
2026-04  due     East + West  Bina               0     600             -388              0
2026-04  due     East + West  Chand              0     250             -162              0

Arrears that aren't collected yet
Earned by   Rupees
Asha       3150.00
Bina        600.00
Chand       250.00
