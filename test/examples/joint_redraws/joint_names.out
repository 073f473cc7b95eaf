# A joint redraw of four has a short name.
$ tmp/main test/examples/joint_redraws/joint_names.json --on 2026-04-30
Settlement to the end of 2026-04-30, in rupees

Transfers
From  To     Rupees
Bina  Asha      900
Devi  Chand     540

Accounts (a minus means that the collector owes)
Collector  Prepaid  Same month  Arrears  Compensation  Past transfers  Balance
Asha          0.00        0.00     0.00           900               0      900
Bina          0.00        0.00     0.00          -900               0     -900
Chand         0.00        0.00     0.00           540               0      540
Devi          0.00        0.00     0.00          -540               0     -540

Compensation
Month    Status  Redraw                 Collector  Old route  Income  From collectors  From the fund
2026-04  due     East + 3 more          Asha            1000       0              900              0
2026-04  due     East + 3 more          Bina               0    1000             -900              0
2026-04  due     Hill + Market + River  Chand            600       0              540              0
2026-04  due     Hill + Market + River  Devi               0     600             -540              0

Arrears that aren't collected yet
Earned by   Rupees
Bina       1000.00
Devi        600.00
