# A small takeover in an early stage doesn't hide a loss in a late one.
$ tmp/main test/examples/stages/small_early_takeover.json --on 2026-12-31
Settlement to the end of 2026-12-31, in rupees

Transfers
From   To    Rupees
Chand  Asha     389
Bina   Asha     151

Accounts (a minus means that the collector owes)
Collector  Prepaid  Same month  Arrears  Compensation  Past transfers  Balance
Asha          0.00        0.00     0.00           540               0      540
Bina          0.00        0.00     0.00          -151               0     -151
Chand         0.00        0.00     0.00          -389               0     -389

Compensation
Month    Status  Redraw  Collector  Old route  Income  From collectors  From the fund
2026-03  due     March   Asha             600       0              540              0
2026-03  due     March   Bina             510    1110             -540              0
2026-12  due     Ward    Bina            1110     610              389              0
2026-12  due     Ward    Chand              0     500             -389              0

Arrears that aren't collected yet
Earned by    Rupees
Asha        1210.00
Bina       11610.00
Chand        500.00
