# Redraws that are linked through another count as one, and the rest stay apart.
$ tmp/main test/examples/joint_redraws/linked_through_another.json --on 2026-04-30
Settlement to the end of 2026-04-30, in rupees

Transfers
From   To    Rupees
Bina   Asha     420
Chand  Asha     280
Chand  Devi     140
Farid  Esha      70

Accounts (a minus means that the collector owes)
Collector  Prepaid  Same month  Arrears  Compensation  Past transfers  Balance
Asha          0.00        0.00     0.00           700               0      700
Bina          0.00        0.00     0.00          -420               0     -420
Chand         0.00        0.00     0.00          -420               0     -420
Devi          0.00        0.00     0.00           140               0      140
Esha          0.00        0.00     0.00            70               0       70
Farid         0.00        0.00     0.00           -70               0      -70

Compensation
Month    Status  Redraw               Collector  Old route  Income  From collectors  From the fund
2026-04  due     East + North + West  Asha            1000       0              700              0
2026-04  due     East + North + West  Bina               0     600             -420              0
2026-04  due     East + North + West  Chand              0     600             -420              0
2026-04  due     East + North + West  Devi             200       0              140              0
2026-04  due     South                Esha             100       0               70              0
2026-04  due     South                Farid              0     100              -70              0

Arrears that aren't collected yet
Earned by   Rupees
Asha       3000.00
Bina        600.00
Chand       600.00
Devi        600.00
Esha        300.00
Farid       100.00
