# A building that goes back after its term is a loss in the redraw that lists it.
$ tmp/main test/examples/returns/after_its_term.json --on 2026-06-30
Settlement to the end of 2026-06-30, in rupees

Transfers
From  To    Rupees
Bina  Asha     240
Bina  Devi      15

Accounts (a minus means that the collector owes)
Collector  Prepaid  Same month  Arrears  Compensation  Past transfers  Balance
Asha          0.00        0.00     0.00           240               0      240
Bina          0.00        0.00     0.00          -255               0     -255
Chand         0.00        0.00     0.00             0               0        0
Devi          0.00        0.00     0.00            15               0       15

Compensation
Month    Status  Redraw  Collector  Old route  Income  From collectors  From the fund
2026-04  due     Spring  Asha             600     300              240              0
2026-04  due     Spring  Bina               0     300             -255              0
2026-04  due     Spring  Chand            300       0              270              0
2026-04  due     Spring  Devi               0     300             -255              0
2026-05  due     Undo    Chand              0     300             -270              0
2026-05  due     Undo    Devi             300       0              270              0

Arrears that aren't collected yet
Earned by   Rupees
Asha       3300.00
Bina        300.00
Chand      1500.00
Devi        300.00
