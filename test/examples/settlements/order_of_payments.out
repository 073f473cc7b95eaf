# Receipt "10" is applied before "9", a cover runs across a handover, and money with no later
# month to pay for goes to arrears and then is overpaid.
$ tmp/main test/examples/settlements/order_of_payments.json --on 2026-04-30 --details
Settlement to the end of 2026-04-30, in rupees

Transfers
From  To    Rupees
Bina  Asha     103
Bina  Devi       6

Accounts (a minus means that the collector owes)
Collector  Prepaid  Same month  Arrears  Compensation  Past transfers  Balance
Asha          0.00       12.60    90.00             0               0      103
Bina          0.00      -18.60   -90.00             0               0     -109
Devi          0.00        6.00     0.00             0               0        6

Arrears that aren't collected yet
Earned by  Rupees
Asha        12.60
Bina        26.40
Devi         6.00

Overpaid, to be given back
Household     Receipt  Held by  Rupees
Neem society  11       Asha         30

Payments
Household      Receipt  Collected by  Month     Rupees  Earned by
Lotus society  10       Bina          2026-03       45  Asha
Lotus society  9        Bina          2026-03       45  Asha
Lotus society  9        Bina          2026-04       45  Asha 12.60, Devi 6.00, Bina 26.40
Neem society   11       Asha          2026-04       60  Asha
Neem society   11       Asha          2026-03       60  Asha
Neem society   11       Asha          overpaid      30  nobody

Households
Household      Building     Collector  Next due  Arrears
Lotus society  Lotus Court  Bina       2026-04        45
Neem society   Neem House   Asha       nothing         0
