# The last of a repeated option counts.
$ tmp/main test/examples/slips/repeated_option.json --on 2026-05-31 --slips --collector Asha --collector Bina
Slip for Bina, to the end of 2026-05-31, in rupees

Transfers
From  To    Rupees
Bina  Asha     540

Account (a minus means that the collector owes)
Entry             With collectors  With the fund
Brought forward              0.00              0
New payments                 0.00              0
Earlier payments             0.00              0
Compensation              -540.00              0
Handed over                  0.00              0
Rounding                     0.00              0
Balance                   -540.00              0

Compensation
Month    Status  Redraw  Old route  Income  From collectors  From the fund
2026-02  due     Swap          500    1100             -540              0

Arrears that aren't collected yet
Building     Now with  Own share
Lotus Court  Bina        2400.00
Rose Villa   Asha        2000.00
