# On the calendar's last day, a round goes by that day's routes and has no open month.
$ tmp/main test/examples/slips/last_day.json --on 9999-12-31 --slips --collector Bina --details
Slip for Bina, to the end of 9999-12-31, in rupees

No transfers are needed.

Account (a minus means that the collector owes)
Entry             With collectors  With the fund
Brought forward              0.00              0
New payments                 0.00              0
Earlier payments             0.00              0
Compensation                 0.00              0
Handed over                  0.00              0
Rounding                     0.00              0
Balance                      0.00              0

Arrears that aren't collected yet
Building     Now with  Own share
Lotus Court  Bina          10.00

Round
Building     Household      Next due  Arrears  Own share
Lotus Court  Lotus society  9999-11       620      10.00
