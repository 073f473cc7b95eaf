# Reviews

## 2027-01-09, of d955c12
**No bug found.** But the written rules give some answers that could hurt someone, listed below for the owner. The first three aren't among README.md's "two limits".

### What was tried
- 10,000 random books against a new model of compensation, with returns, joint and overlapping redraws, and `floor_rupees`. All agreed. On the same books, ended months stayed final, the order of lists didn't matter, slips added up, and a settlement that was carried out left nothing to settle.
- Odd values of `floor_rupees`, repeated and null fields, bad dates, the years 0000 and 9999, and names with Indian scripts, joiners or control codes. A book that's cut short, given twice, linked or piped, the program's own output as a book, and a full disk.
- 100,000 households with fees of ten crore, with three years of handovers or weekly covers, and with one contractor handing out every building. Nothing overflowed. The slowest took 9 s to settle and 19 s for slips.

### For the owner to decide
Each case was run. Dates are in 2026, a building is named by its monthly fees, and floors are 90, 80 and 70 unless given.

1. **Should a building that was given back stay protected in another redraw?** Asha has a 990 and a 10. "Loan" gives her Bina's 3,000 on 1 April, and returns it on 3 April. "Small" gives her 10 to Chand on 2 April. Her old route counts as 4,000, so by 31 July **the fund owes her 9,000** and Chand 40. Without "Loan", nobody pays anything. Rule 9 leaves this out, since something else changed hands.
2. **Should undoing two handovers in turn cost the first collector?** Asha's only building, a 600, goes to Bina on 1 April, Chand on the 2nd, Bina on the 3rd and Asha on the 4th, in four redraws. The last step isn't a return, since Bina last got it from Chand. By 31 July **Asha pays Bina 720,** and Chand pays 18. Listed as one redraw, it costs nothing.
3. **Should one redraw renew the protection for another's loss?** There's one floor, of 90, and Asha has a 600, a 390 and a 10. "Ward" begins on 20 January, when a 10 of Devi's goes to Esha. "Feb" gives Asha's 600 to Bina on 1 February, and she gets 500 for its one month. "Ward" gives her 10 to Chand on 1 March, and **she gets another 510,** 490 of it from the fund. README.md warns of this only when both losses are in one redraw, where she also gets 510.
4. **Should a small takeover hide a large loss?** There's one floor, of 90, and Bina has a 500. "Ward" gives her a 10 on 1 January, "Other" gives her a 600 on 15 January, and "Ward" gives her 500 to Chand on 1 February. She falls from 1,110 to 610 and gets nothing, since her old route isn't measured again.
5. **Should someone pay toward an older redraw while they're protected?** Floors are 80 and 60, and `floor_rupees` is 3,500. Asha has a 3,000 and a 1,000, and Bina a 1,000. "April" gives Bina the 3,000 on 1 April, and "May" gives Bina's 1,000 to Chand on 1 May. For May she's topped up to 3,500 and then pays Asha 2,500, so **she's left with 1,000.** Without `floor_rupees` she'd have 1,800.
6. **Should `floor_rupees` stop at the old route?** This is NOTES.md's open question. With 3,500 set, an old route of 3,000 is topped up to 3,000, where the ticket's words give 3,500.
7. **Are these known limits still wanted?** If Asha's only building, a 600, goes to Bina on 1 April and to Chand in another redraw on 2 April, Chand pays 1,960 by 31 July, of which Bina keeps 520 for her one day. If it stays with Bina and its household pays nothing, she still owes Asha 1,440 in cash by 30 June.

### A line of NOTES.md that says too little
It measures the old route before the redraw and before the collector's own losses. The program also measures it before their first takeover, if a loss follows, and a test expects that. With one floor of 90, "Ward" begins among others on 1 January. Bina has a 500, gets a 600 from "Other" on 15 January and a 10 from "Ward" on 1 February, and loses the 500 in "Ward" on 1 March. The program protects 1,100 and pays her 380, which seems the fair answer. By NOTES.md it would protect 500 and pay nothing.

## 2027-01-09, second review, of 0461d21
**One bug found: some books take minutes to settle.** No wrong transfer was found. The seven questions above still stand.

### What was tried
- 3,000 random books against a new model of fees, in exact fractions: part payments, named months, gaps in fees, covers across handovers, a leap February and rounding. Slips were checked too, as JSON, and their accounts, fee lines and rounds as text. All agreed. Awards were taken as given, since the first review modeled them.
- The library from another project: README.md's example, an empty book, a repeated call, and books and answers saved as JSON and read back.
- A byte-order mark with CRLF, UTF-16, amounts with a point or in quotes, repeated options, a folder as the book, and a closed output.
- Times for routes that rotate, relief collectors, a contractor that hands out buildings daily, steady churn, and thousands of linked redraws.

### Bug: with floors, a book in which collectors have held many buildings takes minutes
**Input.** Equal routes rotate among the collectors. This prints the book, given the number of collectors, the days between turns and the number of turns. Settle it with `--on 2028-12-31`.

```python
import datetime, json, sys
n, days, turns = map(int, sys.argv[1:])
spots = [(i, f"B{i}-{j}") for i in range(n) for j in range(20)]
print(json.dumps({
  "rules": {"floor_percents": [90, 80, 70]},
  "collectors": [f"Collector {i}" for i in range(n)],
  "buildings": [{"name": b, "first_collector": f"Collector {i}", "households": [
    {"name": f"{b} flat {h}", "fees": [{"from": "2026-01", "rupees": 100}]} for h in range(10)]}
    for i, b in spots],
  "redraws": [{"name": f"Rotation {k}", "handovers": [
    {"building": b, "to": f"Collector {(i + k) % n}",
     "on": str(datetime.date(2026, 1, 1) + datetime.timedelta(k * days))} for i, b in spots]}
    for k in range(1, turns + 1)]}))
```

**The right answer** is the same output, in seconds. README.md gives about 4 seconds for 100,000 households and 1.3 million payments, and these books have no payments. In the rotations nobody is even due any compensation.

**What it did.** Times are from a four-core machine with other runs going, and varied by up to a factor of two.

| Book | Households | Time | With `"floor_percents": []` |
|-|-|-|-|
| `20 7 156`: weekly for three years | 4,000 | **121 s** | 1.0 s, same output |
| `50 30 36`: every 30 days for three years | 10,000 | 34 s | 0.5 s |
| `500 30 36` | 100,000 | **329 s** | 5.4 s, same output |
| The same 500 routes with no rotation. Each week for three years, 25 relief collectors each take a random route and return it six days later, each loan in a redraw of its own | 100,000 | **149 s** | 2.6 s |
| A contractor hands out 10,000 buildings, some each day for three years, in one redraw | 100,000 | 37 s | 1.4 s |

It gets worse as a book ages: the first took about 20 s with one year of turns, and 70 s with two. One collector's slip from it, with `--since 2028-11-30`, took 237 s. Ordinary churn is fine: moving 5 percent of 10,000 buildings every 30 days for three years took 9 s.

### For the owner to decide
Each case was run, and follows the written rules. Dates are in 2026.

8. **Should a handover that's already in the book count for the months to come?** Ten households pay Asha 1,200 each for the year from April. Bina has their building for just 30 April, and its return on 1 May is in the book. The settlement for 30 April has **Asha hand Bina 11,033,** and the one for 1 May makes it 33. Likewise, when a building goes to Bina on 1 May, the slips for 30 April put it on Asha's round, with May's fee to ask for, and Bina gets no round. README.md's routine prints slips on just that day.
9. **Should a newly built building count in the old route?** There's one floor, of 90. Asha's 1,000 goes to Bina on 1 April, and she's the first collector of a new 1,000 whose fees begin in April. Her income never falls, but her old route counts as 2,000, so **Bina pays her 800 and keeps 200.**
10. **Should a joint redraw's name be cut short in the tables?** When 500 routes are redrawn on one day, each under its own name, and buildings pass between them, nearly all the names are joined. One collector's slip then has **lines of 11,000 characters,** with the amounts at the far end. With 3,000 linked routes of one household each, a book of 0.8 MB prints 612 MB. As JSON its slips took 0.6 s against the settlement's 0.1 s, which is past NOTES.md's "about three times".
11. **Should likely typing mistakes be refused or flagged?** A past transfer of 500 that's entered twice counts twice, so Asha is told to pay Bina 500 back. A receipt for "2062-04" in place of "2026-04" is accepted, and the round asks that household for April again.

### Smaller things
- README.md says that a share of a month's fee is less than a paisa from what the days are worth. That holds for each payment, but not for a month that's paid in parts. With 10 of April's 30 days, Asha gets 33.30 of a fee of 100 that's paid in ten parts. Over 300 such households she gets 9,990 for work worth 10,000.
- A library caller who saves a settlement or slips as JSON and reads them back gets a different value if the book sets `floor_rupees`, which the JSON leaves out on purpose.
- `--collector Asha --collector Bina` prints only Bina's slip, with no warning.
