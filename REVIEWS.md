# Reviews

## 2027-01-09, of d955c12
**No bug found.** But the written rules give some answers that could hurt someone, listed below for the owner. The first three aren't among README.md's "two limits".

### What was tried
- 10,000 random books against a new model of compensation, with returns, joint and overlapping redraws, and `floor_rupees`. All agreed. On the same books, ended months stayed final, the order of lists didn't matter, slips added up, and a settlement that was carried out left nothing to settle.
- Odd values of `floor_rupees`, repeated and null fields, bad dates, the years 0000 and 9999, and names with Indian scripts, joiners or control codes. A book that's cut short, given twice, linked or piped, the program's own output as a book, and a full disk.
- 100,000 households with fees of ten crore, with three years of handovers or weekly covers, and with one contractor handing out every building. Nothing overflowed. The slowest took 9 s to settle and 19 s for slips.

### For the owner to decide
Each case was run. Dates are in 2026, a building is named by its monthly fees, and floors are 90, 80 and 70 unless given.

1. **Should a building that was given back stay protected in another redraw?** Asha has a 990 and a 10. "Loan" gives her Bina's 3,000 on 1 April, and returns it on 3 April. "Small" gives her 10 to Chand on 2 April. Her old route counts as 4,000, so by 31 July **the fund owes her 9,000** and Chand 40. Without "Loan", nobody pays anything. Rule 9 leaves this out, since something else changed hands.
2. **Should undoing two handovers in turn cost the first collector?** Asha's only building, a 600, goes to Bina on 1 April, Chand on the 2nd, Bina on the 3rd and Asha on the 4th, in four redraws. The last step isn't a return, since Bina last got it from Chand. By 31 July **Asha pays Bina 720,** and Chand pays 18. Listed as one redraw, it costs nothing.
3. **Should one redraw renew the protection for another's loss?** There's one floor, of 90, and Asha has a 600, a 390 and a 10. "Ward" begins on 20 January, when a 10 of Devi's goes to Esha. "Feb" gives Asha's 600 to Bina on 1 February, and she gets 500 for its one month. "Ward" gives her 10 to Chand on 1 March, and **she gets another 510,** 490 of it from the fund. README.md warns of this only when both losses are in one redraw, where she also gets 510.
4. **Should a small takeover hide a large loss?** There's one floor, of 90, and Bina has a 500. "Ward" gives her a 10 on 1 January, "Other" gives her a 600 on 15 January, and "Ward" gives her 500 to Chand on 1 February. She falls from 1,110 to 610 and gets nothing, since her old route isn't measured again.
5. **Should someone pay toward an older redraw while they're protected?** Floors are 80 and 60, and `floor_rupees` is 3,500. Asha has a 3,000 and a 1,000, and Bina a 1,000. "April" gives Bina the 3,000 on 1 April, and "May" gives Bina's 1,000 to Chand on 1 May. For May she's topped up to 3,500 and then pays Asha 2,500, so **she's left with 1,000.** Without `floor_rupees` she'd have 1,800.
6. **Should `floor_rupees` stop at the old route?** This is NOTES.md's open question. With 3,500 set, an old route of 3,000 is topped up to 3,000, where the ticket's words give 3,500.
7. **Are these known limits still wanted?** If Asha's only building, a 600, goes to Bina on 1 April and to Chand in another redraw on 2 April, Chand pays 1,960 by 31 July, of which Bina keeps 520 for her one day. If it stays with Bina and its household pays nothing, she still owes Asha 1,440 in cash by 30 June.

### A line of NOTES.md that says too little
It measures the old route before the redraw and before the collector's own losses. The program also measures it before their first takeover, if a loss follows, and a test expects that. With one floor of 90, "Ward" begins among others on 1 January. Bina has a 500, gets a 600 from "Other" on 15 January and a 10 from "Ward" on 1 February, and loses the 500 in "Ward" on 1 March. The program protects 1,100 and pays her 380, which seems the fair answer. By NOTES.md it would protect 500 and pay nothing.
