// How the claims on the totals read what one line has so far.
part of fee_lines

spec fn LineTotals.paise(self, parties: Parties) -> Int {
  if @amounts.get(parties) is some(amounts) { amounts.values().sum(each => each.units) } else { 0 }
}
