// How the claims on a ledger read one of its amounts.
part of ledger

pub spec fn Ledger.paise_in(self, cell: Cell) -> Int {
  if @entries.get(cell.collector) is some(entries) { entries.paise_in(cell.column) } else { 0 }
}
