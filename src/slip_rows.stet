// Hands each row of a settlement to the collectors whose slips it's on. Each table is read just
// once, however many collectors there are.
import time { YearMonth }
import ./book { PastPayout, PastTransfer }
import ./compensation { Award }
import ./fee_lines { FeeLine }
import ./money { Money, Rupees }
import ./periods { Period }
import ./statements { Statement, uncollected }
import ./top_ups { Line }
import ./transfers { Transfer }

// One table, with each collector's rows under their name.
pub type Rows<Row> = Map<Text, List<Row>>

pub fn rows_for<Row: Copy>(name: Str, rows: Rows<Row>) -> List<Row> { rows.get(name) else [] }

pub fn transfer_rows(transfers: [Transfer]) -> Rows<Transfer> {
  var rows: Rows<Transfer> = Map()
  for transfer in transfers {
    rows.get_or_insert(transfer.from, []).push(transfer)
    rows.get_or_insert(transfer.to, []).push(transfer)
  }

  rows
}

pub fn fee_rows(lines: [FeeLine]) -> Rows<FeeLine> {
  var rows: Rows<FeeLine> = Map()
  for line in lines {
    rows.get_or_insert(line.earned_by, []).push(line)
    rows.get_or_insert(line.collected_by, []).push(FeeLine { ..line, rupees: -line.rupees })
  }

  rows
}

// One collector's line in an award. A joint redraw's name can be long, so the rows share it.
pub data AwardRow { month: YearMonth, redraw: Frozen<Text>, is_due: Bool, line: Line }

// These are for the months that ended in the period, and the forecasts.
pub fn award_rows(awards: [Award], period: Period) -> Rows<AwardRow> {
  var rows: Rows<AwardRow> = Map()
  for award in awards {
    if award.is_due and not period.has(award.month.last_day()) { continue }
    redraw = Frozen.of(award.redraw)
    for line in award.lines {
      row = AwardRow { month: award.month, redraw, is_due: award.is_due, line }
      rows.get_or_insert(line.standing.collector, []).push(row)
    }
  }

  rows
}

pub fn past_transfer_rows(transfers: [PastTransfer], period: Period) -> Rows<PastTransfer> {
  var dated = transfers.filter(past => period.has(past.on))
  dated.sort_by(past => (past.on, past.from[..], past.to[..], past.rupees))

  var rows: Rows<PastTransfer> = Map()
  for past in dated {
    rows.get_or_insert(past.from, []).push(past)
    rows.get_or_insert(past.to, []).push(past)
  }

  rows
}

pub fn past_payout_rows(payouts: [PastPayout], period: Period) -> Rows<PastPayout> {
  var dated = payouts.filter(past => period.has(past.on))
  dated.sort_by(past => (past.on, past.rupees))
  dated.group_by(past => Text(past.collector))
}

// A collector's share of one building's arrears.
pub data ArrearsRow { building: Text, now_with: Text, own_share: Money }

pub fn arrears_rows(households: [Statement]) -> Rows<ArrearsRow> {
  var buildings = households.chunks_by(statement => statement.building[..])
  buildings.sort_by(statements => statements[0].building[..])

  var rows: Rows<ArrearsRow> = Map()
  for statements in buildings {
    Statement { building, collector: now_with, .. } = statements[0]
    for name, own_share in uncollected(statements) {
      if own_share == 0 { continue }
      rows.get_or_insert(name, []).push(ArrearsRow { building, now_with, own_share })
    }
  }

  rows
}

// What a collector holds of a payment, and has to give back.
pub data OverpaidRow { household: Text, receipt: Text, rupees: Rupees }

pub fn overpaid_rows(households: [Statement]) -> Rows<OverpaidRow> {
  var rows: Rows<OverpaidRow> = Map()
  for statement in households {
    for each in statement.receipts {
      if each.overpaid == 0 { continue }
      row = OverpaidRow {
        household: statement.household,
        receipt: each.receipt,
        rupees: each.overpaid,
      }

      rows.get_or_insert(each.collected_by, []).push(row)
    }
  }

  rows
}
