// Hands each row of a settlement to the collectors whose slips it's on. Each table is read just
// once, however many collectors there are.
part rules/slip_rows, proofs/slip_rows

import time { YearMonth }
import ./book { PastPayout, PastTransfer }
import ./compensation { Award }
import ./fee_lines { FeeLine, Parties, paise_on }
import ./money { Money, Rupees }
import ./periods { Period }
import ./rounds { NowWith }
import ./statements { Statement, uncollected }
import ./top_ups { Line }
import ./transfers { Transfer }

// One table, with each collector's rows under their name.
pub type Rows<Row> = Map<Text, List<Row>>

pub fn rows_for<Row: Copy>(name: Str, rows: Rows<Row>) -> List<Row> { rows.get(name) else [] }

pub fn transfers_by_collector(transfers: [Transfer]) -> Rows<Transfer> {
  var rows: Rows<Transfer> = Map()
  for transfer in transfers {
    rows.get_or_insert(transfer.from, []).push(transfer)
    rows.get_or_insert(transfer.to, []).push(transfer)
  }

  rows
}

pub fn fees_by_collector(lines: [FeeLine]) -> Rows<FeeLine> {
  claim every name: Text {
    every parties: Parties {
      paise_on(result.get(name) else [], parties)
        == as_seen_by(name, parties, paise_on(lines, parties))
    }
  }

  var rows: Rows<FeeLine> = Map()
  for line in lines {
    rows.get_or_insert(line.earned_by, []).push(line)
    rows.get_or_insert(line.collected_by, []).push(FeeLine { ..line, rupees: -line.rupees })
  }

  rows
}

// One collector's line in an award. The award's rows share its redraw's name, which has to stay
// Frozen, since the library's callers read it as `redraw.value`.
pub data AwardRow { month: YearMonth, redraw: Frozen<Text>, is_due: Bool, line: Line }

// These are for the months that ended in the period, and the forecasts.
pub fn awards_by_collector(awards: [Award], period: Period) -> Rows<AwardRow> {
  claim every name: Text { are_rows_of(result.get(name) else [], name, awards, period) }

  var rows: Rows<AwardRow> = Map()
  for at, award in awards {
    invariant every name: Text {
      are_rows_of(rows.get(name) else [], name, awards[..at], period)
    }

    if award.is_due and not period.has(award.month.last_day()) { continue }
    add_award(edit rows, award)
  }

  rows
}

fn add_award(edit rows: Rows<AwardRow>, award: Award) {
  claim every name: Text { has_added(old rows, rows, name, award.is_due, award.lines) }

  redraw = Frozen.of(award.redraw)
  for at, line in award.lines {
    invariant every name: Text {
      has_added(old rows, rows, name, award.is_due, award.lines[..at])
    }

    row = AwardRow { month: award.month, redraw, is_due: award.is_due, line }
    rows.get_or_insert(line.standing.collector, []).push(row)
  }
}

pub fn past_transfers_by_collector(
  transfers: [PastTransfer],
  period: Period,
) -> Rows<PastTransfer> {
  claim every name: Text {
    every past: PastTransfer {
      (result.get(name) else []).count_of(past)
        == if period.has(past.on) and (past.from == name or past.to == name) {
          transfers.count_of(past)
        } else {
          0
        }
    }
  }

  var dated = transfers.filter(past => period.has(past.on))
  dated.sort_by(past => (past.on, past.from[..], past.to[..], past.rupees))

  var rows: Rows<PastTransfer> = Map()
  for at, past in dated {
    invariant every name: Text {
      (rows.get(name) else []) == dated[..at].filter(each => each.from == name or each.to == name)
    }

    rows.get_or_insert(past.from, []).push(past)
    rows.get_or_insert(past.to, []).push(past)
  }

  rows
}

pub fn past_payouts_by_collector(payouts: [PastPayout], period: Period) -> Rows<PastPayout> {
  claim every name: Text {
    every past: PastPayout {
      (result.get(name) else []).count_of(past)
        == if period.has(past.on) and past.collector == name { payouts.count_of(past) } else { 0 }
    }
  }

  var dated = payouts.filter(past => period.has(past.on))
  dated.sort_by(past => (past.on, past.rupees))
  dated.group_by(past => Text(past.collector))
}

// A collector's share of one building's arrears.
pub data ArrearsRow { building: Text, now_with: Text, own_share: Money }

pub fn arrears_by_collector(households: [Statement], collectors: NowWith) -> Rows<ArrearsRow> {
  var buildings = households.chunks_by(statement => statement.building[..])
  buildings.sort_by(statements => statements[0].building[..])

  var rows: Rows<ArrearsRow> = Map()
  for statements in buildings {
    building = statements[0].building
    now_with = collectors[building]
    for name, own_share in uncollected(statements) {
      if own_share == 0 { continue }
      rows.get_or_insert(name, []).push(ArrearsRow { building, now_with, own_share })
    }
  }

  rows
}

// What a collector holds of a payment, and has to give back.
pub data OverpaidRow { household: Text, receipt: Text, rupees: Rupees }

pub fn overpaid_by_collector(households: [Statement]) -> Rows<OverpaidRow> {
  var rows: Rows<OverpaidRow> = Map()
  for statement in households {
    for each in statement.receipts {
      if each.overpaid == 0 { continue }
      row = OverpaidRow {
        household: statement.household,
        receipt: each.receipt,
        rupees: each.overpaid,
      }

      rows.get_or_insert(each.collected_by, []).push(row)
    }
  }

  rows
}
