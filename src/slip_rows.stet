// Hands each row of a settlement to the collectors whose slips it's on. Each table is read just
// once, however many collectors there are.
import time { YearMonth }
import ./book { PastPayout, PastTransfer }
import ./compensation { Award }
import ./fee_lines { FeeLine, Parties, paise_on }
import ./money { Money, Rupees }
import ./periods { Period }
import ./rounds { NowWith }
import ./statements { Statement, uncollected }
import ./top_ups { Line }
import ./transfers { Transfer }

// One table, with each collector's rows under their name.
pub type Rows<Row> = Map<Text, List<Row>>

pub fn rows_for<Row: Copy>(name: Str, rows: Rows<Row>) -> List<Row> { rows.get(name) else [] }

pub fn transfers_by_collector(transfers: [Transfer]) -> Rows<Transfer> {
  var rows: Rows<Transfer> = Map()
  for transfer in transfers {
    rows.get_or_insert(transfer.from, []).push(transfer)
    rows.get_or_insert(transfer.to, []).push(transfer)
  }

  rows
}

// How a line's amount shows on a collector's slip. It's 0 for someone who has no part in it.
pub spec fn as_seen_by(name: Str, parties: Parties, paise: Int) -> Int {
  (if name == parties.earned_by { paise } else { 0 })
    - (if name == parties.collected_by { paise } else { 0 })
}

pub fn fees_by_collector(lines: [FeeLine]) -> Rows<FeeLine> {
  claim every name: Text {
    every parties: Parties {
      paise_on(result.get(name) else [], parties)
        == as_seen_by(name, parties, paise_on(lines, parties))
    }
  }

  var rows: Rows<FeeLine> = Map()
  for line in lines {
    rows.get_or_insert(line.earned_by, []).push(line)
    rows.get_or_insert(line.collected_by, []).push(FeeLine { ..line, rupees: -line.rupees })
  }

  rows
}

// One collector's line in an award. The award's rows share its redraw's name, which has to stay
// Frozen, since the library's callers read it as `redraw.value`.
pub data AwardRow { month: YearMonth, redraw: Frozen<Text>, is_due: Bool, line: Line }

// The rows that are due come to just what the collector was awarded for the period's months.
pub spec fn are_rows_of(rows: [AwardRow], name: Str, awards: [Award], period: Period) -> Bool {
  ended = awards.filter(award => award.is_due and period.has(award.month.last_day()))
  due_from_collectors(rows) == ended.sum(award => own_from_collectors(award.lines, name))
    and due_from_fund(rows) == ended.sum(award => own_from_fund(award.lines, name))
}

pub spec fn due_from_collectors(rows: [AwardRow]) -> Int {
  rows.sum(row => if row.is_due { row.line.from_collectors } else { 0 })
}

pub spec fn due_from_fund(rows: [AwardRow]) -> Int {
  rows.sum(row => if row.is_due { row.line.from_fund } else { 0 })
}

spec fn own_from_collectors(lines: [Line], name: Str) -> Int {
  lines.sum(line => if line.standing.collector == name { line.from_collectors } else { 0 })
}

spec fn own_from_fund(lines: [Line], name: Str) -> Int {
  lines.sum(line => if line.standing.collector == name { line.from_fund } else { 0 })
}

// These are for the months that ended in the period, and the forecasts.
pub fn awards_by_collector(awards: [Award], period: Period) -> Rows<AwardRow> {
  claim every name: Text { are_rows_of(result.get(name) else [], name, awards, period) }

  var rows: Rows<AwardRow> = Map()
  for at, award in awards {
    invariant every name: Text {
      are_rows_of(rows.get(name) else [], name, awards[..at], period)
    }

    if award.is_due and not period.has(award.month.last_day()) { continue }
    add_award(edit rows, award)
  }

  rows
}

fn add_award(edit rows: Rows<AwardRow>, award: Award) {
  claim every name: Text { has_added(old rows, rows, name, award.is_due, award.lines) }

  redraw = Frozen.of(award.redraw)
  for at, line in award.lines {
    invariant every name: Text {
      has_added(old rows, rows, name, award.is_due, award.lines[..at])
    }

    row = AwardRow { month: award.month, redraw, is_due: award.is_due, line }
    rows.get_or_insert(line.standing.collector, []).push(row)
  }
}

spec fn has_added(
  before: Rows<AwardRow>,
  after: Rows<AwardRow>,
  name: Str,
  is_due: Bool,
  lines: [Line],
) -> Bool {
  was: [AwardRow] = before.get(name) else []
  now: [AwardRow] = after.get(name) else []
  due_from_collectors(now)
      == due_from_collectors(was) + (if is_due { own_from_collectors(lines, name) } else { 0 })
    and due_from_fund(now)
      == due_from_fund(was) + (if is_due { own_from_fund(lines, name) } else { 0 })
}

pub fn past_transfers_by_collector(
  transfers: [PastTransfer],
  period: Period,
) -> Rows<PastTransfer> {
  claim every name: Text {
    every past: PastTransfer {
      (result.get(name) else []).count_of(past)
        == if period.has(past.on) and (past.from == name or past.to == name) {
          transfers.count_of(past)
        } else {
          0
        }
    }
  }

  var dated = transfers.filter(past => period.has(past.on))
  dated.sort_by(past => (past.on, past.from[..], past.to[..], past.rupees))

  var rows: Rows<PastTransfer> = Map()
  for at, past in dated {
    invariant every name: Text {
      (rows.get(name) else []) == dated[..at].filter(each => each.from == name or each.to == name)
    }

    rows.get_or_insert(past.from, []).push(past)
    rows.get_or_insert(past.to, []).push(past)
  }

  rows
}

pub fn past_payouts_by_collector(payouts: [PastPayout], period: Period) -> Rows<PastPayout> {
  claim every name: Text {
    every past: PastPayout {
      (result.get(name) else []).count_of(past)
        == if period.has(past.on) and past.collector == name { payouts.count_of(past) } else { 0 }
    }
  }

  var dated = payouts.filter(past => period.has(past.on))
  dated.sort_by(past => (past.on, past.rupees))
  dated.group_by(past => Text(past.collector))
}

// A collector's share of one building's arrears.
pub data ArrearsRow { building: Text, now_with: Text, own_share: Money }

pub fn arrears_by_collector(households: [Statement], collectors: NowWith) -> Rows<ArrearsRow> {
  var buildings = households.chunks_by(statement => statement.building[..])
  buildings.sort_by(statements => statements[0].building[..])

  var rows: Rows<ArrearsRow> = Map()
  for statements in buildings {
    building = statements[0].building
    now_with = collectors[building]
    for name, own_share in uncollected(statements) {
      if own_share == 0 { continue }
      rows.get_or_insert(name, []).push(ArrearsRow { building, now_with, own_share })
    }
  }

  rows
}

// What a collector holds of a payment, and has to give back.
pub data OverpaidRow { household: Text, receipt: Text, rupees: Rupees }

pub fn overpaid_by_collector(households: [Statement]) -> Rows<OverpaidRow> {
  var rows: Rows<OverpaidRow> = Map()
  for statement in households {
    for each in statement.receipts {
      if each.overpaid == 0 { continue }
      row = OverpaidRow {
        household: statement.household,
        receipt: each.receipt,
        rupees: each.overpaid,
      }

      rows.get_or_insert(each.collected_by, []).push(row)
    }
  }

  rows
}
