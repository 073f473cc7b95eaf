// Writes a slip for its collector to read. Names only ever go in tables, which make them safe to
// print.
import unicode
import ./fee_lines { FeeLine }
import ./money { exact }
import ./report { Row, compensation_row, compensation_section, section, transfers_section }
import ./rounds { Stop }
import ./slips { Slip }

const fee_headings = "Building|Collected by|Earned by|Months|>Rupees"

pub fn text_of(slip: Slip, with_round: Bool) -> Text {
  activity = slip.activity

  title(slip)
    + transfers_section(slip.transfers)
    + section(
      "Account (a minus means that the collector owes)",
      "Entry|>With collectors|>With the fund",
      account_rows(slip),
    )
    + section("New payments", fee_headings, activity.new_payments.map(fee_row))
    + section(
      "Earlier payments, divided again",
      fee_headings,
      activity.earlier_payments.map(fee_row),
    )
    + compensation_section("Redraw", activity.compensation.map(row => {
      compensation_row(row.month, row.is_due, [row.redraw.value], row.line)
    }))
    + section("Past transfers", "On|From|To|>Rupees", activity.past_transfers.map(past => [
      "{past.on}",
      past.from,
      past.to,
      "{past.rupees}",
    ]))
    + section("Past payouts", "On|>Rupees", activity.past_payouts.map(past => [
      "{past.on}",
      "{past.rupees}",
    ]))
    + section(
      "Arrears that aren't collected yet",
      "Building|Now with|>Own share",
      slip.arrears.map(row => [row.building, row.now_with, "{row.own_share}"]),
    )
    + section("Overpaid, to be given back", "Household|Receipt|>Rupees", slip.overpaid.map(row => [
      row.household,
      row.receipt,
      "{row.rupees}",
    ]))
    + if with_round { round_section(slip) } else { "" }
}

// It has a name in it, so it's a table of one cell.
fn title(slip: Slip) -> Text {
  after = if slip.since is some(day) { ", after {day}" } else { "" }
  row: Row = ["Slip for {slip.collector}{after}, to the end of {slip.on}, in rupees"]
  unicode.format_table([row], [])
}

fn account_rows(slip: Slip) -> List<Row> {
  Slip { with_collectors: column, with_fund: fund, .. } = slip
  [
    ["Brought forward", "{column.brought_forward}", "{fund.brought_forward}"],
    ["New payments", "{column.new_payments}", "0"],
    ["Earlier payments", "{column.earlier_payments}", "0"],
    ["Compensation", "{exact(column.compensation)}", "{fund.compensation}"],
    ["Handed over", "{exact(column.handed_over)}", "{fund.handed_over}"],
    ["Rounding", "{column.rounding}", "0"],
    ["Balance", "{exact(column.balance)}", "{fund.balance}"],
  ]
}

fn fee_row(line: FeeLine) -> Row {
  FeeLine { first_month: first, last_month: last, .. } = line
  months = if first == last { "{first}" } else { "{first} to {last}" }
  [line.building, line.collected_by, line.earned_by, months, "{line.rupees}"]
}

fn round_section(slip: Slip) -> Text {
  unpaid = if slip.open_month is some(month) { "|>Unpaid for {month}" } else { "" }
  section(
    "Round",
    "Building|Household|Next due|>Arrears|>Own share{unpaid}",
    slip.round.map(stop_row),
  )
}

fn stop_row(stop: Stop) -> Row {
  var row: Row = [
    stop.building,
    stop.household,
    "{stop.next_due}",
    "{stop.arrears}",
    "{stop.own_share}",
  ]
  if stop.unpaid is some(rupees) { row.push("{rupees}") }
  row
}
