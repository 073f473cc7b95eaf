// Writes a settlement for people to read. Names only ever go in tables, which make them safe to
// print.
import time { YearMonth }
import unicode
import ./compensation { Award }
import ./ledger { Account }
import ./settlement { Settlement }
import ./statements { Earning, Statement, uncollected }
import ./top_ups { Line }
import ./transfers { Balance, Transfer }

pub type Row = List<Text>

// What has to be handed over, and why.
pub fn summary(settlement: Settlement) -> Text {
  Settlement { transfers, payouts, accounts, compensation, households, .. } = settlement

  "Settlement to the end of {settlement.on}, in rupees\n"
    + transfers_section(transfers)
    + section("Owed by the cooperative's fund", "To|>Rupees", payouts.map(payout_row))
    + section(
      "Accounts (a minus means that the collector owes)",
      "Collector|>Prepaid|>Same month|>Arrears|>Compensation|>Past transfers|>Balance",
      accounts.map(account_row),
    )
    + compensation_section("Redraw|Collector", compensation.flat_map(award_rows))
    + section(
      "Arrears that aren't collected yet",
      "Earned by|>Rupees",
      uncollected_rows(households),
    )
    + section(
      "Overpaid, to be given back",
      "Household|Receipt|Held by|>Rupees",
      households.flat_map(overpaid_rows),
    )
}

// Who earned each payment, and where each household stands.
pub fn details(settlement: Settlement) -> Text {
  households = settlement.households
  section(
    "Payments",
    "Household|Receipt|Collected by|Month|>Rupees|Earned by",
    households.flat_map(payment_rows),
  )
    + section(
      "Households",
      "Household|Building|Collector|Next due|>Arrears",
      households.map(household_row),
    )
}

// Returns nothing if there are no rows. A heading that begins with > is aligned right.
pub fn section(title: Str, headings: Str, take rows: List<Row>) -> Text {
  if rows.is_empty() { return "" }
  columns = headings.split('|').list()
  rows.insert(0, columns.map(heading => Text(heading.trim_prefix(">"))))
  alignments =
    columns.map(heading => if heading.starts_with(">") { unicode.Align.right } else { :left })
  "\n{title}\n{unicode.format_table(rows, alignments)}"
}

pub fn transfers_section(transfers: [Transfer]) -> Text {
  if transfers.is_empty() { return "\nNo transfers are needed.\n" }
  section("Transfers", "From|To|>Rupees", transfers.map(transfer_row))
}

// The rows are made by `compensation_row`, and `name_headings` are for their names.
pub fn compensation_section(name_headings: Str, take rows: List<Row>) -> Text {
  section(
    "Compensation",
    "Month|Status|{name_headings}|>Old route|>Income|>From collectors|>From the fund",
    rows,
  )
}

// A settlement names the redraw and the collector, and a slip names only the redraw.
pub fn compensation_row(month: YearMonth, is_due: Bool, names: [Str], line: Line) -> Row {
  var row = List<Text>()
  row.reserve(names.size + 6)
  row.push("{month}")
  row.push(if is_due { "due" } else { "forecast" })
  for name in names { row.push(name) }
  amounts = [line.standing.old_route, line.standing.income, line.from_collectors, line.from_fund]
  for rupees in amounts { row.push("{rupees}") }

  row
}

fn transfer_row(transfer: Transfer) -> Row { [transfer.from, transfer.to, "{transfer.rupees}"] }

fn payout_row(payout: Balance) -> Row { [payout.collector, "{payout.rupees}"] }

fn account_row(account: Account) -> Row {
  entries = account.entries
  [
    account.collector,
    "{entries.prepaid}",
    "{entries.same_month}",
    "{entries.arrears}",
    "{entries.compensation}",
    "{entries.past_transfers}",
    "{account.balance}",
  ]
}

fn award_rows(award: Award) -> List<Row> {
  award.lines.map(line => {
    compensation_row(award.month, award.is_due, [award.redraw, line.standing.collector], line)
  })
}

fn uncollected_rows(households: [Statement]) -> List<Row> {
  totals = uncollected(households)
  totals.keys().sorted().map(collector => [collector, "{totals[collector]}"])
}

fn overpaid_rows(statement: Statement) -> List<Row> {
  overpaid = statement.receipts.filter(receipt => receipt.overpaid > 0)
  overpaid.map(each => [statement.household, each.receipt, each.collected_by, "{each.overpaid}"])
}

fn payment_rows(statement: Statement) -> List<Row> {
  var rows = List<Row>()
  for receipt in statement.receipts {
    start: Row = [statement.household, receipt.receipt, receipt.collected_by]
    for earning in receipt.months {
      rows.push(start + ["{earning.month}", "{earning.rupees}", earners(earning)])
    }

    if receipt.overpaid > 0 {
      rows.push(start + ["overpaid", "{receipt.overpaid}", "nobody"])
    }
  }

  rows
}

fn earners(earning: Earning) -> Text {
  if earning.shares is [only] { return only.collector }
  earning.shares.map(share => "{share.collector} {share.rupees}").join(", ")
}

fn household_row(statement: Statement) -> Row {
  [
    statement.household,
    statement.building,
    statement.collector,
    if statement.next_due is some(month) { "{month}" } else { "nothing" },
    "{statement.arrears.sum(earning => earning.rupees)}",
  ]
}
