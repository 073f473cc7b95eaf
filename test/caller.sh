#!/bin/sh
# Adds the library to a new project, as its users would, and calls it from there.
set -e
project=$(cd "$(dirname "$0")/.." && pwd)

stet new caller tool empty
cd caller
stet add "$project" coop/redrawn
cp "$project/examples/ward.json" src/

cat > src/main.stet <<'END'
import json
import time
import coop/redrawn { Book, settle }

const ward: Str = embed "ward.json"

fn main() {
  day = time.Date.parse("2026-04-30") else panic("that isn't a date")
  for transfer in settle(json.decode_strict<Book>(ward), day).transfers {
    Console.print("{transfer.from} pays {transfer.to} {transfer.rupees}")
  }
}
END

stet run > out
printf 'Asha pays Bina 58\nAsha pays Devi 36\n' | diff - out

# A caller can also build each part of a book, name each part of the answer, and catch a mistake.
cat > src/main.tests <<'END'
import coop/redrawn { Account, Award, Balance, Building, Cover, Earning, Entries, Fee, Handover }
import coop/redrawn { Household, Line, Mistake, PastPayout, PastTransfer, Payer, Payment, Receipt }
import coop/redrawn { Redraw, Rules, Settlement, Share, Standing, Statement, Transfer }
import coop/redrawn { Activity, ArrearsRow, AwardRow, CollectorsColumn, FeeLine, FundColumn }
import coop/redrawn { LateSince, OverpaidRow, Period, Slip, Stop, slips_for }

test "a book that's built in code is settled, or refused" {
  on = time.Date.parse("2026-04-01") else panic("that isn't a date")
  month = on.year_month()
  households = [Household { name: "flat", fees: [Fee { from: month, rupees: 300 }] }]
  book = Book {
    rules: Rules { floor_percents: [50], compensation_from: Payer.fund },
    collectors: ["asha", "bina"],
    buildings: [Building { name: "lotus", first_collector: "asha", households }],
    redraws: [Redraw { name: "april", handovers: [Handover { building: "lotus", to: "bina", on }] }],
    covers: [Cover { substitute: "asha", buildings: ["lotus"], from: on, through: on }],
    payments: [Payment { receipt: "1", household: "flat", on, rupees: 300, collected_by: "asha" }],
    past_transfers: [PastTransfer { from: "asha", to: "bina", on, rupees: 90 }],
    past_payouts: [PastPayout { collector: "asha", on, rupees: 50 }],
  }

  settlement: Settlement = settle(book, month.last_day())
  expect settlement.transfers == [Transfer { from: "asha", to: "bina", rupees: 200 }]
  expect settlement.payouts == [Balance { collector: "asha", rupees: 100 }]

  entries = Entries { same_month: 290, past_transfers: -90 }
  expect settlement.accounts[1] == Account { collector: "bina", entries, balance: 200 }

  award: Award = settlement.compensation[0]
  standing = Standing { collector: "asha", old_route: 300, income: 0, floor_percent: 50 }
  expect award.lines == [Line { standing, from_collectors: 0, from_fund: 150 }]

  statement: Statement = settlement.households[0]
  receipt: Receipt = statement.receipts[0]
  earning: Earning = receipt.months[0]
  expect earning.shares[0] == Share { collector: "asha", rupees: 10 }
  expect settle(Book { ..book, collectors: ["asha"] }, on) fails Mistake.unknown(:collector, "bina", _)
}

test "it can ask for slips, and name each part of one" {
  since = time.Date.parse("2026-03-31") else panic("that isn't a date")
  on = time.Date.parse("2026-04-30") else panic("that isn't a date")
  book = json.decode_strict<Book>(ward)
  slip: Slip = slips_for(book, Period(on, since))[0]
  column: CollectorsColumn = slip.with_collectors
  activity: Activity = slip.activity
  line: FeeLine = activity.earlier_payments[0]
  award: AwardRow = activity.compensation[0]
  stop: Stop = slip.round[0]
  expect column.balance == -94 and line.rupees == -900 and stop.household == "Palm 1"
  expect award.redraw.value == "April redraw"
  expect slip.with_fund == FundColumn { brought_forward: 0, compensation: 0, handed_over: 0, balance: 0 }
  expect slip.arrears[1] == ArrearsRow { building: "Palm Row", now_with: "Asha", own_share: 90 }
  expect slip.overpaid == [OverpaidRow { household: "Neem 1", receipt: "A-2", rupees: 80 }]

  expect Period(since, since: on) fails LateSince { .. }
  expect slips_for(Book { ..book, collectors: [] }, Period(on)) fails Mistake.unknown(:collector, _, _)
}
END

stet test
