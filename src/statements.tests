import ./helpers { cover, date, handed_over, month, payment }

fn described(earnings: [Earning]) -> Text {
  lines = earnings.flat_map(earning => {
    earning.shares.map(share => "{earning.month} {share.collector} {share.rupees}")
  })

  lines.join(", ")
}

test "a payment made ahead is earned by whoever works those months" {
  var book = handed_over("2026-03-11", monthly_fee: 62)
  book.payments.push(payment("lotus", 248, "asha", "2026-01-03"))
  [statement] = statements_of(book, date("2026-03-31")) else panic("there's one household")
  expect described(statement.receipts[0].months)
    == "2026-01 asha 62.00, 2026-02 asha 62.00, 2026-03 asha 20.00, 2026-03 bina 42.00, "
      + "2026-04 bina 62.00"
  expect statement.collector == "bina" and statement.next_due == month("2026-05")
  expect statement.arrears.is_empty()
}

test "arrears are earned by those who did the work, before and after they're collected" {
  var book = handed_over("2026-03-11", monthly_fee: 62)
  book.covers.push(cover("lotus", "devi", "2026-02-01", "2026-02-14"))
  book.payments.push(payment("lotus", 93, "bina", "2026-03-20"))
  [statement] = statements_of(book, date("2026-04-15")) else panic("there's one household")
  expect described(statement.receipts[0].months)
    == "2026-01 asha 62.00, 2026-02 devi 15.50, 2026-02 asha 15.50"
  expect described(statement.arrears)
    == "2026-02 devi 15.50, 2026-02 asha 15.50, 2026-03 asha 20.00, 2026-03 bina 42.00"
}

test "payments are applied by date, and then by receipt" {
  var book = handed_over("2026-03-11", monthly_fee: 62)
  first = payment("lotus", 62, "asha", "2026-01-03")
  book.payments = [
    payment("lotus", 62, "asha", "2026-02-03"),
    Payment { ..first, receipt: "z" },
    Payment { ..first, receipt: "y" },
  ]

  receipts = statements_of(book, date("2026-03-31"))[0].receipts
  expect receipts.map(receipt => "{receipt.receipt}: {receipt.months[0].month}").join(", ")
    == "y: 2026-01, z: 2026-02, lotus 2026-02-03: 2026-03"
}
