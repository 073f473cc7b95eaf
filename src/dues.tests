import ./helpers { date, fee, month }

fn described(portions: [Portion]) -> Text {
  portions.map(portion => "{portion.month} {portion.rupees}").join(", ")
}

test "a payment goes to the oldest months first, and may end partway through one" {
  var dues = Dues([fee("2026-11", 100)])
  expect described(dues.pay(250).portions) == "2026-11 100, 2026-12 100, 2027-01 50"
  expect described(dues.pay(100).portions) == "2027-01 50, 2027-02 50"
  expect dues.next_due == month("2027-02")
}

test "a payment that names a month leaves older arrears alone" {
  var dues = Dues([fee("2026-01", 100)])
  expect described(dues.pay(200, month("2026-03")).portions) == "2026-03 100, 2026-04 100"
  expect described(dues.pay(300).portions) == "2026-01 100, 2026-02 100, 2026-05 100"
}

test "a second payment for a month goes to the next one that's unpaid" {
  var dues = Dues([fee("2026-01", 100)])
  _ = dues.pay(1200)
  expect described(dues.pay(100, month("2026-04")).portions) == "2027-01 100"
}

test "fees may be in any order, and months with no fee are skipped" {
  var dues = Dues([fee("2026-06", 120), fee("2026-01", 100), fee("2026-02", 0)])
  expect described(dues.pay(300).portions) == "2026-01 100, 2026-06 120, 2026-07 80"
}

test "after a household moves out, money goes back to its arrears and then is overpaid" {
  var dues = Dues([fee("2026-01", 100), fee("2026-03", 0)])
  applied = dues.pay(250, month("2026-02"))
  expect described(applied.portions) == "2026-02 100, 2026-01 100"
  expect applied.overpaid == 50 and dues.next_due is none
}

test "money is overpaid if there are no fees, or the calendar ends" {
  var never_charged = Dues([]), last = Dues([fee("9999-12", 100)])
  expect never_charged.pay(70) == Applied { portions: [], overpaid: 70 }
  expect last.pay(250).overpaid == 150
}

test "a month is in arrears once it has ended" {
  var dues = Dues([fee("2026-01", 100)])
  _ = dues.pay(30)
  _ = dues.pay(100, month("2026-02"))
  expect described(dues.arrears(date("2026-03-30"))) == "2026-01 70"
  expect described(dues.arrears(date("2026-03-31"))) == "2026-01 70, 2026-03 100"
}
