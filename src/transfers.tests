fn netted(rupees: [Int]) -> Text {
  balances = List.filled_by(rupees.size, at => Balance { collector: "c{at}", rupees: rupees[at] })
  net(balances).map(transfer => "{transfer.from}>{transfer.to} {transfer.rupees}").join(", ")
}

test "the largest fractions are rounded up, and the total stays zero" {
  expect round_together([3333, 3333, 3334, -10_000]) == [33, 33, 34, -100]
  expect round_together([140, -140]) == [1, -1]
  expect round_together([160, -160]) == [2, -2]
  expect round_together([500, 0, -500]) == [5, 0, -5]
  expect round_together([]).is_empty()
}

test "of two equal fractions, the earlier is rounded up" {
  expect round_together([50, -50]) == [1, -1]
  expect round_together([-50, 50]) == [0, 0]
}

test "whoever owes most pays whoever is owed most" {
  expect netted([-100, 0, 100]) == "c0>c2 100"
  expect netted([-30, 60, -70, 40]) == "c2>c1 60, c0>c3 30, c2>c3 10"
  expect netted([0, 0]) == "" and netted([]) == ""
}

test "there are fewer transfers than collectors" (others: List<i16>) {
  var balances =
    List.filled_by(others.size, at => Balance { collector: "c{at}", rupees: others[at] })
  balances.push(Balance { collector: "last", rupees: -balances.sum(balance => balance.rupees) })
  expect net(balances).size < balances.size
}
