import ./helpers { cover, handover, month }

fn divided(roster: Roster, in_month: Str, rupees: Rupees, percent: Percent = 100) -> Text {
  shares = roster.split(month(in_month), percent).shares(rupees)
  shares.map(share => "{share.collector} {share.rupees}").join(", ")
}

test "the day of a handover is the new collector's" {
  roster = Roster { first_collector: "asha", handovers: [handover("lotus", "bina", "2026-04-11")] }
  expect divided(roster, "2026-03", 90) == "asha 90.00"
  expect divided(roster, "2026-04", 90) == "asha 30.00, bina 60.00"
  expect divided(roster, "2026-05", 90) == "bina 90.00"
}

test "handovers may be in any order, and a building may come back" {
  handovers = [handover("lotus", "asha", "2026-04-21"), handover("lotus", "bina", "2026-04-11")]
  expect divided(Roster { first_collector: "asha", handovers }, "2026-04", 100)
    == "asha 66.67, bina 33.33"
}

test "February of a leap year has 29 days" {
  roster = Roster { first_collector: "asha", handovers: [handover("lotus", "bina", "2028-02-29")] }
  expect divided(roster, "2028-02", 58) == "asha 56.00, bina 2.00"
}

test "a substitute shares each day with whoever has the route on that day" {
  roster = Roster {
    first_collector: "asha",
    handovers: [handover("lotus", "bina", "2026-04-11")],
    covers: [cover("lotus", "devi", "2026-04-09", "2026-04-13")],
  }

  expect divided(roster, "2026-04", 300) == "asha 80.00, devi 50.00, bina 170.00"
  expect divided(roster, "2026-04", 300, 80) == "asha 84.00, devi 40.00, bina 176.00"
  expect divided(roster, "2026-04", 300, 0) == "asha 100.00, bina 200.00"
}

test "a collector who was away all month has no share" {
  roster = Roster {
    first_collector: "asha",
    covers: [cover("lotus", "devi", "2026-03-20", "2026-05-02")],
  }

  expect divided(roster, "2026-04", 75) == "devi 75.00"
}
