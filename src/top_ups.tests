fn loser(old_route: Size, income: Size, floor_percent: Percent) -> Standing {
  Standing { collector: "loser", old_route, income, floor_percent }
}

fn gainer(old_route: Size, income: Size) -> Standing {
  Standing { collector: "gainer", old_route, income, contributes: true }
}

// What each gets from the other collectors, and from the fund.
fn amounts(standings: [Standing]) -> List<(Int, Int)> {
  top_up(standings).map(line => (line.from_collectors, line.from_fund))
}

test "a fall as far as the floor isn't compensated, and a rupee more is" {
  expect amounts([loser(1000, 800, 80), gainer(0, 200)]) == [(0, 0), (0, 0)]
  expect amounts([loser(1000, 799, 80), gainer(0, 201)]) == [(1, 0), (-1, 0)]
}

test "a floor is rounded down to a whole rupee" {
  expect amounts([loser(999, 0, 80), gainer(0, 999)]) == [(799, 0), (-799, 0)]
}

test "a floor is the larger of the rupees and the percentage, and stops at the old route" {
  (floor_rupees, owed) =
    each((0, 200), (599, 200), (600, 200), (601, 201), (999, 599), (1000, 600), (1001, 600))
  expect amounts([Standing { ..loser(1000, 400, 60), floor_rupees }]) == [(0, owed)]
}

test "someone whose income hasn't fallen gets nothing, and still pays from a gain" {
  unchanged = Standing { ..loser(1000, 1000, 60), floor_rupees: 3500 }
  swapped = Standing { ..gainer(1000, 1300), floor_percent: 60, floor_rupees: 3500 }
  expect amounts([unchanged, swapped, loser(1000, 400, 80)]) == [(0, 0), (-300, 0), (300, 100)]
}

test "gainers pay in proportion to their gains" {
  expect amounts([loser(1000, 400, 80), gainer(500, 950), gainer(700, 850), gainer(300, 290)])
    == [(400, 0), (-300, 0), (-100, 0), (0, 0)]
}

test "the fund pays what the gains can't cover" {
  expect amounts([loser(1000, 400, 100), loser(500, 200, 100), gainer(0, 300)])
    == [(200, 400), (100, 200), (-300, 0)]
  expect amounts([loser(1000, 400, 80), Standing { ..gainer(0, 600), contributes: false }])
    == [(0, 400), (0, 0)]
}

expect amounts([]).is_empty()
