// One month's compensation for one redraw: who is topped up, and who pays for it.
part rules/top_ups

import decimal
import json { Json }
import ./book { Percent }
import ./money { Rupees }

// How a collector who took part in the redraw stands in this month, in rupees.
pub data Standing {
  collector: Text,
  old_route: Size,  // What they'd have had if they had kept their route from before the redraw.
  income: Size,
  floor_percent: Percent = 0,  // How much of `old_route` is protected.
  floor_rupees: Rupees = 0,    // How much of it is protected, whatever the percentage.
  contributes: Bool = false,   // Whether they pay toward the top-ups, if they gained.
}

// The JSON has the same fields whether or not a book sets a floor in rupees.
pub Standing is Json { skip floor_rupees }

// `from_collectors` is negative for someone who pays.
pub data Line { standing: Standing, from_collectors: Int, from_fund: Int }

pub fn Line.total(self) -> Int { @from_collectors + @from_fund }

// A floor stops at the old route, so that nobody is better off for losing a building.
fn Standing.floor(self) -> Int {
  max(@old_route * @floor_percent / 100, min(@floor_rupees, @old_route))
}

fn Standing.shortfall(self) -> Int { max(@floor() - @income, 0) }

fn Standing.gain(self) -> Int {
  if @contributes { max(@income - @old_route, 0) } else { 0 }
}

// Lifts everyone who is below their floor up to it. Those who contribute pay in proportion to their
// gains, and the cooperative's fund pays what those can't cover.
pub fn top_up(standings: [Standing]) -> List<Line> {
  claim result.size == standings.size
  claim every at, line in result { line.standing == standings[at] and is_fair(line) }

  // What some collectors pay is just what the others get.
  claim result.sum(line => line.from_collectors) == 0

  // The fund pays only what the gains can't cover.
  claim result.sum(line => line.from_fund)
    == max(standings.sum(each => each.shortfall()) - standings.sum(each => each.gain()), 0)

  // So if it pays anything, no contributor keeps any of their gain.
  claim if result.any(line => line.from_fund > 0) {
    every line in result {
      not line.standing.contributes
        or line.standing.income + line.from_collectors <= line.standing.old_route
    }
  }

  shortfalls = standings.map(standing => standing.shortfall())
  gains = standings.map(standing => standing.gain())
  pool = min(shortfalls.sum(), gains.sum())
  paid_in = spread(pool, gains)
  paid_out = spread(pool, shortfalls)

  var lines = List<Line>()
  for at, standing in standings {
    invariant lines.size == at
    invariant every i, line in lines { line.standing == standings[i] and is_fair(line) }
    invariant lines.sum(line => line.from_collectors) == paid_out[..at].sum() - paid_in[..at].sum()
    invariant lines.sum(line => line.from_fund) == shortfalls[..at].sum() - paid_out[..at].sum()

    from_collectors = paid_out[at] - paid_in[at]
    lines.push(Line { standing, from_collectors, from_fund: shortfalls[at] - paid_out[at] })
  }

  lines
}

// Divides `total` in proportion to the limits, so that no part is above its own.
fn spread(total: Int, limits: [Int]) -> List<Int> {
  proved require limits.all(limit => limit >= 0) and 0 <= total <= limits.sum()
  claim result.size == limits.size and result.sum() == total
  claim every i in 0..limits.size { 0 <= result[i] <= limits[i] }

  if total == 0 { return List.filled(limits.size, 0) }
  decimal.split_by_weights(total, limits) else panic("some limit is positive")
}
