// Who works a building on each day, and so who earns its fees.
part rules/roster, proofs/roster

import decimal
import time { Date, YearMonth }
import ./book { Book, Building, Cover, Handover, Name, Percent, handovers_in, is_covering }
import ./calendar { days_of }
import ./money { Money, Rupees }

// One building's first collector, with its own handovers and covers in any order.
pub data Roster { first_collector: Text, handovers: List<Handover> = [], covers: List<Cover> = [] }

pub data Share { collector: Text, rupees: Money }

// Returns each building's roster, by the building's name. The book must have passed its checks.
pub fn rosters_of(book: Book) -> Map<Text, Roster> {
  proved require book.buildings.all_distinct(building => building.name)
  claim are_made_of(result, book.buildings, handovers_in(book.redraws), book.covers)
  claim every name, _ in result {
    any building in book.buildings { building.name == name }
  }

  var rosters = Map<Text, Roster>()
  for at, building in book.buildings {
    invariant are_made_of(rosters, book.buildings[..at], [], [])

    rosters[building.name] = Roster { first_collector: building.first_collector }
  }

  handovers = book.handovers()
  for at, handover in handovers {
    invariant are_made_of(rosters, book.buildings, handovers[..at], [])

    rosters[handover.building].handovers.push(handover)
  }

  for at, cover in book.covers {
    invariant are_made_of(rosters, book.buildings, handovers, book.covers[..at])

    add_cover(edit rosters, cover)
  }

  rosters
}

fn add_cover(edit rosters: Map<Text, Roster>, cover: Cover) {
  claim is_added(cover, cover.buildings, old rosters, rosters)

  for at, building in cover.buildings {
    invariant is_added(cover, cover.buildings[..at], old rosters, rosters)

    rosters[building].covers.push(Cover {
      substitute: cover.substitute,
      buildings: [building],
      from: cover.from,
      through: cover.through,
    })
  }
}

// Returns the collector whose route the building is on.
pub fn Roster.collector_on(self, day: Date) -> Str {
  claim if @handovers.all(handover => day < handover.on) { result == @first_collector }
  claim if @handovers.any(handover => handover.on <= day) {
    any latest in @handovers {
      latest.to == result
        and latest.on <= day
        and every other in @handovers { other.on <= latest.on or day < other.on }
    }
  }

  var latest: Size? = none
  for at, handover in @handovers {
    invariant if latest is some(found) { found < at and @handovers[found].on <= day }
    invariant every i in 0..at {
      day < @handovers[i].on or (latest is some(found) and @handovers[i].on <= @handovers[found].on)
    }

    if handover.on <= day and (latest is not some(other) or @handovers[other].on < handover.on) {
      latest = at
    }
  }

  if latest is some(at) { @handovers[at].to } else { @first_collector }
}

// Returns whoever did the day's round, which is the route's own collector unless it was covered.
pub fn Roster.worker_on(self, day: Date) -> Str {
  claim if @covers.any(cover => cover.from <= day <= cover.through) {
    any cover in @covers {
      cover.substitute == result and cover.from <= day <= cover.through
    }
  } else {
    result == @collector_on(day)
  }

  if @covers.first_where(cover => cover.from <= day <= cover.through) is some(cover) {
    return cover.substitute
  }

  @collector_on(day)
}

// Returns just the part of the roster that bears on one month, so that work on each of its days
// doesn't go through the building's whole past.
pub fn Roster.during(self, month: YearMonth) -> Roster {
  claim if @is_unambiguous() {
    every day in days_of(month) {
      result.collector_on(day) == @collector_on(day) and result.worker_on(day) == @worker_on(day)
    }
  }

  (first, last) = (month.first_day(), month.last_day())
  Roster {
    first_collector: @collector_on(first),
    handovers: @handovers.filter(handover => first < handover.on <= last),
    covers: @covers.filter(cover => cover.from <= last and first <= cover.through),
  }
}

// How a building's fees for one month are divided. Each day counts for 100.
pub type Split { weights: Map<Text, Int> }
  claim every _, weight in @weights { weight > 0 }

// A covered day is shared between the substitute, who gets `substitute_percent` of it, and the
// route's own collector.
pub fn Roster.split(self, month: YearMonth, substitute_percent: Percent) -> Split {
  // Each collector's weight is their own days' work.
  claim every name: Text {
    result.weight_of(name) == days_of(month).sum(day => @weight_on(day, name, substitute_percent))
  }

  claim result.whole() == days_of(month).size * 100

  var weights = Map<Text, Int>()
  days = days_of(month)
  for at, day in days {
    invariant weights.values().sum() == at * 100
    invariant every _, weight in weights { weight > 0 }
    invariant every name: Text {
      (weights.get(name) else 0)
        == days[..at].sum(each => @weight_on(each, name, substitute_percent))
    }

    add_weight(edit weights, @worker_on(day), substitute_percent)
    add_weight(edit weights, @collector_on(day), 100 - substitute_percent)
  }

  Split { weights }
}

fn add_weight(edit weights: Map<Text, Int>, collector: Str, weight: Percent) {
  if weight > 0 { weights.get_or_insert(collector, 0) += weight }
}

// Divides some or all of the month's fee. A spare paisa goes to whoever lost most by rounding.
pub fn Split.shares(self, rupees: Rupees) -> List<Share> {
  claim result.sum(share => share.rupees.units) == rupees * 100

  // Only those who have a weight get a share, which is within a paisa of their exact part.
  spec whole = @weights.values().sum()
  claim every share in result { @weight_of(share.collector) > 0 }
  claim every share in result {
    -whole < share.rupees.units * whole - rupees * 100 * @weight_of(share.collector) < whole
  }

  // Nobody who has a weight is left out.
  claim every name: Text {
    -whole < paise_for(result, name) * whole - rupees * 100 * @weight_of(name) < whole
  }

  paise =
    decimal.split_by_weights(rupees * 100, @weights.values()) else panic("somebody works every day")
  var shares = List<Share>()
  for at, collector in @weights.keys() {
    shares.push(Share { collector, rupees: Money.units(paise[at]) })
  }

  shares
}
