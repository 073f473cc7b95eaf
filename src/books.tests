// Makes up sound books for tests. The choices are few, so that ties and overlaps are common.
import random
import time { Date, YearMonth }
import ./book { Book, Building, Cover, Fee, Handover, Household, PastPayout, PastTransfer }
import ./book { Payment, Redraw, Rules }
import ./helpers { month }
import ./money { max_rupees }

// In these lists, the order by name isn't the order by length, or the order that they're in.
pub const people: List<Text> = ["bina", "asha", "devi", "chand"]
const redraw_names: List<Text> = ["r9", "r10", "s"]
const building_names: List<Text> = ["neem", "lotus", "rose", "palm"]

// Everything happens in these months, and every household has moved out by the last of them.
pub fn all_months() -> List<YearMonth> { month("2027-12").through(month("2029-12")) }

pub fn days_in(month: YearMonth) -> List<Date> { month.first_day().through(month.last_day()) }

pub type Dice { rng: random.Rng, days_used: List<Date> = [] }

pub fn Dice.new(seed: u64) -> Dice { Dice { rng: random.new(seed) } }

pub fn Dice.below(edit self, limit: Int) -> Int { @rng.below(limit) }

pub fn Dice.person(edit self) -> Text { people[@below(people.size)] }

// Most things happen in the first few months, and the rest over a year and a half.
pub fn Dice.month(edit self) -> YearMonth { all_months()[@below([4, 6, 18][@below(3)])] }

// The ends of a month are as likely as its middle, and a day often comes up again.
pub fn Dice.day(edit self) -> Date {
  if @below(3) == 0 and not @days_used.is_empty() { return @days_used[@below(@days_used.size)] }
  days = days_in(@month())
  day = days[[0, 1, days.size - 1, @below(days.size)][@below(4)]]
  @days_used.push(day)
  day
}

pub fn Dice.book(edit self) -> Book {
  var book = Book { rules: @rules(), collectors: people.map(name => name), buildings: [] }
  for name in building_names {
    households = List.filled_by(@below(4), at => @household("{name} {at}"))
    book.buildings.push(Building { name, first_collector: @person(), households })
    for household in households {
      for _ in 0..@below(5) {
        book.payments.push(@payment(household, "p{book.payments.size}"))
      }
    }
  }

  book.redraws = @redraws(most_per_building: 3)
  book.covers = @covers()
  book.past_transfers = List.filled_by(@below(5), _ => @past_transfer())
  book.past_payouts = List.filled_by(@below(4), _ => {
    PastPayout { collector: @person(), on: @day(), rupees: @below(150) - 50 }
  })

  @rng.shuffle(edit book.payments)
  book
}

// Its buildings change hands often, either on days of their own or in waves.
pub fn Dice.busy_book(edit self) -> Book {
  var book = @book()
  book.redraws = if @below(2) == 0 { @redraws(most_per_building: 8) } else { @redraws_in_waves() }
  book
}

fn Dice.rules(edit self) -> Rules {
  Rules {
    substitute_percent: [100, 70, 0][@below(3)],
    floor_percents: List.filled_by(@below(7), _ => [100, 85, 50, 0][@below(4)]),
    floor_rupees: [0, 0, 60, @below(500), max_rupees][@below(5)],
    compensation_from: if @below(3) == 0 { :fund } else { :gainers },
  }
}

fn Dice.household(edit self, name: Str) -> Household {
  var fees: List<Fee> = [Fee { from: month("2029-12"), rupees: 0 }]
  for from in Set.of(List.filled_by(@below(5), _ => @month())) {
    fees.push(Fee { from, rupees: [0, 1, 50, 75, 99, 120][@below(6)] })
  }

  @rng.shuffle(edit fees)
  Household { name, fees }
}

fn Dice.payment(edit self, household: Household, receipt: Str) -> Payment {
  named = @month()
  may_name = household.fees.any(fee => fee.from <= named)
  Payment {
    receipt,
    household: household.name,
    on: @day(),
    rupees: [75, @below(200), @below(3000)][@below(3)],
    collected_by: @person(),
    for_month: if may_name and @below(2) == 0 { named } else { none },
  }
}

fn Dice.redraws(edit self, most_per_building: Size) -> List<Redraw> {
  var redraws = redraw_names.map(name => Redraw { name, handovers: [] })
  usual_days = List.filled_by(2, _ => @day())
  for building in building_names {
    days =
      List.filled_by(@below(most_per_building + 1), _ => [usual_days[@below(2)], @day()][@below(2)])
    for on in Set.of(days) {
      redraws[@below(redraws.size)].handovers.push(Handover { building, to: @person(), on })
    }
  }

  redraws
}

// The handovers are on just a few days, so redraws often begin together.
fn Dice.redraws_in_waves(edit self) -> List<Redraw> {
  var redraws = (redraw_names + ["r10 b", "a"]).map(name => Redraw { name, handovers: [] })
  for on in Set.of(List.filled_by(2 + @below(6), _ => @day())) {
    for building in building_names {
      if @below(4) == 0 { continue }
      redraws[@below(redraws.size)].handovers.push(Handover { building, to: @person(), on })
    }
  }

  redraws
}

// Each building is lent, lent on and given back, some several times, within the shortest term that
// begins in one month. The book must have a floor.
pub fn Dice.redraws_all_undone(edit self, book: Book) -> List<Redraw> {
  var redraws = (redraw_names + ["r10 b", "a"]).map(name => Redraw { name, handovers: [] })
  first = @month()
  term = all_months().filter(each => first <= each)[..book.rules.floor_percents.size]
  for building in book.buildings {
    var days = term.flat_map(days_in)
    @rng.shuffle(edit days)
    holders = @round_trip(building.first_collector, depth: 3)
    for at, on in days[..holders.size].sorted() {
      handover = Handover { building: building.name, to: holders[at], on }
      redraws[@below(redraws.size)].handovers.push(handover)
    }
  }

  redraws
}

// Lists who has a building in turn, from when `lender` first gives it up until they have it for
// good.
fn Dice.round_trip(edit self, lender: Str, depth: Size) -> List<Text> {
  var holders = List<Text>()
  for _ in 0..@below(min(depth + 1, 3)) {
    borrower = @person()
    holders.append([borrower] + @round_trip(borrower, depth - 1) + [Text(lender)])
  }

  holders
}

// A cover has any number of buildings, and may repeat one or overlap its substitute's other covers.
fn Dice.covers(edit self) -> List<Cover> {
  var covers = List<Cover>()
  for _ in 0..@below(10) {
    (one, another) = (@day(), @day())
    cover = Cover {
      substitute: @person(),
      buildings: List.filled_by(@below(5), _ => building_names[@below(building_names.size)]),
      from: min(one, another),
      through: max(one, another),
    }

    if not covers.any(other => clash(cover, other)) { covers.push(cover) }
  }

  covers
}

// Whether two covers give some building two substitutes on one day.
pub fn clash(one: Cover, another: Cover) -> Bool {
  one.substitute != another.substitute
    and max(one.from, another.from) <= min(one.through, another.through)
    and one.buildings.any(building => another.buildings.has(building))
}

fn Dice.past_transfer(edit self) -> PastTransfer {
  from = @person()
  to = people.filter(person => person != from)[@below(people.size - 1)]
  PastTransfer { from, to, on: @day(), rupees: @below(99) }
}
