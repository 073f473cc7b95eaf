// Makes one change to a generated book, and compares the checks with a slow reading of NOTES.md.
import ./book { Book, Cover }
import ./books { Dice, clash }
import ./helpers { date }
import ./settlement { settle }

fn has_repeats<T: Equal>(items: [T]) -> Bool {
  items.any(item => items.count(other => other == item) > 1)
}

fn is_sound(book: Book) -> Bool {
  households = book.buildings.flat_map(building => building.households)
  handovers = book.redraws.flat_map(redraw => redraw.handovers)
  repeats_a_name = has_repeats(book.collectors)
    or has_repeats(book.buildings.map(building => building.name))
    or has_repeats(households.map(household => household.name))
    or has_repeats(book.redraws.map(redraw => redraw.name))
    or has_repeats(book.payments.map(payment => payment.receipt))

  contradicts_itself = households.any(household => has_repeats(household.fees.map(fee => fee.from)))
    or has_repeats(handovers.map(handover => (handover.building, handover.on)))
    or book.covers.any(one => book.covers.any(another => clash(one, another)))

  collectors = book.buildings.map(building => building.first_collector)
    + handovers.map(handover => handover.to)
    + book.covers.map(cover => cover.substitute)
    + book.payments.map(payment => payment.collected_by)
    + book.past_transfers.map(transfer => transfer.from)
    + book.past_transfers.map(transfer => transfer.to)
    + book.past_payouts.map(payout => payout.collector)
  buildings =
    handovers.map(handover => handover.building) + book.covers.flat_map(cover => cover.buildings)

  not repeats_a_name
    and not contradicts_itself
    and collectors.all(name => book.collectors.has(name))
    and buildings.all(name => book.buildings.any(building => building.name == name))
    and book.payments.all(payment => {
      payer = households.first_where(each => each.name == payment.household) else return false
      payment.for_month is not some(month) or payer.fees.any(fee => fee.from <= month)
    })
}

// Changes one of the items, if there are any. The change is also given one of them to copy from.
fn change_one<T: Copy>(edit items: List<T>, pick: Int, change: fn(edit T, T)) {
  if items.is_empty() { return }
  other = copy items[pick / items.size % items.size]
  change(edit items[pick % items.size], other)
}

const kinds_of_change = 21

// Not every change is a mistake: a cover may move to days on which it still clashes with no other.
fn tamper_with(edit book: Book, kind: Int, edit dice: Dice) {
  (pick, inner) = (dice.below(10_000), dice.below(10_000))
  (day, month, person) = (dice.day(), dice.month(), dice.person())
  edit building = book.buildings[pick % book.buildings.size]
  edit redraw = book.redraws[pick % book.redraws.size]
  match kind {
    0 => book.collectors.push(person)
    1 => change_one(edit book.buildings, pick, (it, other) => it.name = other.name)
    2 => building.first_collector = "x"
    3 => change_one(edit building.households, inner, (it, _) => it.name = "neem 0")
    4 => change_one(edit building.households, inner, (household, _) => {
      change_one(edit household.fees, pick, (it, other) => it.from = other.from)
    })
    5 => redraw.name = "s"
    6 => change_one(edit redraw.handovers, inner, (it, _) => it.to = "x")
    7 => change_one(edit redraw.handovers, inner, (it, _) => it.building = "x")
    8 => change_one(edit redraw.handovers, inner, (it, _) => it.building = "neem")
    9 => change_one(edit book.covers, pick, (it, _) => it.substitute = "x")
    10 => change_one(edit book.covers, pick, (it, _) => it.substitute = person)
    11 => change_one(edit book.covers, pick, (cover, _) => {
      change_one(edit cover.buildings, inner, (it, _) => it = "x")
    })
    12 => book.covers.push(Cover {
      substitute: person,
      buildings: ["rose", "neem"],
      from: day,
      through: day,
    })
    13 => change_one(edit book.payments, pick, (it, other) => it.receipt = other.receipt)
    14 => change_one(edit book.payments, pick, (it, _) => it.household = "x")
    15 => change_one(edit book.payments, pick, (it, _) => it.collected_by = "x")
    16 => change_one(edit book.payments, pick, (it, _) => it.for_month = month)
    17 => change_one(edit book.past_transfers, pick, (it, _) => it.from = "x")
    18 => change_one(edit book.past_transfers, pick, (it, _) => it.to = "x")
    19 => change_one(edit book.past_payouts, pick, (it, _) => it.collector = "x")
    else => book.buildings.push(copy book.buildings[pick % book.buildings.size])
  }
}

// The day is before anything in the book, since a later mistake has to be refused too.
fn is_accepted(book: Book) -> Bool {
  _ = settle(book, date("2020-01-01")) catch _ { return false }
  true
}

test "a book is refused just when it has a mistake" (seed: u64) {
  var dice = Dice(seed)
  sound = dice.book()
  expect is_sound(sound) and is_accepted(sound)

  for kind in 0..kinds_of_change {
    var book = copy sound
    tamper_with(edit book, kind, edit dice)
    expect is_accepted(book) == is_sound(book)
  }
}
