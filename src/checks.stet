// Finds the mistakes in a book that would send money to the wrong person.
part proofs/checks

import time { Date, YearMonth }
import ./book {
  Book, Cover, Handover, Household, Name, Payment, handovers_in, have_one_collector,
  have_one_substitute,
}

pub type Kind = collector | building | household | receipt | redraw

pub type Mistake =
  | repeated(kind: Kind, name: Text)
  | unknown(kind: Kind, name: Text, place: Text)
  | two_fees(household: Text, month: YearMonth)
  | two_handovers(building: Text, day: Date)
  | two_substitutes(building: Text, day: Date)
  | before_first_fee(receipt: Text, month: YearMonth)

pub Mistake is Shown {
  fn text(self) -> Text {
    match self {
      :repeated(kind, name) => "{kind.name} '{name}' is listed twice"
      :unknown(kind, name, place) => "{place} names {kind.name} '{name}', which isn't listed"
      :two_fees(household, month) => "household '{household}' has two fees from {month}"
      :two_handovers(building, day) => "building '{building}' is handed over twice on {day}"
      :two_substitutes(building, day) => "building '{building}' has two substitutes on {day}"
      :before_first_fee(receipt, month) =>
        "receipt '{receipt}' is for {month}, before the household's first fee"
    }
  }
}

// The names of one kind of thing, each of which was listed once.
type Names { kind: Kind, listed: Set<Text> }

fn Names.new(kind: Kind, names: [Text]) -> Names {
  claim if succeeds { names.all_distinct(name => name) }

  var listed = Set<Text>()
  for name in names {
    if listed.has(name) { fail Mistake.repeated(kind, name) }
    listed.add(name)
  }

  Names { kind, listed }
}

fn Names.check(self, name: Str, place: Str) {
  if not @listed.has(name) { fail Mistake.unknown(@kind, name, place) }
}

// Fails with the first mistake that it finds.
pub fn check_book(book: Book) {
  claim if succeeds { book.is_unambiguous() }
  claim if succeeds {
    book.buildings
      .flat_map(building => building.households)
      .all_distinct(household => household.name)
  }

  claim if succeeds { book.payments.all_distinct(payment => payment.receipt) }

  collectors = Names(:collector, book.collectors.map(name => Text(name)))
  buildings = Names(:building, book.buildings.map(building => Text(building.name)))
  for building in book.buildings {
    collectors.check(building.first_collector, "building '{building.name}'")
  }

  check_redraws(book, collectors, buildings)
  check_covers(book.covers, collectors, buildings)
  households = book.buildings.flat_map(building => building.households)
  check_fees(households)
  check_payments(book.payments, collectors, households)
  for transfer in book.past_transfers {
    collectors.check(transfer.from, "the transfer on {transfer.on}")
    collectors.check(transfer.to, "the transfer on {transfer.on}")
  }

  for payout in book.past_payouts {
    collectors.check(payout.collector, "the payout on {payout.on}")
  }
}

fn check_redraws(book: Book, collectors: Names, buildings: Names) {
  claim if succeeds { have_one_collector(handovers_in(book.redraws)) }
  claim if succeeds {
    handovers_in(book.redraws).all_distinct(handover => handover)
  }

  _ = Names(:redraw, book.redraws.map(redraw => Text(redraw.name)))
  var seen = Set<(Text, Date)>()
  for at, redraw in book.redraws {
    spec earlier = handovers_in(book.redraws[..at])

    invariant are_seen_once(earlier, seen)

    for done, handover in redraw.handovers {
      invariant are_seen_once(earlier + redraw.handovers[..done], seen)

      buildings.check(handover.building, "redraw '{redraw.name}'")
      collectors.check(handover.to, "redraw '{redraw.name}'")
      key = (Text(handover.building), handover.on)
      if seen.has(key) { fail Mistake.two_handovers(handover.building, handover.on) }
      seen.add(key)
    }
  }
}

// Who works a cover, and until when. It's kept for each building, so it leaves out their list.
data Stint { substitute: Text, through: Date }

fn check_covers(covers: [Cover], collectors: Names, buildings: Names) {
  claim if succeeds { have_one_substitute(covers) }

  // Of each building's covers so far, this is the one that ends last.
  var longest = Map<Text, Stint>()
  by_first_day = covers.sorted_by(each => each.from)
  for at, cover in by_first_day {
    invariant have_one_substitute(by_first_day[..at])

    // An earlier cover with another substitute than the longest one's is already over.
    invariant every earlier in by_first_day[..at] {
      every building in earlier.buildings {
        longest.get(building) is some(last)
          and earlier.through <= last.through
          and (earlier.substitute == last.substitute or earlier.through < by_first_day[at - 1].from)
      }
    }

    check_cover(cover, edit longest, collectors, buildings)
  }
}

fn check_cover(cover: Cover, edit longest: Map<Text, Stint>, collectors: Names, buildings: Names) {
  claim if succeeds { is_added(cover, cover.buildings, old longest, longest) }

  place = "the cover from {cover.from}"
  collectors.check(cover.substitute, place)
  stint = Stint { substitute: cover.substitute, through: cover.through }
  for at, building in cover.buildings {
    invariant is_added(cover, cover.buildings[..at], old longest, longest)

    buildings.check(building, place)
    edit other = longest.get_or_insert(building, stint)
    if cover.from <= other.through and cover.substitute != other.substitute {
      fail Mistake.two_substitutes(building, cover.from)
    }

    if other.through < cover.through { other = stint }
  }
}

fn check_fees(households: [Household]) {
  for household in households {
    months = household.fees.map(fee => fee.from).sorted()
    for at in 1..months.size {
      if months[at - 1] == months[at] { fail Mistake.two_fees(household.name, months[at]) }
    }
  }
}

fn check_payments(payments: [Payment], collectors: Names, households: [Household]) {
  _ = Names(:receipt, payments.map(payment => Text(payment.receipt)))
  payers = Names(:household, households.map(household => Text(household.name)))
  fees = Map.of(households, household => (Text(household.name), household.fees))
  for payment in payments {
    place = "receipt '{payment.receipt}'"
    collectors.check(payment.collected_by, place)
    payers.check(payment.household, place)

    // These are arrears that the book doesn't have. Put toward a later month, they could go to
    // somebody who didn't do the work.
    if payment.for_month is some(month) and fees[payment.household].all(fee => month < fee.from) {
      fail Mistake.before_first_fee(payment.receipt, month)
    }
  }
}
