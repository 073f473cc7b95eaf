// What an award may do, in terms of the book. These are only for claims, and mustn't use the
// rosters or the changes, which are what they judge.
part of compensation

pub spec fn Award.is_allowed(self, book: Book) -> Bool {
  any redraw in book.redraws {
    redraw.name == @redraw and every line in @lines {
      is_fair(line) and is_party_to(line.standing, redraw, @month, book)
    }
  }
}

// Only someone who took over a building in this redraw contributes, and only if the rules say so.
// Only someone who lost one has a floor, which is one of the rules' and is temporary.
spec fn is_party_to(standing: Standing, redraw: Redraw, month: YearMonth, book: Book) -> Bool {
  Standing { collector, floor_percent, contributes, .. } = standing
  floors = book.rules.floor_percents
  may_pay = book.rules.compensation_from == :gainers
    and any handover in redraw.handovers { gains_by(handover, collector, book) }
  is_protected = floors.has(floor_percent) and any handover in redraw.handovers {
    loses_by(handover, collector, book)
      and 0 <= handover.on.year_month().months_until(month) <= floors.size
  }

  (may_pay or not contributes) and (is_protected or floor_percent == 0)
}

spec fn gains_by(handover: Handover, name: Str, book: Book) -> Bool {
  handover.to == name and every building in book.buildings {
    building.name != handover.building
      or not book.has_route(name, building, handover.on, handover.on)
  }
}

spec fn loses_by(handover: Handover, name: Str, book: Book) -> Bool {
  handover.to != name and every building in book.buildings {
    building.name != handover.building or book.has_route(name, building, handover.on, handover.on)
  }
}
