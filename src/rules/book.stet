// What the book says of routes and work, and when it's unambiguous. These are only for claims, and
// the other rules are built on them.
part of book

pub spec fn handovers_in(redraws: [Redraw]) -> [Handover] {
  redraws.flat_map(redraw => redraw.handovers)
}

// Whether the building is on this collector's route on this day.
pub spec fn Book.has_route(self, name: Str, building: Building, day: Date) -> Bool {
  so_far = handovers_in(@redraws).filter(each => each.building == building.name and each.on <= day)
  is_left_with(name, building, so_far)
}

// The same, just before any handover of that day.
pub spec fn Book.had_route_before(self, name: Str, building: Building, day: Date) -> Bool {
  earlier = handovers_in(@redraws).filter(each => each.building == building.name and each.on < day)
  is_left_with(name, building, earlier)
}

// After these handovers of it, a building is with whoever the latest gave it to, or else with its
// first collector.
pub spec fn is_left_with(name: Str, building: Building, handovers: [Handover]) -> Bool {
  if handovers.size == 0 { return name == building.first_collector }
  any latest in handovers {
    latest.to == name and every other in handovers { other.on <= latest.on }
  }
}

pub spec fn gains_by(handover: Handover, name: Str, book: Book) -> Bool {
  handover.to == name and every building in book.buildings {
    building.name != handover.building or not book.had_route_before(name, building, handover.on)
  }
}

pub spec fn loses_by(handover: Handover, name: Str, book: Book) -> Bool {
  handover.to != name and every building in book.buildings {
    building.name != handover.building or book.had_route_before(name, building, handover.on)
  }
}

pub spec fn is_covering(covers: [Cover], name: Str, building: Str, day: Date) -> Bool {
  any cover in covers { cover.substitute == name and cover.includes(building, day) }
}

pub spec fn Cover.includes(self, building: Str, day: Date) -> Bool {
  @from <= day <= @through and any each in @buildings { each == building }
}

// The percentage of a building's work on one day that a collector is paid for.
pub spec fn Book.percent_earned(self, name: Str, building: Building, day: Date) -> Int {
  is_covered = any cover in @covers { cover.includes(building.name, day) }
  for_cover = if is_covered { @rules.substitute_percent } else { 0 }
  (if is_covering(@covers, name, building.name, day) { for_cover } else { 0 })
    + (if @has_route(name, building, day) { 100 - for_cover } else { 0 })
}

// No building is listed twice, or has two new collectors or two substitutes on one day.
pub spec fn Book.is_unambiguous(self) -> Bool {
  @buildings.all_distinct(building => building.name)
    and have_one_collector(handovers_in(@redraws))
    and handovers_in(@redraws).all_distinct(handover => handover)
    and have_one_substitute(@covers)
}

pub spec fn have_one_collector(handovers: [Handover]) -> Bool {
  every one in handovers {
    every another in handovers {
      one.building != another.building or one.on != another.on or one == another
    }
  }
}

pub spec fn have_one_substitute(covers: [Cover]) -> Bool {
  every one in covers {
    every another in covers { not one.clashes_with(another) }
  }
}

spec fn Cover.clashes_with(self, other: Cover) -> Bool {
  @substitute != other.substitute
    and @from <= other.through
    and other.from <= @through
    and any building in @buildings { other.buildings.has(building) }
}

pub spec data Home { building: Building, household: Household }

// Every household with its building, in the book's order.
pub spec fn homes_in(buildings: [Building]) -> [Home] {
  buildings.flat_map(building => building.households.map(household => Home { building, household }))
}
