// Why a roster weighs each day's work as the book does.
part of roster

spec fn is_added(
  cover: Cover,
  buildings: [Name],
  before: Map<Text, Roster>,
  after: Map<Text, Roster>,
) -> Bool {
  every building, was in before {
    after.get(building) is some(now)
      and now.first_collector == was.first_collector
      and now.handovers == was.handovers
      and every name: Text {
        every day: Date {
          now.is_covering(name, day)
            == (was.is_covering(name, day)
              or (name == cover.substitute
                and cover.from <= day <= cover.through
                and any each in buildings { each == building }))
        }
      }
  }
}

pub spec fn are_made_of(
  rosters: Map<Text, Roster>,
  buildings: [Building],
  handovers: [Handover],
  covers: [Cover],
) -> Bool {
  every building in buildings {
    rosters.get(building.name) is some(roster) and roster.is_made_of(building, handovers, covers)
  }
}

// The roster has all of this building's handovers and covers, and no other's.
pub spec fn Roster.is_made_of(
  self,
  building: Building,
  handovers: [Handover],
  covers: [Cover],
) -> Bool {
  @first_collector == building.first_collector
    and @handovers == handovers.filter(handover => handover.building == building.name)
    and every name: Text {
      every day: Date {
        @is_covering(name, day) == is_covering(covers, name, building.name, day)
      }
    }
}

spec fn Roster.is_covering(self, name: Str, day: Date) -> Bool {
  any cover in @covers {
    cover.substitute == name and cover.from <= day <= cover.through
  }
}

// The building doesn't have two new collectors or two substitutes on one day.
pub spec fn Roster.is_unambiguous(self) -> Bool {
  (every one in @handovers {
    every another in @handovers { one.on != another.on or one.to == another.to }
  })
    and every day: Date {
      every name: Text {
        every other: Text {
          name == other or not @is_covering(name, day) or not @is_covering(other, day)
        }
      }
    }
}

pub spec fn Split.weight_of(self, name: Str) -> Int { @weights.get(name) else 0 }

pub spec fn Split.whole(self) -> Int { @weights.values().sum() }

pub spec fn Roster.weight_on(self, day: Date, name: Str, substitute_percent: Int) -> Int {
  as_worker = if @worker_on(day) == name { substitute_percent } else { 0 }
  as_collector = if @collector_on(day) == name { 100 - substitute_percent } else { 0 }
  as_worker + as_collector
}

pub proof fn routes_as_the_book_does(
  roster: Roster,
  book: Book,
  building: Building,
  name: Str,
  day: Date,
) {
  require book.is_unambiguous(), roster.first_collector == building.first_collector
  require every handover: Handover {
    roster.handovers.has(handover)
      == (handovers_in(book.redraws).has(handover) and handover.building == building.name)
  }

  claim (roster.collector_on(day) == name) == book.has_route(name, building, day)
}

pub proof fn weighs_as_the_book_does(
  roster: Roster,
  book: Book,
  building: Building,
  name: Str,
  day: Date,
) {
  require book.is_unambiguous(),
    roster.is_made_of(building, handovers_in(book.redraws), book.covers)
  claim roster.weight_on(day, name, book.rules.substitute_percent)
    == book.percent_earned(name, building, day)

  routes_as_the_book_does(roster, book, building, name, day)
  prove roster.is_covering(roster.worker_on(day), day)
    == is_covering(book.covers, roster.worker_on(day), building.name, day)
  prove every cover in book.covers {
    if cover.includes(building.name, day) { roster.is_covering(cover.substitute, day) }
  }

  prove roster.is_covering(name, day) == is_covering(book.covers, name, building.name, day)
  prove if is_covering(book.covers, name, building.name, day) { roster.worker_on(day) == name }
}
