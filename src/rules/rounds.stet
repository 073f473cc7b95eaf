// What makes a round right, in terms of the book and its statements. These are only for claims, and
// mustn't use the rosters, which are what they judge.
part of rounds

pub spec fn has_next_routes(collectors: NowWith, book: Book, day: Date) -> Bool {
  every building in book.buildings {
    collectors.get(building.name) is some(name)
      and is_only_holder(name, building, day.plus_days(1) else day, book)
  }
}

spec fn is_only_holder(name: Str, building: Building, day: Date, book: Book) -> Bool {
  every other: Text { book.has_route(other, building, day) == (other == name) }
}

// Each stop is a household in one of the collector's buildings, and none is left out if it will
// ever owe.
pub spec fn is_round_of(
  stops: [Stop],
  name: Str,
  homes: [Home],
  households: [Statement],
  collectors: NowWith,
  month: YearMonth?,
) -> Bool {
  stops.size == households.count(
    each => collectors.get(each.building) == name and each.next_due is not none
  )
    and every stop in stops {
      any at, statement in households {
        at < homes.size
          and collectors.get(statement.building) == name
          and stop.asks_of(statement, name, homes[at].household.fees, month)
      }
    }
}

pub spec fn share_a_household(one: [Stop], another: [Stop]) -> Bool {
  any stop in one {
    any other in another { stop.household == other.household }
  }
}

// It asks for the statement's arrears, and for the open month's fee less what its receipts paid.
spec fn Stop.asks_of(
  self,
  statement: Statement,
  name: Str,
  fees: [Fee],
  month: YearMonth?,
) -> Bool {
  @building == statement.building
    and @household == statement.household
    and @next_due == statement.next_due
    and @arrears == statement.arrears.sum(earning => earning.rupees)
    and @own_share.units == statement.arrears.sum(earning => paise_for(earning.shares, name))
    and if month is some(open) {
      @unpaid is some(rupees) and rupees == fee_for(fees, open) - paid_for(statement.receipts, open)
    } else {
      @unpaid is none
    }
}
