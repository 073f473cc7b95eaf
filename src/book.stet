// The cooperative's records, which are all that a settlement is worked out from.
import time { Date, YearMonth }
import ./money { Rupees }

// Names are compared exactly as they're written.
pub type Name = Text where not it.is_blank(), "can't be blank"
pub type Percent = Int where 0 <= it <= 100

// A household's monthly fee, from this month until its next fee begins. A fee of 0 stops the
// charges, as when the household moves out.
pub data Fee { from: YearMonth, rupees: Rupees }

// `on` is the first day that the building is on the route of `to`.
pub data Handover { building: Name, to: Name, on: Date }

// A substitute worked these buildings on each day of a period, including its first and last.
pub data Cover { substitute: Name, buildings: List<Name>, from: Date, through: Date }
  where from <= through, "ends before it begins"
