// The cooperative's records, which are all that a settlement is worked out from.
import time { YearMonth }
import ./money { Rupees }

// A household's monthly fee, from this month until its next fee begins. A fee of 0 stops the
// charges, as when the household moves out.
pub data Fee { from: YearMonth, rupees: Rupees }
