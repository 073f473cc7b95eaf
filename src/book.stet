// The cooperative's records, which are all that a settlement is worked out from. Every list may be
// in any order.
part rules/book, proofs/book

import json { Json }
import time { Date, YearMonth }
import ./money { Rupees, SignedRupees }

// Names are compared exactly as they're written.
pub type Name = Text where not it.is_blank(), "can't be blank"
pub type Percent = Int where 0 <= it <= 100

pub data Book is Json {
  rules: Rules = Rules {},
  collectors: List<Name>,  // This includes substitutes, and people who have left.
  buildings: List<Building>,
  redraws: List<Redraw> = [],
  covers: List<Cover> = [],
  payments: List<Payment> = [],
  past_transfers: List<PastTransfer> = [],
  past_payouts: List<PastPayout> = [],
}

pub data Rules {
  // The substitute's part of a covered day's fee. The route's own collector keeps the rest.
  substitute_percent: Percent = 100,

  // How much of their old route's income a collector is guaranteed after losing a building, for
  // each full month in turn. [90, 80] is two months of compensation, and [] is none.
  floor_percents: List<Percent> = [],

  // The least that they're guaranteed in each of those months, whatever its percentage. If their
  // old route would have brought in less than this, they're guaranteed all of that instead.
  floor_rupees: Rupees = 0,
  compensation_from: Payer = :gainers,
}

// The collectors who gained from the redraw, or the cooperative's own fund.
pub type Payer = gainers | fund

// `first_collector` had the building until its first handover.
pub data Building { name: Name, first_collector: Name, households: List<Household> }

// The earliest fee should be for the oldest month that the household owed when the book began.
pub data Household { name: Name, fees: List<Fee> }

// A household's monthly fee, from this month until its next fee begins. A fee of 0 stops the
// charges, as when the household moves out.
pub data Fee { from: YearMonth, rupees: Rupees }

// Handovers that were decided together, even if they happen on different days.
pub data Redraw { name: Name, handovers: List<Handover> }

// `on` is the first day that the building is on the route of `to`.
pub data Handover { building: Name, to: Name, on: Date }

// A substitute worked these buildings on each day of a period, including its first and last.
pub data Cover { substitute: Name, buildings: List<Name>, from: Date, through: Date }
  where from <= through, "ends before it begins"

pub data Payment {
  receipt: Name,
  household: Name,
  on: Date,
  rupees: Rupees,
  collected_by: Name,
  for_month: YearMonth? = none,  // The first month that it's for, if the household said.
}

// Money that one collector has already handed to another, usually after an earlier settlement.
pub data PastTransfer { from: Name, to: Name, on: Date, rupees: Rupees }
  where from != to, "is from a collector to themselves"

// Compensation that the fund has already paid. It's negative if the collector paid some back.
pub data PastPayout { collector: Name, on: Date, rupees: SignedRupees }

pub fn Book.handovers(self) -> List<Handover> { @redraws.flat_map(redraw => redraw.handovers) }

// Returns the book as it stood at the close of `day`. Fees are kept, since a payment may be for
// later months.
pub fn Book.as_of(self, day: Date) -> Book {
  claim result.payments == @payments.filter(payment => payment.on <= day)
  claim result.rules == @rules and result.buildings == @buildings
  claim every kept in result.redraws {
    any redraw in @redraws {
      kept.name == redraw.name and kept.handovers == redraw.handovers.filter(each => each.on <= day)
    }
  }

  claim every handover: Handover {
    handovers_in(result.redraws).has(handover)
      == (handovers_in(@redraws).has(handover) and handover.on <= day)
  }

  claim every name: Text {
    every building: Text {
      every each: Date {
        is_covering(result.covers, name, building, each)
          == (is_covering(@covers, name, building, each) and each <= day)
      }
    }
  }

  claim if @is_unambiguous() { result.is_unambiguous() }

  Book {
    rules: @rules,
    collectors: @collectors,
    buildings: @buildings,
    redraws: redraws_as_of(@redraws, day),
    covers: @covers.filter_map(cover => cover.as_of(day)),
    payments: @payments.filter(payment => payment.on <= day),
    past_transfers: @past_transfers.filter(transfer => transfer.on <= day),
    past_payouts: @past_payouts.filter(payout => payout.on <= day),
  }
}

// A redraw that has no handovers yet is left out.
fn redraws_as_of(redraws: [Redraw], day: Date) -> List<Redraw> {
  claim handovers_in(result) == handovers_in(redraws).filter(each => each.on <= day)
  claim every kept in result {
    any redraw in redraws {
      kept.name == redraw.name and kept.handovers == redraw.handovers.filter(each => each.on <= day)
    }
  }

  var so_far = List<Redraw>()
  for at, redraw in redraws {
    invariant handovers_in(so_far) == handovers_in(redraws[..at]).filter(each => each.on <= day)

    handovers = redraw.handovers.filter(handover => handover.on <= day)
    if not handovers.is_empty() { so_far.push(Redraw { name: redraw.name, handovers }) }
  }

  so_far
}

fn Cover.as_of(self, day: Date) -> Cover? {
  if @from <= day { Cover { ..self, through: min(@through, day) } } else { none }
}
