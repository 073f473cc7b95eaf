// Turns what collectors owe each other into a few transfers of whole rupees.
part rules/transfers

import decimal

// What a collector is owed by the others, which is negative if they owe.
pub data Balance { collector: Text, rupees: Int }

pub data Transfer { from: Text, to: Text, rupees: Int }

// Rounds balances in paise to whole rupees. The largest fractions are rounded up, and of two that
// are equal, the earlier.
pub fn round_together(paise: [Int]) -> List<Int> {
  proved require paise.sum() == 0
  claim result.size == paise.size and result.sum() == 0

  // Nobody gains or loses as much as a rupee, so a whole balance is left as it is.
  claim every i in 0..paise.size { -100 < result[i] * 100 - paise[i] < 100 }

  var rupees = List<Int>(), fractions = List<Int>()
  for at, balance in paise {
    invariant rupees.size == at and fractions.size == at
    invariant rupees.sum() * 100 + fractions.sum() == paise[..at].sum()
    invariant every i in 0..at {
      0 <= fractions[i] < 100 and rupees[i] * 100 + fractions[i] == paise[i]
    }

    rupees.push(balance.floor_div(100))
    fractions.push(balance.floor_mod(100))
  }

  extra = spare_rupees(fractions)
  for at in 0..rupees.size { rupees[at] += extra[at] }

  rupees
}

// Hands out the whole rupees that some fractions of a rupee add up to.
fn spare_rupees(fractions: [Int]) -> List<Int> {
  proved require fractions.all(paise => paise >= 0) and fractions.sum() % 100 == 0
  claim result.size == fractions.size and result.sum() * 100 == fractions.sum()
  claim every i in 0..fractions.size { -100 < result[i] * 100 - fractions[i] < 100 }

  count = fractions.sum() / 100
  if count == 0 { return List.filled(fractions.size, 0) }
  decimal.split_by_weights(count, fractions) else panic("some fraction is positive")
}

// Returns transfers that clear the balances. At each step, whoever owes most pays whoever is owed
// most, which squares at least one of them.
pub fn net(balances: [Balance]) -> List<Transfer> {
  proved require balances.sum(balance => balance.rupees) == 0

  // The transfers leave everyone square.
  claim every name: Text { received(result, name) == owed(balances, name) }

  // Money goes straight from someone who owes to someone who is owed.
  claim every transfer in result {
    transfer.rupees > 0
      and balances.any(payer => payer.collector == transfer.from and payer.rupees < 0)
      and balances.any(payee => payee.collector == transfer.to and payee.rupees > 0)
  }

  var left = copy balances, transfers = List<Transfer>()
  while left.any(balance => balance.rupees != 0) {
    invariant left.size == balances.size and left.sum(balance => balance.rupees) == 0
    invariant every i in 0..left.size {
      left[i].collector == balances[i].collector
        and min(balances[i].rupees, 0) <= left[i].rupees <= max(balances[i].rupees, 0)
    }

    invariant every name: Text {
      received(transfers, name) + owed(left, name) == owed(balances, name)
    }

    payer = left.find_min_by(balance => balance.rupees) else panic("somebody owes")
    payee = left.find_max_by(balance => balance.rupees) else panic("somebody is owed")
    rupees = min(-left[payer].rupees, left[payee].rupees)
    transfers.push(Transfer { from: left[payer].collector, to: left[payee].collector, rupees })
    left[payer].rupees += rupees
    left[payee].rupees -= rupees
  }

  transfers
}
