// What transfers and balances come to for one collector. These are only for claims.
part of transfers

// What the transfers bring a collector, less what they take.
pub spec fn received(transfers: [Transfer], name: Str) -> Int {
  transfers.sum(transfer => {
    paid_in = if transfer.to == name { transfer.rupees } else { 0 }
    paid_out = if transfer.from == name { transfer.rupees } else { 0 }
    paid_in - paid_out
  })
}

pub spec fn owed(balances: [Balance], name: Str) -> Int {
  balances.sum(balance => if balance.collector == name { balance.rupees } else { 0 })
}
