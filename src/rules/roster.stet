// What some shares give one collector. This is only for claims.
part of roster

pub spec fn paise_for(shares: [Share], name: Str) -> Int {
  shares.sum(share => if share.collector == name { share.rupees.units } else { 0 })
}
