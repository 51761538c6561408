// Whether a return's charge for missing parts is one that finance has agreed to.
import ./equipment { PartPrices }
import ./money { Money }
import ./swaps { Pairing }

// `prices` are those of the unit's line, and `limit` is the charge that finance sent, if it sent
// one. Returns are only booked as these.
pub type Bookable {
  pub readonly pairing: Pairing,
  pub readonly prices: PartPrices,
  pub readonly limit: Money?,
}
  claim if @limit is some(most) { charge(@pairing, @prices) <= most }

// Returns none if the charge is over the limit.
pub fn within_limit(pairing: Pairing, prices: PartPrices, limit: Money?) -> Bookable? {
  claim (result is none) == (limit is some(most) and charge(pairing, prices) > most)
  claim if result is some(bookable) {
    bookable.pairing == pairing and bookable.prices == prices and bookable.limit == limit
  }

  // A machine that lacks nothing is never held back.
  claim if pairing.machine.contents.meets(pairing.unit.minimums) and (limit else 0) >= 0 {
    result is not none
  }

  expected = equipment.parts_charge(pairing.machine.contents, pairing.unit.minimums, prices)
  if limit is some(most) and expected > most { return none }
  Bookable { pairing, prices, limit }
}

spec fn charge(pairing: Pairing, prices: PartPrices) -> Money {
  equipment.parts_charge(pairing.machine.contents, pairing.unit.minimums, prices)
}
