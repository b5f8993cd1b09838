// What the maker charges for a part. The more pieces are made, the less each costs.
import json { Json }
import sql { Row }
import ./money { Price }

pub type RunSize = Int where 1 <= it <= 1_000_000

// Each piece costs `unit_price` in a run of at least `min_quantity`.
pub data Tier is Json, Row { min_quantity: RunSize, unit_price: Price }

// A quote as the restorer enters it. One that's out of order is most likely a typing mistake.
pub type Quote = List<Tier>
  where 1 <= it.size <= 10 and is_stepped(it),
    "must have 1 to 10 tiers, with rising quantities and falling prices"

fn is_stepped(tiers: [Tier]) -> Bool {
  for i in 1..tiers.size {
    (smaller, larger) = (tiers[i - 1], tiers[i])
    if larger.min_quantity <= smaller.min_quantity { return false }
    if larger.unit_price >= smaller.unit_price { return false }
  }

  true
}

// Whether a run of this many pieces can be had for `price` each, or for less.
pub spec fn allows(tiers: [Tier], quantity: Int, price: Price) -> Bool {
  any tier in tiers { tier.min_quantity <= quantity and tier.unit_price <= price }
}

// Whether `price` is that of a tier which this many pieces reach, and none of those is cheaper.
pub spec fn earns(tiers: [Tier], quantity: Int, price: Price) -> Bool {
  (any tier in tiers { tier.min_quantity <= quantity and tier.unit_price == price })
    and (every tier in tiers {
      if tier.min_quantity <= quantity { price <= tier.unit_price }
    })
}

pub fn can_be_met(tiers: [Tier], top_price: Price) -> Bool {
  // A top price is only turned away if no run of any size could be had for it.
  claim result == any quantity: Int { allows(tiers, quantity, top_price) }

  prove every tier in tiers {
    if tier.unit_price <= top_price { allows(tiers, tier.min_quantity, top_price) }
  }

  tiers.any(tier => tier.unit_price <= top_price)
}

// Returns the unit price for a run of this many pieces, or none if the maker won't make so few.
pub fn price_for(tiers: [Tier], quantity: Int) -> Price? {
  claim (result is none) == (every tier in tiers { quantity < tier.min_quantity })
  claim if result is some(price) { earns(tiers, quantity, price) }

  reached = tiers.filter(tier => tier.min_quantity <= quantity)
  reached.min_by(tier => tier.unit_price)?.unit_price
}
