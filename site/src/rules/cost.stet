// Flooding and lost summer water are weighed against each other in dollars.
import ./dam { Hour, Stored }
import ./ledger { Ledger, starting_amount }

pub const evacuation_cost = 1_000_000
pub const damage_per_megaliter = 400
pub const price_per_megaliter = 200

pub data Cost { flood: Int, water: Int }

pub fn Cost.total(self) -> Int { @flood + @water }

// The summer's supply was planned on the starting amount, so water above it earns nothing.
pub fn given_away(stored: Stored) -> Int { max(starting_amount - stored, 0) }

// The cost of a drill that ends with this much stored, after this much went over the town's banks.
pub fn Cost.new(floodwater: Int, stored: Stored) -> Cost {
  claim result.flood == flood_bill(floodwater) and result.water == water_bill(stored)

  // Neither harm is ever free, and neither is charged for unless it happened.
  claim result.flood >= 0 and (result.flood > 0) == (floodwater > 0)
  claim result.water >= 0 and (result.water > 0) == (stored < starting_amount)

  Cost {
    flood: if floodwater > 0 { evacuation_cost + floodwater * damage_per_megaliter } else { 0 },
    water: given_away(stored) * price_per_megaliter,
  }
}

pub fn cost_of(ledger: Ledger) -> Cost {
  claim result.flood == flood_bill(over_the_banks(ledger.hours))
  claim result.water == water_bill(ledger.stored)

  Cost(ledger.floodwater(), ledger.stored)
}

// These are the prices as README.md gives them. They share no constant or helper with the code, so
// that one slip can't change both.
pub spec fn over_the_banks(hours: [Hour]) -> Int {
  hours.sum(hour => max(hour.released + hour.spilled + hour.side - 1_400, 0))
}

pub spec fn flood_bill(floodwater: Int) -> Int {
  if floodwater > 0 { 1_000_000 + 400 * floodwater } else { 0 }
}

pub spec fn water_bill(stored: Int) -> Int { 200 * max(114_000 - stored, 0) }
