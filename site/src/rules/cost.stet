// Flooding and lost summer water are weighed against each other in dollars.
import ./dam { Stored }
import ./ledger { Ledger, starting_amount }

pub const evacuation_cost = 1_000_000
pub const damage_per_megaliter = 400
pub const price_per_megaliter = 200

pub data Cost { flood: Int, water: Int }

pub fn Cost.total(self) -> Int { @flood + @water }

// The summer's supply was planned on the starting amount, so water above it earns nothing.
pub fn given_away(stored: Stored) -> Int { max(starting_amount - stored, 0) }

// The cost of a drill that ends with this much stored, after this much went over the town's banks.
pub fn Cost.new(floodwater: Int, stored: Stored) -> Cost {
  // Neither harm is ever free, and neither is charged for unless it happened.
  claim result.flood >= 0 and (result.flood > 0) == (floodwater > 0)
  claim result.water >= 0 and (result.water > 0) == (stored < starting_amount)

  Cost {
    flood: if floodwater > 0 { evacuation_cost + floodwater * damage_per_megaliter } else { 0 },
    water: given_away(stored) * price_per_megaliter,
  }
}

pub fn cost_of(ledger: Ledger) -> Cost { Cost(ledger.floodwater(), ledger.stored) }
