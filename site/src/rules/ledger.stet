// The account of the water, hour by hour. One ledger records what has really happened, and copies
// of it are run on through each forecast.
import ./dam { Gates, Hour, Rivers, Stored, run_hour }
import ./schedule { hour_count, hours_per_watch, watch_count }

pub const starting_amount = 114_000

// How many gates are open in each watch of the drill.
pub type Plan = List<Gates> where it.size == watch_count

// What the rivers do in each hour of the drill.
pub type Weather = List<Rivers> where it.size == hour_count

pub fn steady_plan(gates: Gates) -> Plan { List.filled(watch_count, gates) }

pub type Ledger { pub readonly hours: List<Hour>, pub readonly stored: Stored }
  // Stored water is the starting amount, plus the inflow, minus everything released or spilled.
  claim @stored
    == starting_amount
      + @hours.sum(hour => hour.inflow)
      - @hours.sum(hour => hour.released)
      - @hours.sum(hour => hour.spilled)
  claim @stored == stored_before(@hours, @hours.size)

pub fn Ledger.new() -> Ledger { Ledger { hours: [], stored: starting_amount } }

pub fn stored_before(hours: [Hour], at: Int) -> Stored {
  require 0 <= at <= hours.size

  if at == 0 { starting_amount } else { hours[at - 1].stored }
}

pub fn Ledger.inflow(self) -> Int { @hours.sum(hour => hour.inflow) }
pub fn Ledger.released(self) -> Int { @hours.sum(hour => hour.released) }
pub fn Ledger.spilled(self) -> Int { @hours.sum(hour => hour.spilled) }
pub fn Ledger.floodwater(self) -> Int { @hours.sum(hour => hour.floodwater()) }

// These are the totals that the page shows.
pub proof fn totals_balance(ledger: Ledger) {
  claim ledger.stored == starting_amount + ledger.inflow() - ledger.released() - ledger.spilled()
}

// Says that `later` keeps the hours of `earlier`, and then follows this plan through this weather.
pub spec fn continues(later: Ledger, earlier: Ledger, plan: Plan, weather: Weather) -> Bool {
  earlier.hours.size <= later.hours.size <= hour_count
    and (every at in 0..earlier.hours.size { later.hours[at] == earlier.hours[at] })
    and (every at in earlier.hours.size..later.hours.size {
      later.hours[at]
        == run_hour(stored_before(later.hours, at), plan[at / hours_per_watch], weather[at])
    })
}

// Returns the ledger as it will be at the hour `end`.
pub fn Ledger.run_until(self, end: Int, plan: Plan, weather: Weather) -> Ledger {
  require @hours.size <= end <= hour_count
  claim result.hours.size == end and continues(result, self, plan, weather)

  var hours = copy @hours, stored = @stored
  for at in @hours.size..end {
    hour = run_hour(stored, plan[at / hours_per_watch], weather[at])
    stored = hour.stored
    hours.push(hour)
  }

  Ledger { hours, stored }
}
