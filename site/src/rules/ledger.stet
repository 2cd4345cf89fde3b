// The account of the water, hour by hour. One ledger records what has really happened, and copies
// of it are run on through each forecast.
import ./dam { Gates, Hour, Rivers, Stored, bank_limit, run_hour }
import ./schedule { hour_count, hours_per_watch, watch_count }

pub const starting_amount = 114_000

// How many gates are open in each watch of the drill.
pub type Plan = List<Gates> where it.size == watch_count

// What the rivers do in each hour of the drill.
pub type Weather = List<Rivers> where it.size == hour_count

pub fn steady_plan(gates: Gates) -> Plan { List.filled(watch_count, gates) }

pub type Ledger { pub readonly hours: List<Hour>, pub readonly stored: Stored }
  // Stored water is the starting amount, plus the inflow, minus everything released or spilled.
  claim @stored
    == starting_amount
      + @hours.sum(hour => hour.inflow)
      - @hours.sum(hour => hour.released)
      - @hours.sum(hour => hour.spilled)
  claim @stored == stored_before(@hours, @hours.size)

pub fn Ledger.new() -> Ledger { Ledger { hours: [], stored: starting_amount } }

pub fn stored_before(hours: [Hour], at: Int) -> Stored {
  require 0 <= at <= hours.size

  if at == 0 { starting_amount } else { hours[at - 1].stored }
}

pub fn Ledger.inflow(self) -> Int { @hours.sum(hour => hour.inflow) }
pub fn Ledger.released(self) -> Int { @hours.sum(hour => hour.released) }
pub fn Ledger.spilled(self) -> Int { @hours.sum(hour => hour.spilled) }
pub fn Ledger.floodwater(self) -> Int { @hours.sum(hour => hour.floodwater()) }

// What the side river would have put over the banks with nothing at all coming from the dam.
pub fn Ledger.side_floodwater(self) -> Int {
  // The figure is README.md's, written out so that a change to `bank_limit` can't move it too.
  claim result == @hours.sum(hour => if hour.side > 1_400 { hour.side - 1_400 } else { 0 })

  @hours.sum(hour => max(hour.side - bank_limit, 0))
}

// These are the totals that the page shows.
pub proof fn totals_balance(ledger: Ledger) {
  claim ledger.stored == starting_amount + ledger.inflow() - ledger.released() - ledger.spilled()
}

// Says that `later` keeps the hours of `earlier`, and then follows this plan through this weather.
pub spec fn continues(later: Ledger, earlier: Ledger, plan: Plan, weather: Weather) -> Bool {
  earlier.hours.size <= later.hours.size <= hour_count
    and (every at in 0..earlier.hours.size { later.hours[at] == earlier.hours[at] })
    and (every at in earlier.hours.size..later.hours.size {
      later.hours[at]
        == run_hour(stored_before(later.hours, at), plan[at / hours_per_watch], weather[at])
    })
}

// Returns the ledger as it will be at the hour `end`.
pub fn Ledger.run_until(self, end: Int, plan: Plan, weather: Weather) -> Ledger {
  require @hours.size <= end <= hour_count
  claim result.hours.size == end and continues(result, self, plan, weather)
  claim every at in @hours.size..end { result.hours[at].side == weather[at].side }

  var hours = copy @hours, stored = @stored
  for at in @hours.size..end {
    hour = run_hour(stored, plan[at / hours_per_watch], weather[at])
    stored = hour.stored
    hours.push(hour)
  }

  Ledger { hours, stored }
}
