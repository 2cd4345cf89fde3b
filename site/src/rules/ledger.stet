// The account of the water, hour by hour, and of the town's warning. One ledger records what has
// really happened, and copies of it are run on through each forecast.
import ./dam { Gates, Hour, Rivers, Stored, bank_limit, run_hour }
import ./schedule { Watch, hour_count, hours_per_watch, watch_count }

pub const starting_amount = 114_000

// How many gates are open in each watch of the drill. Such a list is called `openings`, and `gates`
// is always the number for one watch.
pub type GatePlan = List<Gates> where it.size == watch_count

// `warning` is the watch at whose start the town is to be warned.
pub data Plan { openings: GatePlan, warning: Watch? = none }

// What the rivers do in each hour of the drill.
pub type Weather = List<Rivers> where it.size == hour_count

pub fn steady_gates(gates: Gates) -> GatePlan { List.filled(watch_count, gates) }
pub fn steady_plan(gates: Gates) -> Plan { Plan { openings: steady_gates(gates) } }

// `warning` is the one that has been given, and never one that's only planned.
pub type Ledger {
  pub readonly hours: List<Hour>,
  pub readonly stored: Stored,
  pub readonly warning: Watch?,
}
  // Stored water is the starting amount, plus the inflow, minus everything released or spilled.
  claim @stored
    == starting_amount
      + @hours.sum(hour => hour.inflow)
      - @hours.sum(hour => hour.released)
      - @hours.sum(hour => hour.spilled)
  claim @stored == stored_before(@hours, @hours.size)
  // No warning is given before its time, or once the town has flooded.
  claim if @warning is some(watch) {
    watch * hours_per_watch < @hours.size and watch * hours_per_watch <= dry_spell(@hours)
  }

pub fn Ledger.new() -> Ledger { Ledger { hours: [], stored: starting_amount, warning: none } }

pub fn stored_before(hours: [Hour], at: Int) -> Stored {
  require 0 <= at <= hours.size

  if at == 0 { starting_amount } else { hours[at - 1].stored }
}

pub fn Ledger.inflow(self) -> Int { @hours.sum(hour => hour.inflow) }
pub fn Ledger.released(self) -> Int { @hours.sum(hour => hour.released) }
pub fn Ledger.spilled(self) -> Int { @hours.sum(hour => hour.spilled) }
pub fn Ledger.floodwater(self) -> Int { @hours.sum(hour => hour.floodwater()) }

// The hours before the first that floods the town, which is all of them if none does.
pub fn dry_hours(hours: [Hour]) -> Int {
  claim result == dry_spell(hours)

  hours.find_where(hour => hour.floodwater() > 0) else hours.size
}

// The banks' limit is README.md's, written out so that a change to `bank_limit` can't move it too.
pub spec fn dry_spell(hours: [Hour]) -> Int {
  hours.find_where(hour => hour.released + hour.spilled + hour.side > 1_400) else hours.size
}

pub fn Ledger.can_warn(self) -> Bool {
  claim result == (@warning is none and dry_spell(@hours) == @hours.size)

  @warning is none and dry_hours(@hours) == @hours.size
}

// What's left of a planned warning. One that has been given can't be moved or called off, and none
// can be planned for the past, or once the town has flooded.
pub fn Ledger.standing_warning(self, planned: Watch?) -> Watch? {
  // A watch's six hours are written out, so that a change to `hours_per_watch` can't move them too.
  spec is_in_time =
    planned is some(start) and 6 * start >= @hours.size and dry_spell(@hours) == @hours.size
  claim result == if @warning is none and is_in_time { planned } else { @warning }

  if not @can_warn() { return @warning }
  watch = try planned
  if watch * hours_per_watch < @hours.size { none } else { watch }
}

// What the side river would have put over the banks with nothing at all coming from the dam.
pub fn Ledger.side_floodwater(self) -> Int {
  // The figure is README.md's, written out so that a change to `bank_limit` can't move it too.
  claim result == @hours.sum(hour => if hour.side > 1_400 { hour.side - 1_400 } else { 0 })

  @hours.sum(hour => max(hour.side - bank_limit, 0))
}

// These are the totals that the page shows.
pub proof fn totals_balance(ledger: Ledger) {
  claim ledger.stored == starting_amount + ledger.inflow() - ledger.released() - ledger.spilled()
}

// Says that `later` keeps the hours of `earlier`, and then follows this plan through this weather.
pub spec fn continues(later: Ledger, earlier: Ledger, plan: Plan, weather: Weather) -> Bool {
  earlier.hours.size <= later.hours.size <= hour_count
    and (every at in 0..earlier.hours.size { later.hours[at] == earlier.hours[at] })
    and (every at in earlier.hours.size..later.hours.size {
      later.hours[at] == run_hour(
        stored_before(later.hours, at),
        plan.openings[at / hours_per_watch],
        weather[at],
      )
    })
    and later.warning == warning_given(earlier, plan, later.hours)
}

// A warning that was given stays. A planned one is given when its hour comes, if the town is dry.
spec fn warning_given(earlier: Ledger, plan: Plan, hours: [Hour]) -> Watch? {
  if earlier.warning is not none { return earlier.warning }
  watch = try plan.warning
  hour = watch * hours_per_watch
  if earlier.hours.size <= hour < hours.size and hour <= dry_spell(hours) { watch } else { none }
}

// Returns the ledger as it will be at the hour `end`.
pub fn Ledger.run_until(self, end: Int, plan: Plan, weather: Weather) -> Ledger {
  require @hours.size <= end <= hour_count
  claim result.hours.size == end and continues(result, self, plan, weather)
  claim every at in @hours.size..end { result.hours[at].side == weather[at].side }

  var hours = copy @hours, stored = @stored
  for at in @hours.size..end {
    hour = run_hour(stored, plan.openings[at / hours_per_watch], weather[at])
    stored = hour.stored
    hours.push(hour)
  }

  var warning = @warning
  if @standing_warning(plan.warning) is some(watch) {
    hour = watch * hours_per_watch
    if hour < end and hour <= dry_hours(hours) { warning = watch }
  }

  Ledger { hours, stored, warning }
}

// With the same gates from here on, every hour's level and flows are the same whatever the warning.
pub proof fn same_gates_same_water(
  a: Ledger,
  b: Ledger,
  earlier: Ledger,
  plan: Plan,
  other: Plan,
  weather: Weather,
  until: Int,
) {
  require every watch in earlier.hours.size / hours_per_watch..watch_count {
    plan.openings[watch] == other.openings[watch]
  }

  require 0 <= until <= a.hours.size and a.hours.size == b.hours.size
  require continues(a, earlier, plan, weather) and continues(b, earlier, other, weather)
  claim every at in 0..until { a.hours[at] == b.hours[at] }

  if until > 0 {
    same_gates_same_water(a, b, earlier, plan, other, weather, until - 1)
  }
}
