// Flooding, lost summer water and false alarms are weighed against each other in dollars.
import ./dam { Hour, Stored }
import ./ledger { Ledger, dry_hours, dry_spell, starting_amount }
import ./schedule { Watch, hour_count, hours_per_watch }

pub const evacuation_cost = 1_000_000
pub const damage_per_megaliter = 400
pub const price_per_megaliter = 200
pub const saving_per_hour_of_notice = 50_000
pub const most_useful_notice = 10
pub const false_alarm_per_hour = 2_000

pub data Cost { flood: Int, water: Int, false_alarm: Int }

pub fn Cost.total(self) -> Int { @flood + @water + @false_alarm }

// A claim adds up a cost with this, so that a part that `Cost.total` left out would be noticed.
pub spec fn sum_of_parts(cost: Cost) -> Int { cost.flood + cost.water + cost.false_alarm }

// The summer's supply was planned on the starting amount, so water above it earns nothing.
pub fn given_away(stored: Stored) -> Int { max(starting_amount - stored, 0) }

// All that the prices need to know of the water. `dry_hours` are those before the first flood.
pub data Outcome { floodwater: Int, dry_hours: Int, stored: Stored }

pub fn Outcome.new(ledger: Ledger) -> Outcome {
  claim result.floodwater == over_the_banks(ledger.hours)
  claim result.dry_hours == dry_spell(ledger.hours) and result.stored == ledger.stored

  Outcome {
    floodwater: ledger.floodwater(),
    dry_hours: dry_hours(ledger.hours),
    stored: ledger.stored,
  }
}

// The hours from the warning to the flood, or zero if the flood came first.
pub fn Outcome.notice(self, warning: Watch?) -> Int {
  watch = warning else return 0
  max(@dry_hours - watch * hours_per_watch, 0)
}

pub fn Cost.new(outcome: Outcome, warning: Watch?) -> Cost {
  claim result.flood == flood_price(outcome.floodwater, outcome.dry_hours, warning)
  claim result.water == water_bill(outcome.stored)
  claim result.false_alarm == false_alarm_price(outcome.floodwater, warning)

  // No harm is ever free, and none is charged for unless it happened.
  claim result.flood >= 0 and (result.flood > 0) == (outcome.floodwater > 0)
  claim result.water >= 0 and (result.water > 0) == (outcome.stored < starting_amount)
  claim result.false_alarm >= 0
    and (result.false_alarm > 0) == (warning is not none and outcome.floodwater <= 0)

  var cost = Cost {
    flood: 0,
    water: given_away(outcome.stored) * price_per_megaliter,
    false_alarm: 0,
  }

  if outcome.floodwater > 0 {
    saving = min(outcome.notice(warning), most_useful_notice) * saving_per_hour_of_notice
    cost.flood = evacuation_cost - saving + outcome.floodwater * damage_per_megaliter
  } else if warning is some(watch) {
    cost.false_alarm = (hour_count - watch * hours_per_watch) * false_alarm_per_hour
  }

  cost
}

// Warning, or warning earlier, never makes a flood dearer.
pub proof fn warning_never_hurts(outcome: Outcome, watch: Watch, other: Watch?) {
  require outcome.floodwater > 0 and (other else watch) >= watch
  claim if Cost(outcome, watch) returns warned and Cost(outcome, other) returns late {
    warned.total() <= late.total()
  }
}

// What a drill costs if it ends as this ledger does.
pub fn cost_of(ledger: Ledger) -> Cost {
  claim result.flood == flood_bill(ledger) and result.water == water_bill(ledger.stored)
  claim result.false_alarm == false_alarm_bill(ledger)

  Cost(Outcome(ledger), ledger.warning)
}

// These are the prices as README.md gives them. They share no constant or helper with the code, so
// that one slip can't change both.
pub spec fn over_the_banks(hours: [Hour]) -> Int {
  hours.sum(hour => max(hour.released + hour.spilled + hour.side - 1_400, 0))
}

pub spec fn flood_bill(ledger: Ledger) -> Int {
  flood_price(over_the_banks(ledger.hours), dry_spell(ledger.hours), ledger.warning)
}

pub spec fn water_bill(stored: Int) -> Int { 200 * max(114_000 - stored, 0) }

pub spec fn false_alarm_bill(ledger: Ledger) -> Int {
  false_alarm_price(over_the_banks(ledger.hours), ledger.warning)
}

pub spec fn bill(outcome: Outcome, warning: Watch?) -> Int {
  flood_price(outcome.floodwater, outcome.dry_hours, warning)
    + water_bill(outcome.stored)
    + false_alarm_price(outcome.floodwater, warning)
}

spec fn flood_price(floodwater: Int, first_flood: Int, warning: Watch?) -> Int {
  notice = if warning is some(watch) { max(first_flood - 6 * watch, 0) } else { 0 }
  if floodwater > 0 { 1_000_000 - 50_000 * min(notice, 10) + 400 * floodwater } else { 0 }
}

spec fn false_alarm_price(floodwater: Int, warning: Watch?) -> Int {
  if floodwater <= 0 and warning is some(watch) { 2_000 * (120 - 6 * watch) } else { 0 }
}
