// What's known when the gates are set, and what a plan does in each of the forecasts.
import ./cost { Cost, cost_of, false_alarm_bill, flood_bill, water_bill }
import ./dam { bank_limit }
import ./decision { Decision }
import ./ledger { Ledger, Plan, Weather, continues, same_gates_same_water }
import ./schedule { Watch, hour_count, hours_per_watch, watch_count }

pub const forecast_count = 20

pub type Forecasts = List<Weather> where it.size == forecast_count

// A briefing has what has happened so far, and the latest forecasts of the rest.
pub data Briefing { ledger: Ledger, forecasts: Forecasts }
  where ledger.hours.size < hour_count and ledger.hours.size % hours_per_watch == 0

pub fn Briefing.now(self) -> Int { @ledger.hours.size }
pub fn Briefing.watch(self) -> Watch { @now() / hours_per_watch }

// What this plan does in the watch that has come.
pub fn Briefing.decision(self, plan: Plan) -> Decision {
  // Other claims lean on this function, so it says what it reads from the plan. A watch's six hours
  // are written out, so that a slip in `Briefing.watch` can't move the claim too.
  spec watch = @ledger.hours.size / 6
  claim result.gates == plan.openings[watch]
  claim result.warns == (@ledger.can_warn() and plan.warning == watch)

  Decision {
    gates: plan.openings[@watch()],
    warns: @ledger.can_warn() and plan.warning == @watch(),
  }
}

// One way that the drill could end. `floods` is about the hours that are still to come.
pub data Future { ledger: Ledger, floods: Bool }

// There's a future for each forecast. `cost` is their average, and `damage_done` is the part of its
// flooding that has already happened.
pub data Projection { futures: List<Future>, risk: Int, cost: Cost, damage_done: Int }

pub fn Briefing.project(self, plan: Plan) -> Projection {
  // Every forecast is run through the plan to the end, starting from what has really happened.
  claim result.futures.size == forecast_count
  claim every i, future in result.futures {
    future.ledger.hours.size == hour_count
      and continues(future.ledger, @ledger, plan, @forecasts[i])
  }

  // The risk is the exact count of the forecasts that flood the town, and just those are marked.
  claim result.risk == result.futures.count(future => tops_the_banks(future.ledger, @now()))
  claim every future in result.futures { future.floods == tops_the_banks(future.ledger, @now()) }

  // The cost is the exact average of the whole drill's, so it includes a flood that's over.
  claim is_average(result.cost, result.futures)

  // What's already done is the real bill for the hours that have passed, whatever the plan.
  claim result.damage_done == flood_bill(@ledger)

  futures = @forecasts.map(forecast => @future(plan, forecast))
  Projection {
    risk: futures.count(future => future.floods),
    cost: average_cost(futures),
    damage_done: cost_of(@ledger).flood,
    futures,
  }
}

// A warning moves no water. With the same gates, each forecast has the same levels and flows, and
// the risk is the same.
pub proof fn warning_moves_no_water(known: Briefing, plan: Plan, other: Plan) {
  require plan.openings == other.openings
  claim if known.project(plan) returns a and known.project(other) returns b {
    a.risk == b.risk
      and (every i in 0..forecast_count { a.futures[i].ledger.hours == b.futures[i].ledger.hours })
  }

  if known.project(plan) returns a and known.project(other) returns b {
    prove every i in 0..forecast_count {
      a.futures[i].ledger.hours == b.futures[i].ledger.hours
    } by {
      (first, second) = (a.futures[i].ledger, b.futures[i].ledger)
      same_gates_same_water(
        first,
        second,
        known.ledger,
        plan,
        other,
        known.forecasts[i],
        hour_count,
      )
    }
  }
}

// What a plan says of the watches that have passed plays no part in its risk or its cost.
pub proof fn past_gates_change_nothing(known: Briefing, plan: Plan, other: Plan) {
  require plan.warning == other.warning
  require every watch in known.watch()..watch_count {
    plan.openings[watch] == other.openings[watch]
  }

  claim if known.project(plan) returns a and known.project(other) returns b {
    a.risk == b.risk and a.cost == b.cost
  }

  if known.project(plan) returns a and known.project(other) returns b {
    prove every i in 0..forecast_count { a.futures[i] == b.futures[i] } by {
      (first, second) = (a.futures[i].ledger, b.futures[i].ledger)
      same_gates_same_water(
        first,
        second,
        known.ledger,
        plan,
        other,
        known.forecasts[i],
        hour_count,
      )
    }
  }
}

spec fn tops_the_banks(ledger: Ledger, from: Int) -> Bool {
  any at in from..ledger.hours.size {
    hour = ledger.hours[at]
    hour.released + hour.spilled + hour.side > bank_limit
  }
}

spec fn is_average(cost: Cost, futures: [Future]) -> Bool {
  cost.flood * forecast_count == futures.sum(it => flood_bill(it.ledger))
    and cost.water * forecast_count == futures.sum(it => water_bill(it.ledger.stored))
    and cost.false_alarm * forecast_count == futures.sum(it => false_alarm_bill(it.ledger))
}

fn Briefing.future(self, plan: Plan, forecast: Weather) -> Future {
  ledger = @ledger.run_until(hour_count, plan, forecast)
  Future { floods: ledger.hours[@now()..].any(hour => hour.floodwater() > 0), ledger }
}

// Every price is a multiple of twenty dollars, so these divisions are exact.
fn average_cost(futures: [Future]) -> Cost {
  claim is_average(result, futures)

  costs = futures.map(future => cost_of(future.ledger))
  prove costs.sum(each => each.flood) == futures.sum(it => flood_bill(it.ledger))
  prove costs.sum(each => each.water) == futures.sum(it => water_bill(it.ledger.stored))
  prove costs.sum(each => each.false_alarm) == futures.sum(it => false_alarm_bill(it.ledger))
  proof bills_divide_evenly(futures)
  Cost {
    flood: costs.sum(each => each.flood) / forecast_count,
    water: costs.sum(each => each.water) / forecast_count,
    false_alarm: costs.sum(each => each.false_alarm) / forecast_count,
  }
}

proof fn bills_divide_evenly(futures: [Future]) {
  claim futures.sum(it => flood_bill(it.ledger)) % forecast_count == 0
  claim futures.sum(it => water_bill(it.ledger.stored)) % forecast_count == 0
  claim futures.sum(it => false_alarm_bill(it.ledger)) % forecast_count == 0

  if futures.size > 0 { bills_divide_evenly(futures[..futures.size - 1]) }
}
