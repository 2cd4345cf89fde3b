// Prices a gate plan over all the forecasts, with the warning that suits it best.
//
// The search compares plans by these prices, and a decision is judged with the warning that they
// pick. So the advice and the grades rest on them, and `priced_as_shown` proves that they agree
// with the costs on the screen.
import ./briefing { Briefing, Future, forecast_count }
import ./cost {
  Cost, Outcome, bill, false_alarm_bill, flood_bill, over_the_banks, sum_of_parts, water_bill,
}
import ./dam { Hour, run_hour }
import ./ledger { GatePlan, Plan, dry_spell, stored_before }
import ./schedule { Watch, hour_count, hours_per_watch, watch_count }

// `total` is what all the forecasts cost together, with this warning.
pub data Price { total: Int, warning: Watch? }

fn Price.new(ends: [Outcome], warning: Watch?) -> Price {
  claim result.total == sum_of_bills(ends, warning) and result.warning == warning

  Price { total: ends.sum(outcome => Cost(outcome, warning).total()), warning }
}

// The price with the least rank is the best.
pub fn Price.rank(self) -> (Int, Int) { (@total, warning_rank(@warning)) }

// At equal cost it's best not to warn, and then to warn earlier.
pub fn warning_rank(warning: Watch?) -> Int {
  if warning is some(watch) { watch } else { -1 }
}

// The best that a gate plan can do without a warning in this watch, and with one. Once it's too
// late to warn, the two are the same.
pub data BestPrices { quiet: Price, warned: Price }

pub fn BestPrices.when(self, warns: Bool) -> Price {
  if warns { @warned } else { @quiet }
}

pub fn best_prices(known: Briefing, openings: GatePlan) -> BestPrices {
  spec best = Plan { openings, warning: result.quiet.warning }
  claim best.warning == known.ledger.standing_warning(best.warning)
    and not known.decision(best).warns
  claim is_price_of(result.quiet, known, best)
  claim every warning: Watch? {
    other = Plan { openings, warning }
    if known.decision(other).warns {
      is_price_of(result.warned, known, other)
    } else {
      is_as_cheap(known, best, other)
    }
  }

  ends = outcomes(known, openings)
  var quiet = Price(ends, known.ledger.warning)
  if not known.ledger.can_warn() { return BestPrices { quiet, warned: quiet } }
  for watch in known.watch() + 1..watch_count {
    // `quiet` is the true price of its warning, and none that has been tried beats it.
    invariant quiet.total == sum_of_bills(ends, quiet.warning)
    invariant quiet.rank() <= (sum_of_bills(ends, none), warning_rank(none))
    invariant every tried: Watch {
      if known.watch() < tried < watch {
        quiet.rank() <= (sum_of_bills(ends, tried), warning_rank(tried))
      }
    }

    later = Price(ends, watch)
    if later.rank() < quiet.rank() { quiet = later }
  }

  BestPrices { quiet, warned: Price(ends, known.watch()) }
}

// This gate plan with a warning in this watch, or else with the best of the warnings that are left.
pub fn with_best_warning(known: Briefing, openings: GatePlan, warns: Bool) -> Plan {
  require known.ledger.can_warn() or not warns
  claim result.openings == openings and known.decision(result).warns == warns
  claim result.warning == known.ledger.standing_warning(result.warning)
  claim has_best_warning(known, result)
  claim every warning: Watch? {
    other = Plan { openings, warning }
    if known.decision(other).warns == warns { is_as_cheap(known, result, other) }
  }

  Plan { openings, warning: best_prices(known, openings).when(warns).warning }
}

// Says that the plan has the best price for its gates, given its choice about warning now.
pub spec fn has_best_warning(known: Briefing, plan: Plan) -> Bool {
  best_prices(known, plan.openings) returns _
    and is_price_of(best_prices(known, plan.openings).when(known.decision(plan).warns), known, plan)
}

// This also says that the plan was run through the forecasts with no overflow.
spec fn is_price_of(price: Price, known: Briefing, plan: Plan) -> Bool {
  outcomes(known, plan.openings) returns _
    and price.total == total_bill(known, plan)
    and price.warning == known.ledger.standing_warning(plan.warning)
}

// Says that the plan costs less than the other, or else the same with a warning that ranks as well.
pub spec fn is_as_cheap(known: Briefing, plan: Plan, other: Plan) -> Bool {
  (total_bill(known, plan), warning_rank(known.ledger.standing_warning(plan.warning)))
    <= (total_bill(known, other), warning_rank(known.ledger.standing_warning(other.warning)))
}

spec fn total_bill(known: Briefing, plan: Plan) -> Int {
  sum_of_bills(outcomes(known, plan.openings), known.ledger.standing_warning(plan.warning))
}

spec fn sum_of_bills(ends: [Outcome], warning: Watch?) -> Int { ends.sum(it => bill(it, warning)) }

// Plans are compared by the very cost that the operator is shown.
pub proof fn priced_as_shown(known: Briefing, plan: Plan) {
  claim if known.project(plan) returns shown {
    total_bill(known, plan) == forecast_count * sum_of_parts(shown.cost)
  }

  if known.project(plan) returns shown {
    same_bills(
      outcomes(known, plan.openings),
      known.ledger.standing_warning(plan.warning),
      shown.futures,
    )
  }
}

proof fn same_bills(ends: [Outcome], warning: Watch?, futures: [Future]) {
  require ends.size == futures.size
  require every i, outcome in ends {
    ledger = futures[i].ledger
    bill(outcome, warning)
      == flood_bill(ledger) + water_bill(ledger.stored) + false_alarm_bill(ledger)
  }

  claim ends.sum(it => bill(it, warning))
    == futures.sum(it => flood_bill(it.ledger))
      + futures.sum(it => water_bill(it.ledger.stored))
      + futures.sum(it => false_alarm_bill(it.ledger))

  if ends.size > 0 {
    same_bills(ends[..ends.size - 1], warning, futures[..ends.size - 1])
  }
}

// How each forecast ends. This runs thousands of times a watch, so it keeps no ledger.
fn outcomes(known: Briefing, openings: GatePlan) -> List<Outcome> {
  claim result.size == forecast_count
  claim every warning: Watch? {
    if known.project(Plan { openings, warning }) returns shown {
      every i, outcome in result { is_outcome(outcome, shown.futures[i].ledger.hours) }
    }
  }

  so_far = Outcome(known.ledger)
  var ends = List<Outcome>()
  for i, forecast in known.forecasts {
    invariant every warning: Watch? {
      if known.project(Plan { openings, warning }) returns shown {
        every j, outcome in ends { is_outcome(outcome, shown.futures[j].ledger.hours) }
      }
    }

    var stored = so_far.stored, floodwater = so_far.floodwater, dry_hours = so_far.dry_hours
    for at in known.now()..hour_count {
      invariant every warning: Watch? {
        if known.project(Plan { openings, warning }) returns shown {
          is_outcome(Outcome { floodwater, dry_hours, stored }, shown.futures[i].ledger.hours[..at])
        }
      }

      hour = run_hour(stored, openings[at / hours_per_watch], forecast[at])
      stored = hour.stored
      floodwater += hour.floodwater()
      if floodwater == 0 { dry_hours += 1 }
    }

    ends.push(Outcome { floodwater, dry_hours, stored })
  }

  ends
}

spec fn is_outcome(outcome: Outcome, hours: [Hour]) -> Bool {
  outcome.floodwater == over_the_banks(hours)
    and outcome.dry_hours == dry_spell(hours)
    and outcome.stored == stored_before(hours, hours.size)
}
