// Looks for cheap plans. It only proposes: whatever it finds is priced again by `project`.
//
// Water that's going to be released is best released early, as far as the side river leaves room
// for it. So a good plan comes down to how much to release in all, and how many of the wettest
// forecasts to give up on. That leaves thousands of plans to try, out of 7 to the power of 20.
//
// A warning moves no water, so the search is over gates alone. Each set of gates that it tries is
// priced with the warning that suits it best.
import ./briefing { Briefing, Decision, Future, forecast_count }
import ./cost { Cost, Outcome, bill, false_alarm_bill, flood_bill, over_the_banks, water_bill }
import ./dam { Gates, Hour, bank_limit, flow_per_gate, gate_count, run_hour }
import ./ledger { GatePlan, Plan, Weather, dry_spell, steady_gates, stored_before }
import ./schedule { Watch, hour_count, hours_per_watch, watch_count }

// Budgets are first tried this far apart, and then one at a time around the best.
const stride = 6

// Polishing moves a gate by at most this many watches. Longer moves seldom help, and take time.
const longest_move = 3

// `budget` counts one for each gate that's open for a watch. No watch opens more than its `room`.
type Outline { budget: Int, room: GatePlan }

// A cost over all the forecasts, and the rank of the warning that gives it. The least is the best.
type Price = (Int, Int)

// At equal cost it's best not to warn, and then to warn earlier.
pub fn rank(warning: Watch?) -> Int {
  if warning is some(watch) { watch } else { -1 }
}

// A search meets many plans more than once, so it remembers their `prices`, without a warning in
// this watch and with one. `seen` has the plans that it has polished, for each of those.
type Search {
  known: read Briefing,
  prices: Map<GatePlan, (Price, Price)> = Map(),
  seen: Set<(GatePlan, Bool)> = Set(),
}
  claim every gates, both in @prices {
    prices_of(@known, gates) returns _ and both == prices_of(@known, gates)
  }

// Returns a plan for each decision that could be made in this watch.
pub fn proposals(known: Briefing) -> List<Plan> {
  claim result.size == decisions(known).size
  claim every i, plan in result { known.decision(plan) == decisions(known)[i] }
  claim every plan in result { plan.warning == known.ledger.standing_warning(plan.warning) }
  claim every i, plan in result {
    is_priced(known, plan.gates)
      and has_price(known, plan.gates, decisions(known)[i].warns, price_of(known, plan))
  }

  // Decisions are judged by comparing these plans, so none may look dear for want of a sequel that
  // was found for another.
  claim every i, plan in result {
    every rival in result {
      is_no_worse(known, decisions(known)[i], plan.gates, rival.gates)
    }
  }

  wettest_first = known.forecasts.sorted_by(forecast => -forecast.sum(it => it.inflow + it.side))
  rooms =
    [0, 1, 2, 4, 7, 12, forecast_count].map(given_up => room_beside(wettest_first[given_up..]))
  open = decisions(known)
  var search = Search { known }, plans = List<GatePlan>()
  for i, decision in open {
    invariant plans.size == i and (every j, plan in plans { plan[known.watch()] == open[j].gates })

    outlines = rooms.map(room => search.rough_outline(room, decision.warns))
    start = search.best_starting_with(decision, outlines)
    plans.push(search.polished(start, decision.warns))
  }

  // Polishing can get stuck, so each decision also tries what was found for the others.
  loop {
    invariant every j, plan in plans { plan[known.watch()] == open[j].gates }

    var is_settled = true
    for i, decision in open {
      invariant if is_settled {
        every done in 0..i {
          every rival in plans { is_no_worse(known, open[done], plans[done], rival) }
        }
      }

      for other in 0..open.size {
        invariant if is_settled {
          (every tried in 0..other { is_no_worse(known, decision, plans[i], plans[tried]) })
            and (every done in 0..i {
              every rival in plans { is_no_worse(known, open[done], plans[done], rival) }
            })
        }

        plan = search.polished(opening_with(decision.gates, known, plans[other]), decision.warns)
        if search.price(plan, decision.warns) < search.price(plans[i], decision.warns) {
          plans[i] = plan
          is_settled = false
        }
      }
    }

    if is_settled {
      return List.filled_by(open.size, i => with_best_warning(known, plans[i], open[i].warns))
    }
  }
}

spec fn is_no_worse(known: Briefing, decision: Decision, plan: GatePlan, sequel: GatePlan) -> Bool {
  rival = opening_with(decision.gates, known, sequel)
  price(known, plan, decision.warns) <= price(known, rival, decision.warns)
}

// Each number of gates without a warning in this watch, and then with one, if it can be given.
pub fn decisions(known: Briefing) -> List<Decision> {
  claim result.size == if known.ledger.can_warn() { 14 } else { 7 }
  claim every i, each in result {
    i == each.gates + if each.warns { 7 } else { 0 }
  }

  ways = gate_count + 1
  count = if known.ledger.can_warn() { 2 * ways } else { ways }
  List.filled_by(count, i => Decision { gates: i % ways, warns: i >= ways })
}

// These gates with a warning in this watch, or else with the best of the warnings that are left.
pub fn with_best_warning(known: Briefing, gates: GatePlan, warns: Bool) -> Plan {
  require known.ledger.can_warn() or not warns
  claim result.gates == gates and known.decision(result).warns == warns
  claim result.warning == known.ledger.standing_warning(result.warning)
  claim is_priced(known, gates) and has_price(known, gates, warns, price_of(known, result))
  claim every warning: Watch? {
    other = Plan { gates, warning }
    if known.decision(other).warns == warns { price_of(known, result) <= price_of(known, other) }
  }

  (quiet, warned) = prices_of(known, gates)
  Plan { gates, warning: Watch.of(if warns { warned.1 } else { quiet.1 }) }
}

pub fn opening_with(gates: Gates, known: Briefing, sequel: GatePlan) -> GatePlan {
  claim every watch, open in result {
    open == if watch == known.watch() { gates } else { sequel[watch] }
  }

  var plan = copy sequel
  plan[known.watch()] = gates
  plan
}

fn Search.rough_outline(edit self, room: GatePlan, warns: Bool) -> Outline {
  opening = room[@known.watch()]
  budget_count = room[@known.watch() + 1..].sum().ceil_div(stride) + 1
  outlines = List.filled_by(budget_count, i => Outline { budget: opening + i * stride, room })
  @cheapest(outlines, Decision { gates: opening, warns })
}

// The most gates that can be open in each watch without flooding the town in any of these.
fn room_beside(forecasts: [Weather]) -> GatePlan {
  var room = steady_gates(gate_count)
  for forecast in forecasts {
    for at, rivers in forecast {
      edit gates = room[at / hours_per_watch]
      gates = min(gates, max(bank_limit - rivers.side, 0) / flow_per_gate)
    }
  }

  room
}

fn Search.best_starting_with(edit self, decision: Decision, rough: [Outline]) -> GatePlan {
  claim result[@known.watch()] == decision.gates

  var nearby = List<Outline>()
  for outline in rough {
    for budget in max(outline.budget - stride, 0)..=outline.budget + stride {
      nearby.push(Outline { ..outline, budget })
    }
  }

  outline = @cheapest(nearby, decision)

  // The gentlest pace comes first, so it wins a tie.
  paced = List.filled_by(gate_count + 1, pace => outline.plan(@known, decision.gates, pace))
  paced.min_by(plan => @price(plan, decision.warns)) else panic("there are paces")
}

// Opens, shuts or moves one gate in the later watches, for as long as that helps. This matters once
// some flooding can't be avoided, when the best plan may not follow any outline. It stops at a plan
// that it has `seen`, since from there it would only repeat itself.
fn Search.polished(edit self, start: GatePlan, warns: Bool) -> GatePlan {
  claim result[@known.watch()] == start[@known.watch()]
  claim prices_of(@known, start) returns _ and prices_of(@known, result) returns _
  claim price(@known, result, warns) <= price(@known, start, warns)

  var best = copy start, least = @price(start, warns)
  while @seen.add((copy best, warns)) {
    invariant has_price(@known, best, warns, least) and least <= price(@known, start, warns)

    for watch in @known.watch() + 1..watch_count {
      for other in watch..min(watch + longest_move + 1, watch_count) {
        for step in [1, -1] {
          var changed = copy best
          changed[watch] = Gates.of(best[watch] + step) else continue
          if other != watch { changed[other] = Gates.of(best[other] - step) else continue }
          cost = @price(changed, warns)
          if cost < least { (best, least) = (changed, cost) }
        }
      }
    }
  }

  best
}

fn Search.cheapest(edit self, outlines: [Outline], decision: Decision) -> Outline {
  outlines.min_by(it => @price(it.plan(@known, decision.gates, gate_count), decision.warns))
    else panic("there are outlines")
}

// Opens `gates` now, and spends the rest of the budget as soon as it can, at most `pace` at a time.
fn Outline.plan(self, known: Briefing, gates: Gates, pace: Gates) -> GatePlan {
  claim result[known.watch()] == gates

  var plan = steady_gates(0), left = max(@budget - gates, 0)
  for watch in known.watch() + 1..watch_count {
    plan[watch] = min(left, min(pace, @room[watch]))
    left -= plan[watch]
  }

  plan[known.watch()] = gates
  plan
}

fn Search.price(edit self, gates: GatePlan, warns: Bool) -> Price {
  claim has_price(@known, gates, warns, result)

  if not @prices.has(gates) { @prices[gates] = prices_of(@known, gates) }
  (quiet, warned) = @prices[gates]
  if warns { warned } else { quiet }
}

spec fn has_price(known: Briefing, gates: GatePlan, warns: Bool, found: Price) -> Bool {
  prices_of(known, gates) returns _ and found == price(known, gates, warns)
}

spec fn price(known: Briefing, gates: GatePlan, warns: Bool) -> Price {
  (quiet, warned) = prices_of(known, gates)
  if warns { warned } else { quiet }
}

// The best price of these gates without a warning in this watch, and their price with one.
fn prices_of(known: Briefing, gates: GatePlan) -> (Price, Price) {
  spec best = Plan { gates, warning: Watch.of(result.0.1) }
  claim best.warning == known.ledger.standing_warning(best.warning)
    and not known.decision(best).warns
  claim is_priced(known, gates) and result.0 == price_of(known, best)
  claim every warning: Watch? {
    other = Plan { gates, warning }
    if known.decision(other).warns {
      result.1 == price_of(known, other)
    } else {
      result.0 <= price_of(known, other)
    }
  }

  ends = outcomes(known, gates)
  var quiet = priced(ends, known.ledger.warning)
  if not known.ledger.can_warn() { return (quiet, quiet) }
  for watch in known.watch() + 1..watch_count {
    invariant quiet == billed(ends, Watch.of(quiet.1))
      and (quiet.1 == -1 or known.watch() < quiet.1 < watch_count)
    invariant quiet <= billed(ends, none)
    invariant every tried: Watch {
      if known.watch() < tried < watch { quiet <= billed(ends, tried) }
    }

    later = priced(ends, watch)
    if later < quiet { quiet = later }
  }

  (quiet, priced(ends, known.watch()))
}

spec fn billed(ends: [Outcome], warning: Watch?) -> Price {
  (ends.sum(it => bill(it, warning)), rank(warning))
}

// Says that these gates were run through the forecasts with no overflow.
spec fn is_priced(known: Briefing, gates: GatePlan) -> Bool { outcomes(known, gates) returns _ }

pub spec fn price_of(known: Briefing, plan: Plan) -> Price {
  billed(outcomes(known, plan.gates), known.ledger.standing_warning(plan.warning))
}

// The search minimizes the very cost that the operator is shown.
pub proof fn priced_as_shown(known: Briefing, plan: Plan) {
  claim if known.project(plan) returns shown {
    price_of(known, plan).0
      == forecast_count * (shown.cost.flood + shown.cost.water + shown.cost.false_alarm)
  }

  if known.project(plan) returns shown {
    same_bills(
      outcomes(known, plan.gates),
      known.ledger.standing_warning(plan.warning),
      shown.futures,
    )
  }
}

proof fn same_bills(ends: [Outcome], warning: Watch?, futures: [Future]) {
  require ends.size == futures.size
  require every i, outcome in ends {
    ledger = futures[i].ledger
    bill(outcome, warning)
      == flood_bill(ledger) + water_bill(ledger.stored) + false_alarm_bill(ledger)
  }

  claim ends.sum(it => bill(it, warning))
    == futures.sum(it => flood_bill(it.ledger))
      + futures.sum(it => water_bill(it.ledger.stored))
      + futures.sum(it => false_alarm_bill(it.ledger))

  if ends.size > 0 {
    same_bills(ends[..ends.size - 1], warning, futures[..ends.size - 1])
  }
}

fn priced(ends: [Outcome], warning: Watch?) -> Price {
  claim result == billed(ends, warning)

  (ends.sum(outcome => Cost(outcome, warning).total()), rank(warning))
}

// How each forecast ends. This runs thousands of times a watch, so it keeps no ledger.
fn outcomes(known: Briefing, gates: GatePlan) -> List<Outcome> {
  claim result.size == forecast_count
  claim every warning: Watch? {
    if known.project(Plan { gates, warning }) returns shown {
      every i, outcome in result { is_outcome(outcome, shown.futures[i].ledger.hours) }
    }
  }

  so_far = Outcome(known.ledger)
  var ends = List<Outcome>()
  for i, forecast in known.forecasts {
    invariant every warning: Watch? {
      if known.project(Plan { gates, warning }) returns shown {
        every j, outcome in ends { is_outcome(outcome, shown.futures[j].ledger.hours) }
      }
    }

    var stored = so_far.stored, floodwater = so_far.floodwater, dry_hours = so_far.dry_hours
    for at in known.now()..hour_count {
      invariant every warning: Watch? {
        if known.project(Plan { gates, warning }) returns shown {
          is_outcome(Outcome { floodwater, dry_hours, stored }, shown.futures[i].ledger.hours[..at])
        }
      }

      hour = run_hour(stored, gates[at / hours_per_watch], forecast[at])
      stored = hour.stored
      floodwater += hour.floodwater()
      if floodwater == 0 { dry_hours += 1 }
    }

    ends.push(Outcome { floodwater, dry_hours, stored })
  }

  ends
}

spec fn is_outcome(outcome: Outcome, hours: [Hour]) -> Bool {
  outcome.floodwater == over_the_banks(hours)
    and outcome.dry_hours == dry_spell(hours)
    and outcome.stored == stored_before(hours, hours.size)
}
