// Looks for cheap plans. It only proposes: whatever it finds is priced again by `project`.
//
// Water that's going to be released is best released early, as far as the side river leaves room
// for it. So a good plan comes down to how much to release in all, and how many of the wettest
// forecasts to give up on. That leaves thousands of plans to try, out of 7 to the power of 20.
//
// A warning moves no water, so the search is over gates alone. Each set of gates that it tries is
// priced with the warning that suits it best.
import ./briefing { Briefing, Decision, forecast_count }
import ./cost { Cost, Outcome, over_the_banks }
import ./dam { Gates, bank_limit, flow_per_gate, gate_count, run_hour }
import ./ledger { GatePlan, Plan, Weather, dry_spell, steady_gates, stored_before }
import ./schedule { Watch, hour_count, hours_per_watch, watch_count }

// Budgets are first tried this far apart, and then one at a time around the best.
const stride = 6

// Polishing moves a gate by at most this many watches. Longer moves seldom help, and take time.
const longest_move = 3

// `budget` counts one for each gate that's open for a watch. No watch opens more than its `room`.
type Outline { budget: Int, room: GatePlan }

// A cost over all the forecasts, and the rank of the warning that gives it. The least is the best.
type Price = (Int, Int)

// At equal cost it's best not to warn, and then to warn earlier.
pub fn rank(warning: Watch?) -> Int {
  if warning is some(watch) { watch } else { -1 }
}

// A search meets many plans more than once, so it remembers their `prices`, without a warning in
// this watch and with one. `seen` has the plans that it has polished, for each of those.
type Search {
  known: read Briefing,
  prices: Map<GatePlan, (Price, Price)> = Map(),
  seen: Set<(GatePlan, Bool)> = Set(),
}
  claim every gates, both in @prices { both == prices_of(@known, gates) }

// Returns a plan for each decision that could be made in this watch.
pub fn proposals(known: Briefing) -> List<Plan> {
  claim result.size == decisions(known).size
  claim every i, plan in result { known.decision(plan) == decisions(known)[i] }

  wettest_first = known.forecasts.sorted_by(forecast => -forecast.sum(it => it.inflow + it.side))
  rooms =
    [0, 1, 2, 4, 7, 12, forecast_count].map(given_up => room_beside(wettest_first[given_up..]))
  open = decisions(known)
  var search = Search { known }, plans = List<GatePlan>()
  for decision in open {
    outlines = rooms.map(room => search.rough_outline(room, decision.warns))
    start = search.best_starting_with(decision, outlines)
    plans.push(search.polished(start, decision.warns))
  }

  // Polishing can get stuck, so each decision also tries what was found for the others.
  loop {
    var is_settled = true
    for i, decision in open {
      for other in 0..open.size {
        plan = search.polished(opening_with(decision.gates, known, plans[other]), decision.warns)
        if search.price(plan, decision.warns) < search.price(plans[i], decision.warns) {
          plans[i] = plan
          is_settled = false
        }
      }
    }

    if is_settled {
      return List.filled_by(open.size, i => with_best_warning(known, plans[i], open[i].warns))
    }
  }
}

// Each number of gates without a warning in this watch, and then with one, if it can be given.
pub fn decisions(known: Briefing) -> List<Decision> {
  ways = gate_count + 1
  count = if known.ledger.can_warn() { 2 * ways } else { ways }
  List.filled_by(count, i => Decision { gates: i % ways, warns: i >= ways })
}

// These gates with a warning in this watch, or else with the best of the warnings that are left.
pub fn with_best_warning(known: Briefing, gates: GatePlan, warns: Bool) -> Plan {
  Plan { gates, warning: Watch.of(price(known, gates, warns).1) }
}

fn opening_with(gates: Gates, known: Briefing, sequel: GatePlan) -> GatePlan {
  claim every watch, open in result {
    open == if watch == known.watch() { gates } else { sequel[watch] }
  }

  var plan = copy sequel
  plan[known.watch()] = gates
  plan
}

fn Search.rough_outline(edit self, room: GatePlan, warns: Bool) -> Outline {
  opening = room[@known.watch()]
  budget_count = room[@known.watch() + 1..].sum().ceil_div(stride) + 1
  outlines = List.filled_by(budget_count, i => Outline { budget: opening + i * stride, room })
  @cheapest(outlines, Decision { gates: opening, warns })
}

// The most gates that can be open in each watch without flooding the town in any of these.
fn room_beside(forecasts: [Weather]) -> GatePlan {
  var room = steady_gates(gate_count)
  for forecast in forecasts {
    for at, rivers in forecast {
      edit gates = room[at / hours_per_watch]
      gates = min(gates, max(bank_limit - rivers.side, 0) / flow_per_gate)
    }
  }

  room
}

fn Search.best_starting_with(edit self, decision: Decision, rough: [Outline]) -> GatePlan {
  claim result[@known.watch()] == decision.gates

  var nearby = List<Outline>()
  for outline in rough {
    for budget in max(outline.budget - stride, 0)..=outline.budget + stride {
      nearby.push(Outline { ..outline, budget })
    }
  }

  outline = @cheapest(nearby, decision)

  // The gentlest pace comes first, so it wins a tie.
  paced = List.filled_by(gate_count + 1, pace => outline.plan(@known, decision.gates, pace))
  paced.min_by(plan => @price(plan, decision.warns)) else panic("there are paces")
}

// Opens, shuts or moves one gate in the later watches, for as long as that helps. This matters once
// some flooding can't be avoided, when the best plan may not follow any outline. It stops at a plan
// that it has `seen`, since from there it would only repeat itself.
fn Search.polished(edit self, start: GatePlan, warns: Bool) -> GatePlan {
  claim result[@known.watch()] == start[@known.watch()]
  claim price(@known, result, warns) <= price(@known, start, warns)

  var best = copy start, least = @price(start, warns)
  while @seen.add((copy best, warns)) {
    for watch in @known.watch() + 1..watch_count {
      for other in watch..min(watch + longest_move + 1, watch_count) {
        for step in [1, -1] {
          var changed = copy best
          changed[watch] = Gates.of(best[watch] + step) else continue
          if other != watch { changed[other] = Gates.of(best[other] - step) else continue }
          cost = @price(changed, warns)
          if cost < least { (best, least) = (changed, cost) }
        }
      }
    }
  }

  best
}

fn Search.cheapest(edit self, outlines: [Outline], decision: Decision) -> Outline {
  outlines.min_by(it => @price(it.plan(@known, decision.gates, gate_count), decision.warns))
    else panic("there are outlines")
}

// Opens `gates` now, and spends the rest of the budget as soon as it can, at most `pace` at a time.
fn Outline.plan(self, known: Briefing, gates: Gates, pace: Gates) -> GatePlan {
  claim result[known.watch()] == gates

  var plan = steady_gates(0), left = max(@budget - gates, 0)
  for watch in known.watch() + 1..watch_count {
    plan[watch] = min(left, min(pace, @room[watch]))
    left -= plan[watch]
  }

  plan[known.watch()] = gates
  plan
}

fn Search.price(edit self, gates: GatePlan, warns: Bool) -> Price {
  claim result == price(@known, gates, warns)

  if not @prices.has(gates) { @prices[gates] = prices_of(@known, gates) }
  (quiet, warned) = @prices[gates]
  if warns { warned } else { quiet }
}

fn price(known: Briefing, gates: GatePlan, warns: Bool) -> Price {
  (quiet, warned) = prices_of(known, gates)
  if warns { warned } else { quiet }
}

// The best price of these gates without a warning in this watch, and their price with one.
fn prices_of(known: Briefing, gates: GatePlan) -> (Price, Price) {
  ends = outcomes(known, gates)
  var quiet = priced(ends, known.ledger.warning)
  if not known.ledger.can_warn() { return (quiet, quiet) }
  for watch in known.watch() + 1..watch_count {
    later = priced(ends, watch)
    if later < quiet { quiet = later }
  }

  (quiet, priced(ends, known.watch()))
}

fn priced(ends: [Outcome], warning: Watch?) -> Price {
  (ends.sum(outcome => Cost(outcome, warning).total()), rank(warning))
}

// How each forecast ends. This runs thousands of times a watch, so it keeps no ledger.
fn outcomes(known: Briefing, gates: GatePlan) -> List<Outcome> {
  so_far = Outcome(known.ledger)
  var ends = List<Outcome>()
  for i, forecast in known.forecasts {
    var stored = so_far.stored, floodwater = so_far.floodwater, dry_hours = so_far.dry_hours
    for at in known.now()..hour_count {
      invariant if known.project(Plan { gates }) returns shown {
        hours = shown.futures[i].ledger.hours
        stored == stored_before(hours, at)
          and floodwater == over_the_banks(hours[..at])
          and dry_hours == dry_spell(hours[..at])
      }

      hour = run_hour(stored, gates[at / hours_per_watch], forecast[at])
      stored = hour.stored
      floodwater += hour.floodwater()
      if floodwater == 0 { dry_hours += 1 }
    }

    ends.push(Outcome { floodwater, dry_hours, stored })
  }

  ends
}
