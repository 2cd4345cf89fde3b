// Looks for cheap plans. It only proposes: whatever it finds is priced again by `project`.
//
// Water that's going to be released is best released early, as far as the side river leaves room
// for it. So a good plan comes down to how much to release in all, and how many of the wettest
// forecasts to give up on. That leaves thousands of plans to try, out of 7 to the power of 20.
import ./briefing { Briefing, forecast_count }
import ./cost { Cost, Outcome, false_alarm_bill, flood_bill, over_the_banks, water_bill }
import ./dam { Gates, bank_limit, flow_per_gate, gate_count, run_hour }
import ./ledger { GatePlan, Plan, Weather, dry_spell, steady_gates, stored_before }
import ./schedule { hour_count, hours_per_watch, watch_count }

// Budgets are first tried this far apart, and then one at a time around the best.
const stride = 6

// Polishing moves a gate by at most this many watches. Longer moves seldom help, and take time.
const longest_move = 3

// `budget` counts one for each gate that's open for a watch. No watch opens more than its `room`.
type Outline { budget: Int, room: GatePlan }

// Returns a plan for each number of gates that could be opened in this watch.
pub fn proposals(known: Briefing) -> List<GatePlan> {
  claim result.size == gate_count + 1
  claim every gates, plan in result { plan[known.watch()] == gates }

  // Decisions are judged by comparing these plans, so no opening may look dear for want of a sequel
  // that was found for another.
  claim every gates, plan in result { is_best_sequel(known, gates, plan, result) }

  wettest_first = known.forecasts.sorted_by(forecast => -forecast.sum(it => it.inflow + it.side))
  rooms =
    [0, 1, 2, 4, 7, 12, forecast_count].map(given_up => room_beside(wettest_first[given_up..]))
  outlines = rooms.map(room => rough_outline(known, room))
  var plans = List<GatePlan>(), seen = Set<GatePlan>()
  for gates in 0..=gate_count {
    plans.push(polished(known, best_starting_with(gates, known, outlines), edit seen))
  }

  // Polishing can get stuck, so each opening also tries what was found for the others.
  loop {
    var is_settled = true
    for gates in 0..=gate_count {
      invariant if is_settled {
        every done in 0..gates { is_best_sequel(known, done, plans[done], plans) }
      }

      for other in 0..=gate_count {
        invariant if is_settled {
          is_best_sequel(known, gates, plans[gates], plans[..other])
            and (every done in 0..gates { is_best_sequel(known, done, plans[done], plans) })
        }

        plan = polished(known, opening_with(gates, known, plans[other]), edit seen)
        if total_cost(known, plan) < total_cost(known, plans[gates]) {
          plans[gates] = plan
          is_settled = false
        }
      }
    }

    if is_settled { return plans }
  }
}

spec fn is_best_sequel(known: Briefing, gates: Gates, plan: GatePlan, rivals: [GatePlan]) -> Bool {
  every rival in rivals {
    total_cost(known, plan) <= total_cost(known, opening_with(gates, known, rival))
  }
}

fn opening_with(gates: Gates, known: Briefing, sequel: GatePlan) -> GatePlan {
  claim every watch, open in result {
    open == if watch == known.watch() { gates } else { sequel[watch] }
  }

  var plan = copy sequel
  plan[known.watch()] = gates
  plan
}

fn rough_outline(known: Briefing, room: GatePlan) -> Outline {
  opening = room[known.watch()]
  budget_count = room[known.watch() + 1..].sum().ceil_div(stride) + 1
  outlines = List.filled_by(budget_count, i => Outline { budget: opening + i * stride, room })
  cheapest(outlines, opening, known)
}

// The most gates that can be open in each watch without flooding the town in any of these.
fn room_beside(forecasts: [Weather]) -> GatePlan {
  var room = steady_gates(gate_count)
  for forecast in forecasts {
    for at, rivers in forecast {
      edit gates = room[at / hours_per_watch]
      gates = min(gates, max(bank_limit - rivers.side, 0) / flow_per_gate)
    }
  }

  room
}

fn best_starting_with(gates: Gates, known: Briefing, rough: [Outline]) -> GatePlan {
  claim result[known.watch()] == gates

  var nearby = List<Outline>()
  for outline in rough {
    for budget in max(outline.budget - stride, 0)..=outline.budget + stride {
      nearby.push(Outline { ..outline, budget })
    }
  }

  outline = cheapest(nearby, gates, known)

  // The gentlest pace comes first, so it wins a tie.
  paced = List.filled_by(gate_count + 1, pace => outline.plan(known, gates, pace))
  paced.min_by(plan => total_cost(known, plan)) else panic("there are paces")
}

// Opens, shuts or moves one gate in the later watches, for as long as that helps. This matters once
// some flooding can't be avoided, when the best plan may not follow any outline. It stops at a plan
// that it has `seen`, since from there it would only repeat itself.
fn polished(known: Briefing, start: GatePlan, edit seen: Set<GatePlan>) -> GatePlan {
  claim result[known.watch()] == start[known.watch()]
  claim total_cost(known, result) <= total_cost(known, start)

  var best = copy start, least = total_cost(known, start)
  while seen.add(copy best) {
    for watch in known.watch() + 1..watch_count {
      for other in watch..min(watch + longest_move + 1, watch_count) {
        for step in [1, -1] {
          var changed = copy best
          changed[watch] = Gates.of(best[watch] + step) else continue
          if other != watch { changed[other] = Gates.of(best[other] - step) else continue }
          cost = total_cost(known, changed)
          if cost < least { (best, least) = (changed, cost) }
        }
      }
    }
  }

  best
}

fn cheapest(outlines: [Outline], gates: Gates, known: Briefing) -> Outline {
  // Many outlines give the same plan, so each plan's cost is remembered.
  var costs = Map<GatePlan, Int>()
  for outline in outlines {
    plan = outline.plan(known, gates, gate_count)
    if not costs.has(plan) { costs[plan] = total_cost(known, plan) }
  }

  outlines.min_by(it => costs[it.plan(known, gates, gate_count)]) else panic("there are outlines")
}

// Opens `gates` now, and spends the rest of the budget as soon as it can, at most `pace` at a time.
fn Outline.plan(self, known: Briefing, gates: Gates, pace: Gates) -> GatePlan {
  claim result[known.watch()] == gates

  var plan = steady_gates(0), left = max(@budget - gates, 0)
  for watch in known.watch() + 1..watch_count {
    plan[watch] = min(left, min(pace, @room[watch]))
    left -= plan[watch]
  }

  plan[known.watch()] = gates
  plan
}

// The cost over all the forecasts. This runs thousands of times a watch, so it keeps no ledger.
fn total_cost(known: Briefing, plan: GatePlan) -> Int {
  // The search minimizes the very cost that the operator is shown.
  claim if known.project(Plan { gates: plan }) returns shown {
    result == forecast_count * (shown.cost.flood + shown.cost.water + shown.cost.false_alarm)
  }

  so_far = Outcome(known.ledger)
  var cost = 0
  for i, forecast in known.forecasts {
    invariant if known.project(Plan { gates: plan }) returns shown {
      cost
        == shown.futures[..i].sum(it => flood_bill(it.ledger))
          + shown.futures[..i].sum(it => false_alarm_bill(it.ledger))
          + shown.futures[..i].sum(it => water_bill(it.ledger.stored))
    }

    var stored = known.ledger.stored, floodwater = so_far.floodwater, dry_hours = so_far.dry_hours
    for at in known.now()..hour_count {
      invariant if known.project(Plan { gates: plan }) returns shown {
        hours = shown.futures[i].ledger.hours
        stored == stored_before(hours, at)
          and floodwater == over_the_banks(hours[..at])
          and dry_hours == dry_spell(hours[..at])
      }

      hour = run_hour(stored, plan[at / hours_per_watch], forecast[at])
      stored = hour.stored
      floodwater += hour.floodwater()
      if floodwater == 0 { dry_hours += 1 }
    }

    cost += Cost(Outcome { floodwater, dry_hours, stored }, known.ledger.warning).total()
  }

  cost
}
