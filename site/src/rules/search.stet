// Looks for cheap plans. It may miss the cheapest, and pricing.stet says what each one costs.
//
// Water that's going to be released is best released early, as far as the side river leaves room
// for it. So a good plan comes down to how much to release in all, and how many of the wettest
// forecasts to give up on. That leaves thousands of plans to try, out of 7 to the power of 20.
//
// A warning moves no water, so the search is over gate plans alone. Each one that it tries is
// priced with the warning that suits it best.
import ./briefing { Briefing, forecast_count }
import ./dam { Gates, bank_limit, flow_per_gate, gate_count }
import ./decision { Decision, shortlist }
import ./ledger { GatePlan, Plan, Weather, steady_gates }
import ./pricing { BestPrices, Price, best_prices, has_best_warning, with_best_warning }
import ./schedule { hours_per_watch, watch_count }

// Budgets are first tried this far apart, and then one at a time around the best.
const stride = 6

// Polishing moves a gate by at most this many watches. Longer moves seldom help, and take time.
const longest_move = 3

// `budget` counts one for each gate that's open for a watch. No watch opens more than its `room`.
type Outline { budget: Int, room: GatePlan }

// A search meets many plans more than once, so it remembers their `prices`. `seen` has the plans
// that it has polished, with whether that was for a warning in this watch.
type Search {
  known: read Briefing,
  prices: Map<GatePlan, BestPrices> = Map(),
  seen: Set<(GatePlan, Bool)> = Set(),
}
  claim every openings, both in @prices {
    best_prices(@known, openings) returns _ and both == best_prices(@known, openings)
  }

// Returns a plan for each decision on this watch's shortlist.
pub fn proposals(known: Briefing) -> List<Plan> {
  spec listed = shortlist(known.ledger.can_warn())
  claim result.size == listed.size
  claim every i, plan in result { known.decision(plan) == listed[i] }
  claim every plan in result { plan.warning == known.ledger.standing_warning(plan.warning) }
  claim every plan in result { has_best_warning(known, plan) }

  // Decisions are judged by comparing these plans, so none may look dear for want of a sequel that
  // was found for another.
  claim every i, plan in result {
    every rival in result { is_no_worse(known, listed[i], plan.openings, rival.openings) }
  }

  decisions = shortlist(known.ledger.can_warn())
  var search = Search { known }
  var plans = search.first_plans(decisions)
  search.trade_sequels(decisions, edit plans)
  List.filled_by(decisions.size, i => with_best_warning(known, plans[i], decisions[i].warns))
}

// Finds a gate plan for each decision by itself.
fn Search.first_plans(edit self, decisions: [Decision]) -> List<GatePlan> {
  claim start_as_decided(@known, decisions, result)

  wettest_first = @known.forecasts.sorted_by(forecast => -forecast.sum(it => it.inflow + it.side))
  rooms =
    [0, 1, 2, 4, 7, 12, forecast_count].map(given_up => room_beside(wettest_first[given_up..]))
  var plans = List<GatePlan>()
  for decision in decisions {
    outlines = rooms.map(room => @rough_outline(room, decision.warns))
    start = @best_starting_with(decision, outlines)
    plans.push(@polished(start, decision.warns))
  }

  plans
}

// Polishing can get stuck, so each decision also tries what was found for the others, until none of
// them gains by it.
fn Search.trade_sequels(edit self, decisions: [Decision], edit plans: List<GatePlan>) {
  proved require start_as_decided(@known, decisions, plans)
  claim start_as_decided(@known, decisions, plans)
  claim every i, decision in decisions { is_unbeaten(@known, decision, plans[i], plans) }

  loop {
    var is_settled = true
    for i in 0..decisions.size {
      invariant if is_settled {
        every done in 0..i { is_unbeaten(@known, decisions[done], plans[done], plans) }
      }

      if @try_sequels(decisions, edit plans, i) { is_settled = false }
    }

    if is_settled { return }
  }
}

// Follows the decision at `own` with each of the plans in turn, and keeps any that's better than
// the one that it has. Returns whether one was.
fn Search.try_sequels(
  edit self,
  decisions: [Decision],
  edit plans: List<GatePlan>,
  own: Int,
) -> Bool {
  proved require 0 <= own < decisions.size and start_as_decided(@known, decisions, plans)
  claim start_as_decided(@known, decisions, plans)
  claim result or (plans == old plans and is_unbeaten(@known, decisions[own], plans[own], plans))

  Decision { gates, warns } = decisions[own]
  var has_gained = false
  for other in 0..decisions.size {
    invariant has_gained
      or (plans == old plans and is_unbeaten(@known, decisions[own], plans[own], plans[..other]))

    plan = @polished(with_gates_now(gates, @known, plans[other]), warns)
    if @price(plan, warns).rank() < @price(plans[own], warns).rank() {
      plans[own] = plan
      has_gained = true
    }
  }

  has_gained
}

spec fn start_as_decided(known: Briefing, decisions: [Decision], plans: [GatePlan]) -> Bool {
  plans.size == decisions.size
    and (every i, plan in plans { plan[known.watch()] == decisions[i].gates })
}

spec fn is_unbeaten(
  known: Briefing,
  decision: Decision,
  plan: GatePlan,
  sequels: [GatePlan],
) -> Bool {
  every sequel in sequels { is_no_worse(known, decision, plan, sequel) }
}

// Says that this decision does no better with the sequel's later watches than with the plan's.
pub spec fn is_no_worse(
  known: Briefing,
  decision: Decision,
  plan: GatePlan,
  sequel: GatePlan,
) -> Bool {
  rival = with_gates_now(decision.gates, known, sequel)
  best_rank(known, plan, decision.warns) <= best_rank(known, rival, decision.warns)
}

spec fn best_rank(known: Briefing, openings: GatePlan, warns: Bool) -> (Int, Int) {
  best_prices(known, openings).when(warns).rank()
}

// The sequel's later watches, after these gates in this one.
pub fn with_gates_now(gates: Gates, known: Briefing, sequel: GatePlan) -> GatePlan {
  claim every watch, each in result {
    each == if watch == known.watch() { gates } else { sequel[watch] }
  }

  var plan = copy sequel
  plan[known.watch()] = gates
  plan
}

fn Search.rough_outline(edit self, room: GatePlan, warns: Bool) -> Outline {
  gates = room[@known.watch()]
  budget_count = room[@known.watch() + 1..].sum().ceil_div(stride) + 1
  outlines = List.filled_by(budget_count, i => Outline { budget: gates + i * stride, room })
  @cheapest(outlines, Decision { gates, warns })
}

// The most gates that can be open in each watch without flooding the town in any of these.
fn room_beside(forecasts: [Weather]) -> GatePlan {
  var room = steady_gates(gate_count)
  for forecast in forecasts {
    for at, rivers in forecast {
      edit gates = room[at / hours_per_watch]
      gates = min(gates, max(bank_limit - rivers.side, 0) / flow_per_gate)
    }
  }

  room
}

fn Search.best_starting_with(edit self, decision: Decision, rough: [Outline]) -> GatePlan {
  claim result[@known.watch()] == decision.gates

  var nearby = List<Outline>()
  for outline in rough {
    for budget in max(outline.budget - stride, 0)..=outline.budget + stride {
      nearby.push(Outline { ..outline, budget })
    }
  }

  outline = @cheapest(nearby, decision)

  // The gentlest pace comes first, so it wins a tie.
  paced = List.filled_by(gate_count + 1, pace => outline.plan(@known, decision.gates, pace))
  paced.min_by(plan => @price(plan, decision.warns).rank()) else panic("there are paces")
}

// Opens, shuts or moves one gate in the later watches, for as long as that helps. This matters once
// some flooding can't be avoided, when the best plan may not follow any outline. It stops at a plan
// that it has `seen`, since from there it would only repeat itself.
fn Search.polished(edit self, start: GatePlan, warns: Bool) -> GatePlan {
  claim result[@known.watch()] == start[@known.watch()]
  claim best_prices(@known, start) returns _ and best_prices(@known, result) returns _
  claim best_rank(@known, result, warns) <= best_rank(@known, start, warns)

  var best = copy start, least = @price(start, warns)
  while @seen.add((copy best, warns)) {
    invariant best_prices(@known, best) returns _
    invariant least == best_prices(@known, best).when(warns)
    invariant least.rank() <= best_rank(@known, start, warns)

    for watch in @known.watch() + 1..watch_count {
      for other in watch..min(watch + longest_move + 1, watch_count) {
        for step in [1, -1] {
          var changed = copy best
          changed[watch] = Gates.of(best[watch] + step) else continue
          if other != watch { changed[other] = Gates.of(best[other] - step) else continue }
          price = @price(changed, warns)
          if price.rank() < least.rank() { (best, least) = (changed, price) }
        }
      }
    }
  }

  best
}

fn Search.cheapest(edit self, outlines: [Outline], decision: Decision) -> Outline {
  outlines.min_by(it => @price(it.plan(@known, decision.gates, gate_count), decision.warns).rank())
    else panic("there are outlines")
}

// Opens `gates` now, and spends the rest of the budget as soon as it can, at most `pace` at a time.
fn Outline.plan(self, known: Briefing, gates: Gates, pace: Gates) -> GatePlan {
  claim result[known.watch()] == gates

  var plan = steady_gates(0), left = max(@budget - gates, 0)
  for watch in known.watch() + 1..watch_count {
    plan[watch] = min(left, min(pace, @room[watch]))
    left -= plan[watch]
  }

  plan[known.watch()] = gates
  plan
}

// The best price of this gate plan, which is worked out only once.
fn Search.price(edit self, openings: GatePlan, warns: Bool) -> Price {
  claim best_prices(@known, openings) returns _
    and result == best_prices(@known, openings).when(warns)

  if not @prices.has(openings) { @prices[openings] = best_prices(@known, openings) }
  @prices[openings].when(warns)
}
