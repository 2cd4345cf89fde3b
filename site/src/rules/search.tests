import random
import ./ledger { steady_plan }
import ./samples { at_start, burst, kept_to, named_storms }

fn total_cost(known: Briefing, openings: GatePlan, warns: Bool) -> Int {
  var search = Search { known }
  search.price(openings, warns).total
}

test "polishing shuts the gates that aren't needed, apart from this watch's" {
  known = at_start(0, burst(0, 0))
  var search = Search { known }
  expect search.polished(steady_gates(1), false)
    == List.filled_by(20, watch => if watch == 0 { 1 } else { 0 })
}

// A slow rival to the search, which anneals the watches after this one. It returns the least
// average cost that it saw.
fn annealed(known: Briefing, start: GatePlan, warns: Bool) -> Int {
  (tries, first) = (2_000, known.watch() + 1)
  var rng = random.new(1), plan = copy start, cost = total_cost(known, start, warns)
  var least = cost
  for tried in 0..tries {
    heat = 600_000.0 * (1.0 - F64(tried) / F64(tries)).pow(3.0)
    var changed = copy plan
    for _ in 0..=rng.below(2) {
      watch = first + rng.below(watch_count - first)
      changed[watch] = Gates.of(changed[watch] + 2 * rng.below(2) - 1) else continue
    }

    changed_cost = total_cost(known, changed, warns)
    if rng.float() < (F64(cost - changed_cost) / heat).exp() {
      (plan, cost) = (changed, changed_cost)
    }

    least = min(least, cost)
  }

  least / forecast_count
}

fn sound_openings(costs: [Int]) -> List<Bool> {
  costs.map(cost => costs.all(other => cost - other <= 50_000))
}

test "in the named storms, a much longer search changes no grade" {
  set_time_limit(8m)
  drill = kept_to(each(named_storms), steady_plan(each(0, 2)), watches: each(3, 5, 7))
  choices = drill.advice().choices
  expect sound_openings(choices.map(choice => choice.cost.total())) == sound_openings(
    choices.map(
      choice => annealed(drill.latest_briefing(), choice.plan.openings, choice.decision.warns)
    )
  )
}
