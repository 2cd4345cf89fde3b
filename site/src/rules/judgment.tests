import ./ledger { Ledger, steady_plan }
import ./samples { burst, forecasts_with }

fn certain_of(weather: ledger.Weather) -> Briefing {
  Briefing { ledger: Ledger(), forecasts: forecasts_with(20, weather) }
}

test "a release in dry weather costs one watch's water, whatever was planned after it" {
  judgment = judge(certain_of(burst(0, 0)), steady_plan(2))
  expect (judgment.grade(), judgment.regret()) == (:released, 2_400 * 200)
}

test "holding on when the storm is at hand is marked down" {
  // With one gate open the storm just fits. With none, its last hour spills 1,200 beside six gates.
  judgment = judge(certain_of(burst(6, 12, inflow: 2_400)), steady_plan(0))
  expect (judgment.grade(), judgment.regret()) == (:held, 1_000_000 + 1_000 * 400)
}

test "waiting is sound while there's time to make up for it" {
  judgment = judge(certain_of(burst(72, 84, inflow: 3_000)), steady_plan(0))
  expect (judgment.planned.risk, judgment.grade()) == (20, :sound)
}

test "releasing into the side river's flood is marked down" {
  judgment = judge(certain_of(burst(0, 6, inflow: 1_000, side: 1_300)), steady_plan(1))
  expect (judgment.grade(), judgment.regret()) == (:released, 1_000_000 + 600 * 400)
}
