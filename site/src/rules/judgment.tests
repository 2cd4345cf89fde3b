import ./drill { Drill }
import ./ledger { Ledger, steady_plan }
import ./samples { burst, forecasts_with }

fn certain_of(weather: ledger.Weather) -> Briefing {
  Briefing { ledger: Ledger(), forecasts: forecasts_with(20, weather) }
}

test "a release in dry weather costs one watch's water, whatever was planned after it" {
  judgment = judge(certain_of(burst(0, 0)), steady_plan(2))
  expect (judgment.grade(), judgment.regret()) == (:released, 2_400 * 200)
}

test "holding on when the storm is at hand is marked down" {
  // With one gate open the storm just fits. With none, its last hour spills 1,200 beside six gates.
  judgment = judge(certain_of(burst(6, 12, inflow: 2_400)), steady_plan(0))
  expect (judgment.grade(), judgment.regret()) == (:held, 1_000_000 + 1_000 * 400)
}

test "waiting is sound while there's time to make up for it" {
  judgment = judge(certain_of(burst(72, 84, inflow: 3_000)), steady_plan(0))
  expect (judgment.planned.risk, judgment.grade()) == (20, :sound)
}

test "releasing into the side river's flood is marked down" {
  judgment = judge(certain_of(burst(0, 6, inflow: 1_000, side: 1_300)), steady_plan(1))
  expect (judgment.grade(), judgment.regret()) == (:released, 1_000_000 + 600 * 400)
}

// The rain fills the reservoir by this much, and one gate then takes 1,200 ML out of it.
fn one_gate_after(rain: Int) -> (Grade, Int) {
  judgment = judge(certain_of(burst(0, 1, inflow: rain)), steady_plan(1))
  (judgment.grade(), judgment.regret())
}

test "a decision is sound up to $50,000, and not a megaliter beyond" {
  expect one_gate_after(950) == (:sound, 50_000)
  expect one_gate_after(949) == (:released, 50_200)
}

test "a plan that beats the adviser's is judged as it was drawn, with no regret" {
  var drill = Drill(22)
  for _ in 0..9 { drill.commit(steady_plan(2)) }
  var plan = drill.advice().best.plan
  plan.gates[13] = 4
  judgment = judge(drill.latest_briefing(), plan)
  expect judgment.planned.cost.total() < judgment.advice.best.cost.total()
  expect (judgment.taken, judgment.regret(), judgment.grade()) == (judgment.planned, 0, :sound)
}

test "a sound opening isn't marked down for want of the plan that should follow it" {
  var drill = Drill(36)
  for _ in 0..5 { drill.commit(steady_plan(2)) }
  thought_out = Plan { gates: [2, 2, 2, 2, 2, 5, 6, 6, 6, 6, 2, 1, 2, 3, 0, 0, 0, 0, 0, 0] }
  expect judge(drill.latest_briefing(), thought_out).grade() == :sound
  expect judge(drill.latest_briefing(), steady_plan(5)).grade() == :sound
}
