import ./decision { Decision }
import ./ledger { Ledger, steady_plan }
import ./samples { agnes, at_start, burst, cora, dev, finn, kept_to, warning_at }

test "a release in dry weather costs one watch's water, whatever was planned after it" {
  judgment = judge(at_start(20, burst(0, 0)), steady_plan(2))
  expect (judgment.grade(), judgment.regret()) == (:released, 2_400 * 200)
}

test "holding on when the storm is at hand is marked down" {
  // With one gate open the storm just fits. With none, its last hour spills 1,200 beside six gates.
  // She can still warn in the next watch, which gives five hours' notice.
  judgment = judge(at_start(20, burst(6, 12, inflow: 2_400)), steady_plan(0))
  expect (judgment.grade(), judgment.regret()) == (:held, 1_000_000 - 5 * 50_000 + 1_000 * 400)
}

test "waiting is sound while there's time to make up for it" {
  judgment = judge(at_start(20, burst(72, 84, inflow: 3_000)), steady_plan(0))
  expect (judgment.planned.risk, judgment.grade()) == (20, :sound)
}

test "releasing into the side river's flood is marked down" {
  judgment = judge(at_start(20, burst(0, 6, inflow: 1_000, side: 1_300)), steady_plan(1))
  expect (judgment.grade(), judgment.regret()) == (:released, 1_000_000 + 600 * 400)
}

// The rain fills the reservoir by this much, and one gate then takes 1,200 ML out of it.
fn one_gate_after(rain: Int) -> (Grade, Int) {
  judgment = judge(at_start(20, burst(0, 1, inflow: rain)), steady_plan(1))
  (judgment.grade(), judgment.regret())
}

test "a decision is sound up to $50,000, and not a megaliter beyond" {
  expect one_gate_after(950) == (:sound, 50_000)
  expect one_gate_after(949) == (:released, 50_200)
}

test "a plan that beats the adviser's is judged as it was drawn, with no regret" {
  drill = kept_to(cora, steady_plan(0), watches: 10)
  var plan = drill.advice().best.plan
  plan.openings[15] = 5
  judgment = judge(drill.latest_briefing(), plan)
  expect judgment.planned.cost.total() < judgment.advice.best.cost.total()
  expect (judgment.taken, judgment.regret(), judgment.grade()) == (judgment.planned, 0, :sound)
}

test "a sound opening isn't marked down for want of the plan that should follow it" {
  drill = kept_to(dev, steady_plan(2), watches: 5)
  thought_out = Plan { openings: [2, 2, 2, 2, 2, 5, 6, 6, 6, 6, 2, 1, 2, 3, 0, 0, 0, 0, 0, 0] }
  expect judge(drill.latest_briefing(), thought_out).grade() == :sound
  expect judge(drill.latest_briefing(), steady_plan(5)).grade() == :sound
}

test "in Agnes on Wednesday, the warning is blamed only if the gates were right" {
  known = kept_to(agnes, steady_plan(0), watches: 10).latest_briefing()
  expect advise(known).best.decision == Decision { gates: 6, warns: true }
  expect judge(known, warning_at(10, gates: 6)).grade() == :sound
  expect judge(known, warning_at(none, gates: 6)).grade().label == "Should have warned"
  expect judge(known, warning_at(10)).grade() == :held
  expect judge(known, warning_at(none)).grade() == :held
}

test "in Finn, a needless warning is marked down while it costs over $50,000" {
  (watch, added, label) = each((15, 60_000, "Shouldn't have warned"), (16, 48_000, "Sound"))
  known = kept_to(finn, steady_plan(0), watches: watch).latest_briefing()
  judgment = judge(known, warning_at(watch))
  expect (judgment.regret(), judgment.grade().label) == (added, label)
}

test "a needless warning beside a needless release reads as the release" {
  judgment = judge(at_start(20, burst(0, 0)), warning_at(0, gates: 1))
  expect (judgment.grade(), judgment.regret()) == (:released, 240_000 + 240_000)
}

test "the opposite choice counts as sound up to $50,000, and not a megaliter beyond" {
  (rain, grade) = each((950, Grade.alarmist), (949, Grade.released))
  expect judge(at_start(20, burst(0, 1, inflow: rain)), warning_at(0, gates: 1)).grade() == grade
}

test "a warning that's only planned, or was given earlier, isn't part of the decision" {
  dry = at_start(20, burst(0, 0))
  expect judge(dry, warning_at(1)).regret() == 0
  warned = Briefing { ..dry, ledger: Ledger().run_until(6, warning_at(0), burst(0, 0)) }
  judgment = judge(warned, warning_at(0))
  expect (judgment.regret(), judgment.taken.cost.false_alarm) == (0, 240_000)
  expect judgment.opposite is none
}
