import ./cost { Cost }
import ./dam { Gates }
import ./ledger { steady_plan }
import ./samples { agnes, as_advised, digits, edda, finn, kept_to, warning_at }

test "a commit runs one watch, whatever the plan says about later ones" {
  var drill = Drill(agnes), plan = steady_plan(6)
  plan.openings[0] = 2
  drill.commit(plan)
  expect (drill.ledger.hours.size, drill.ledger.stored) == (6, 114_000 + 600 - 2_400)
  expect drill.latest_briefing().ledger == drill.ledger
  expect drill.briefings[1].forecasts != drill.briefings[0].forecasts
}

test "each plan keeps the warning as it stood, until one is given" {
  var drill = Drill(agnes)
  for warning in [some(5), none, some(0), some(3), some(9), none] {
    drill.commit(warning_at(warning))
  }

  expect drill.plans.map(plan => plan.warning) == [some(5), none, none, some(3), some(3), some(3)]
  expect drill.ledger.warning == 3 and drill.briefings[3].ledger.warning is none
}

test "the drill ends after twenty watches, in which the true storm came" {
  drill = kept_to(agnes, steady_plan(3), watches: 25)
  expect drill.is_over() and drill.plans.size == 20
  expect drill.ledger.hours.map(it => it.inflow) == Storm(agnes).truth().map(it => it.inflow)
}

test "the gates have no effect on the forecasts" {
  shut = kept_to(agnes, steady_plan(0), watches: 13)
  open = kept_to(agnes, steady_plan(6), watches: 13)
  expect shut.latest_briefing().forecasts == open.latest_briefing().forecasts
}

test "any run has advice to give, even with the reservoir empty" (
  number: StormNumber,
  gates: Gates,
) {
  set_time_limit(8m)
  drill = kept_to(number, steady_plan(gates), watches: 17)
  best = drill.advice().best
  expect drill.latest_briefing().project(best.plan).risk == best.risk
}

test "a decision is judged the same at the end as when it was made" {
  var drill = kept_to(agnes, steady_plan(2), watches: 9)
  at_the_time = drill.judgment(8)
  for _ in 0..11 { drill.commit(steady_plan(5)) }
  expect drill.judgment(8) == at_the_time
}

test "every watch is judged by the briefing and the plan that the operator had" {
  set_time_limit(8m)
  var drill = Drill(edda), at_the_time = List<Judgment>()
  for watch in 0..20 {
    plan = Plan { openings: List.filled_by(20, at => (watch + 2 * at) % 7), warning: max(watch, 9) }

    // The earlier watches are kept as they were committed, which changes no price.
    kept = Plan { openings: List.filled_by(20, at => (min(at, watch) + 2 * at) % 7), warning: 9 }
    at_the_time.push(judge(drill.latest_briefing(), kept))
    expect at_the_time[watch].planned.cost == drill.latest_briefing().project(plan).cost
    drill.commit(plan)
  }

  for watch, judgment in at_the_time { expect drill.judgment(watch) == judgment }
}

// What the replay has for the adviser at one watch, in a drill that kept to this plan all week.
fn replayed(number: StormNumber, plan: Plan, watch: Watch) -> (Text, Watch?, Int, Cost) {
  drill = kept_to(number, plan)
  advised = drill.advised_plan(watch, drill.judgment(watch).advice)
  projection = drill.briefings[watch].project(advised)
  (digits(advised.openings), advised.warning, projection.risk, projection.cost)
}

test "the advised plan in Agnes, with the gates shut all week" {
  monday = Cost { flood: 1_047_240, water: 736_250, false_alarm: 70_200 }
  expect replayed(agnes, steady_plan(0), 0) == ("44444444420000000000", some(11), 7, monday)
  tuesday = Cost { flood: 641_700, water: 362_390, false_alarm: 75_600 }
  expect replayed(agnes, steady_plan(0), 6) == ("00000066663300000000", some(11), 6, tuesday)
  expect replayed(agnes, steady_plan(0), 10)
    is ("00000000006656500000", some(10), 20, Cost { flood: 8_693_720, .. })
}

test "the advised plan drops a warning that she gave then, and keeps one that she gave before" {
  expect replayed(finn, warning_at(15), 15) is (_, none, 0, Cost { false_alarm: 0, .. })
  expect replayed(agnes, warning_at(11), 15)
    is ("00000000000000000000", some(11), _, Cost { flood: 15_645_760, .. })
}

test "the advised plan follows the gates that she had opened, and costs what was quoted" {
  set_time_limit(8m)
  var drill = Drill(edda), quotes = List<Advice>()
  for watch in 0..20 {
    quotes.push(drill.advice())
    drill.commit(warning_at(9, gates: 1 + watch % 6))
  }

  for watch, quote in quotes {
    advised = drill.advised_plan(watch, drill.judgment(watch).advice)
    expect advised.openings[..watch] == List.filled_by(watch, past => 1 + past % 6)
    expect advised.openings[watch..] == quote.best.plan.openings[watch..]
    projection = drill.briefings[watch].project(advised)
    expect (projection.risk, projection.cost) == (quote.best.risk, quote.best.cost)
  }
}

// The side river's peak, the flooding that's put down to it, and all of the flooding.
fn flooding(drill: Drill) -> (Int?, Int, Int) {
  ledger = drill.ledger
  (ledger.hours.map(hour => hour.side).max(), ledger.side_floodwater(), ledger.floodwater())
}

test "Edda's side river is blamed for the same flooding, whatever the gates did" {
  set_time_limit(8m)
  expect flooding(as_advised(edda)) is (_, 2_026, 11_478)
  expect flooding(kept_to(edda, steady_plan(0))) is (_, 2_026, 78_097)
}

test "a side river that peaks at the banks isn't blamed, and one that tops them is" {
  expect flooding(kept_to(5_328, steady_plan(6))) is (some(1_400), 0, flooded) and flooded > 0
  expect flooding(kept_to(2_374, steady_plan(6))) is (some(1_401), 1, _)
}
