import ./ledger { Ledger, steady_plan }
import ./samples { agnes, at_start, burst, forecasts_with, warning_at }
import ./schedule { Watch }
import ./storm { Storm }

test "with no rain in any forecast, the gates stay shut" {
  expect advise(at_start(0, burst(0, 0))).best.plan == steady_plan(0)
}

test "a certain storm is met with no flood and no water lost" {
  best = advise(at_start(20, burst(72, 84, inflow: 3_000))).best
  expect (best.risk, best.cost.total()) == (0, 0)
}

test "the gates make way for the side river" {
  best = advise(at_start(20, burst(12, 24, inflow: 1_800, side: 1_000))).best
  expect best.risk == 0
  expect best.plan.openings[0] >= 5 and best.plan.openings[2] <= 2 and best.plan.openings[3] <= 2
}

test "one wet forecast isn't worth the summer's water, but ten are" {
  storm = burst(72, 84, inflow: 3_000)
  expect advise(at_start(1, storm)).best.risk == 1
  expect advise(at_start(10, storm)).best.risk == 0
}

test "the advice is no worse than any steady plan, up to the last watch" {
  for number in 1..=3 {
    storm = Storm(number)
    for hour in [0, 48, 72, 114] {
      ledger = Ledger().run_until(hour, steady_plan(2), storm.truth())
      known = Briefing { forecasts: storm.forecasts(ledger.hours), ledger }
      advised = advise(known).best.cost.total()
      for gates in 0..=6 {
        expect advised <= known.project(steady_plan(gates)).cost.total()
      }
    }
  }
}

test "a small opening is followed by as much as it takes to catch up" {
  advice = advise(at_start(20, burst(6, 12, inflow: 2_400)))
  expect advice.choices[1].plan.openings[..3] == [1, 6, 0]
  expect advice.choices.map(choice => choice.risk) == [20, 0, 0, 0, 0, 0, 0, 20, 0, 0, 0, 0, 0, 0]
}

test "no single gate would improve the advice to someone who has left it late" {
  storm = Storm(agnes)
  ledger = Ledger().run_until(48, steady_plan(0), storm.truth())
  known = Briefing { forecasts: storm.forecasts(ledger.hours), ledger }
  choice = advise(known).choices[0]
  for watch in 9..20 {
    var plan = copy choice.plan
    plan.openings[watch] = min(plan.openings[watch] + 1, 6)
    expect known.project(plan).cost.total() >= choice.cost.total()
  }
}

test "no water is given away to avoid an evacuation that has already happened" {
  forecasts = forecasts_with(10, burst(72, 78, inflow: 2_500))
  spared = Ledger().run_until(6, steady_plan(0), burst(5, 6, side: 1_400))
  flooded = Ledger().run_until(6, steady_plan(0), burst(5, 6, side: 1_401))
  expect advise(Briefing { ledger: spared, forecasts }).best.risk == 0
  expect advise(Briefing { ledger: flooded, forecasts }).best.risk == 10
}

test "with three watches left, the advice is the cheapest of all 343 gate plans, with any warning" {
  (step, side) = (each(100, 150, 250), each(0, 500, 900))
  known = Briefing {
    ledger: Ledger()
      .run_until(102, warning_at(each(none, some(0), some(16))), burst(5, 6, side: each(0, 1_500))),
    forecasts: List.filled_by(20, i => burst(110, 118, inflow: i * step, side: side)),
  }

  costs = List.filled_by(4 * 343, n => {
    var plan = warning_at(Watch.of(17 + n / 343))
    (plan.openings[17], plan.openings[18], plan.openings[19]) = (n / 49 % 7, n / 7 % 7, n % 7)
    known.project(plan).cost.total()
  })

  expect costs.min() == advise(known).best.cost.total()
}

test "of plans that cost the same, the advice is the gentlest that starts now" {
  advice = advise(at_start(20, burst(72, 84, inflow: 3_000)))
  expect advice.choices[..7].all(choice => choice.cost.total() == 0)
  expect advice.best.plan.openings == List.filled_by(20, watch => if watch < 12 { 2 } else { 0 })
}

// The side river floods the town in this hour of some forecasts, whatever the gates do.
fn warning_for(count: Int, hour: Int) -> Watch? {
  advise(at_start(count, burst(hour, hour + 1, side: 1_500))).best.plan.warning
}

test "a doubtful flood is warned of just early enough, if that's worth the false alarms" {
  expect warning_for(10, 70) == 10

  // One saving of $500,000 doesn't pay for nineteen false alarms, which start at $108,000.
  expect warning_for(1, 70) is none
}

test "at equal cost the advice is no warning, and then the earlier one" {
  expect warning_for(20, 0) is none
  expect warning_for(20, 70) == 0
}
