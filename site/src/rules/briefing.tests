import ./ledger { steady_plan }
import ./samples { burst, forecasts_with }

fn at_start(take forecasts: Forecasts) -> Briefing { Briefing { ledger: Ledger(), forecasts } }

test "a forecast counts once, however long it floods the town" {
  // Of 20,000 ML, 6,000 fit. The other seven hours are each 600 ML over the banks.
  projection = at_start(forecasts_with(7, burst(70, 80, inflow: 2_000))).project(steady_plan(0))
  expect projection.risk == 7
  expect projection.cost == Cost { flood: (1_000_000 + 4_200 * 400) * 7 / 20, water: 0 }
}

test "making room removes the risk, and gives water away where no storm comes" {
  // Two gates pass 48,000 ML in five days. The seven storms put 20,000 back.
  projection = at_start(forecasts_with(7, burst(70, 80, inflow: 2_000))).project(steady_plan(2))
  expect projection.risk == 0
  expect projection.cost == Cost { flood: 0, water: (7 * 28_000 + 13 * 48_000) * 200 / 20 }
}

test "a release can flood the town by meeting the side river, even in the last hour" {
  known = at_start(forecasts_with(3, burst(119, 120, side: 400)))
  var plan = steady_plan(0)
  plan.gates[19] = 5
  expect known.project(plan).risk == 0
  plan.gates[19] = 6
  expect known.project(plan).risk == 3
}

test "a flood that's over is still paid for, but is no longer a risk" {
  weather = burst(5, 6, side: 1_500)
  known = Briefing {
    ledger: Ledger().run_until(6, steady_plan(0), weather),
    forecasts: forecasts_with(20, weather),
  }

  projection = known.project(steady_plan(0))
  expect (projection.risk, projection.cost.flood) == (0, 1_040_000)
  expect projection.damage_done == 1_040_000
}

test "the damage that's done counts just the hours that have passed" {
  weather = burst(5, 8, side: 1_500)
  (now, done) = each((0, 0), (6, 1_040_000), (12, 1_120_000))
  known = Briefing {
    ledger: Ledger().run_until(now, steady_plan(0), weather),
    forecasts: forecasts_with(20, weather),
  }

  projection = known.project(steady_plan(0))
  expect (projection.damage_done, projection.cost.flood) == (done, 1_120_000)
}
