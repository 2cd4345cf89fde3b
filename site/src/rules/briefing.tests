import ./drill { Drill }
import ./ledger { steady_plan }
import ./samples { agnes, at_start, burst, forecasts_with, kept_to, warning_at }

test "a forecast counts once, however long it floods the town" {
  // Of 20,000 ML, 6,000 fit. The other seven hours are each 600 ML over the banks.
  projection = at_start(7, burst(70, 80, inflow: 2_000)).project(steady_plan(0))
  expect projection.risk == 7
  expect projection.cost
    == Cost { flood: (1_000_000 + 4_200 * 400) * 7 / 20, water: 0, false_alarm: 0 }
}

test "making room removes the risk, and gives water away where no storm comes" {
  // Two gates pass 48,000 ML in five days. The seven storms put 20,000 back.
  projection = at_start(7, burst(70, 80, inflow: 2_000)).project(steady_plan(2))
  expect projection.risk == 0
  expect projection.cost
    == Cost { flood: 0, water: (7 * 28_000 + 13 * 48_000) * 200 / 20, false_alarm: 0 }
}

test "a release can flood the town by meeting the side river, even in the last hour" {
  known = at_start(3, burst(119, 120, side: 400))
  var plan = steady_plan(0)
  plan.openings[19] = 5
  expect known.project(plan).risk == 0
  plan.openings[19] = 6
  expect known.project(plan).risk == 3
}

test "a flood that's over is still paid for, but is no longer a risk" {
  weather = burst(5, 6, side: 1_500)
  known = Briefing {
    ledger: Ledger().run_until(6, steady_plan(0), weather),
    forecasts: forecasts_with(20, weather),
  }

  projection = known.project(steady_plan(0))
  expect (projection.risk, projection.cost.flood) == (0, 1_040_000)
  expect projection.damage_done == 1_040_000
}

test "the damage that's done counts just the hours that have passed" {
  weather = burst(5, 8, side: 1_500)
  (now, done) = each((0, 0), (6, 1_040_000), (12, 1_120_000))
  known = Briefing {
    ledger: Ledger().run_until(now, steady_plan(0), weather),
    forecasts: forecasts_with(20, weather),
  }

  projection = known.project(steady_plan(0))
  expect (projection.damage_done, projection.cost.flood) == (done, 1_120_000)
}

test "in Agnes, each forecast is priced with the planned warning, and the risk stays" {
  (warning, flood, false_alarm) =
    each((none, 8_344_560, 0), (some(8), 7_897_060, 14_400), (some(10), 8_074_560, 12_000))
  projection = Drill(agnes).latest_briefing().project(warning_at(warning))
  expect projection.risk == 18 and projection.cost == Cost { flood, water: 0, false_alarm }
}

test "a warning that was given is priced whatever the plan says, and so is the damage done" {
  drill = kept_to(agnes, warning_at(11), watches: 15)
  projection = drill.latest_briefing().project(warning_at(each(none, some(0), some(17))))
  expect projection.cost == Cost { flood: 15_645_760, water: 0, false_alarm: 0 }
  unwarned = 1_000_000 + 400 * drill.ledger.floodwater()
  expect projection.damage_done == unwarned - 4 * 50_000
}
