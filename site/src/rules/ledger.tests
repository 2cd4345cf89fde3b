import ./samples { burst, warning_at }

fn steady_weather(inflow: Int, side: Int) -> Weather {
  List.filled(hour_count, Rivers { inflow, side })
}

test "each watch's gates stay open for its six hours" {
  var plan = steady_plan(0)
  plan.openings[1] = 2
  ledger = Ledger().run_until(13, plan, steady_weather(100, 0))
  expect ledger.hours.map(hour => hour.released)
    == [0, 0, 0, 0, 0, 0, 400, 400, 400, 400, 400, 400, 0]
  expect (ledger.inflow(), ledger.released(), ledger.stored) == (1_300, 2_400, 112_900)
}

test "a shut dam fills, spills and floods the town" {
  // There's room for six hours of this inflow, so the other four spill.
  ledger = Ledger().run_until(10, steady_plan(0), steady_weather(1_000, 650))
  expect (ledger.stored, ledger.spilled(), ledger.floodwater()) == (120_000, 4_000, 1_000)
}

test "the side river is blamed only for its own flow above the banks, hour by hour" {
  var weather = steady_weather(0, 0)
  for at, side in [1_399, 1_400, 1_401, 1_700] { weather[at].side = side }
  ledger = Ledger().run_until(hour_count, steady_plan(1), weather)
  expect (ledger.side_floodwater(), ledger.floodwater()) == (301, 199 + 200 + 201 + 500)
}

test "stopping on the way changes nothing" (
  gates: Gates,
  inflow: u16,
  pause: Watch,
  warning: Watch?,
) {
  (plan, weather) = (warning_at(warning, gates: gates), steady_weather(inflow, 40))
  paused = Ledger().run_until(pause * hours_per_watch, plan, weather)
  expect paused.run_until(hour_count, plan, weather)
    == Ledger().run_until(hour_count, plan, weather)
}

test "a warning is given with its watch, and then can't be moved or called off" (later: Watch?) {
  dry = burst(0, 0)
  expect Ledger().run_until(12, warning_at(2), dry).warning is none
  warned = Ledger().run_until(18, warning_at(2), dry)
  expect warned.warning == 2 and warned.standing_warning(later) == 2
  expect warned.run_until(hour_count, warning_at(later), dry).warning == 2
}

test "no warning is given in the past" {
  ledger = Ledger().run_until(12, steady_plan(0), burst(0, 0))
  expect ledger.standing_warning(1) is none and ledger.standing_warning(2) == 2
  expect ledger.run_until(hour_count, warning_at(1), burst(0, 0)).warning is none
}

test "a warning is given as the flood begins, and not an hour after" {
  expect Ledger().run_until(18, warning_at(2), burst(12, 13, side: 1_401)).warning == 2
  expect Ledger().run_until(18, warning_at(2), burst(11, 12, side: 1_400)).warning == 2
  expect Ledger().run_until(18, warning_at(2), burst(11, 12, side: 1_401)).warning is none
}
