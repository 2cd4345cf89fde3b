fn steady_weather(inflow: Int, side: Int) -> Weather {
  List.filled(hour_count, Rivers { inflow, side })
}

test "each watch's gates stay open for its six hours" {
  var plan = steady_plan(0)
  plan[1] = 2
  ledger = Ledger().run_until(13, plan, steady_weather(100, 0))
  expect ledger.hours.map(hour => hour.released)
    == [0, 0, 0, 0, 0, 0, 400, 400, 400, 400, 400, 400, 0]
  expect (ledger.inflow(), ledger.released(), ledger.stored) == (1_300, 2_400, 112_900)
}

test "a shut dam fills, spills and floods the town" {
  // There's room for six hours of this inflow, so the other four spill.
  ledger = Ledger().run_until(10, steady_plan(0), steady_weather(1_000, 650))
  expect (ledger.stored, ledger.spilled(), ledger.floodwater()) == (120_000, 4_000, 1_000)
}

test "stopping on the way changes nothing" (gates: Gates, inflow: u16, pause: schedule.Watch) {
  (plan, weather) = (steady_plan(gates), steady_weather(inflow, 40))
  paused = Ledger().run_until(pause * hours_per_watch, plan, weather)
  expect paused.run_until(hour_count, plan, weather)
    == Ledger().run_until(hour_count, plan, weather)
}
