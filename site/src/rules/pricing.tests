import ./ledger { Ledger, steady_gates, steady_plan }
import ./samples { burst, forecasts_with }

test "a price counts a flood that's over, and evacuates the town only once" {
  known = Briefing {
    ledger: Ledger().run_until(6, steady_plan(1), burst(5, 6, side: 1_300)),
    forecasts: forecasts_with(3, burst(119, 120, side: 1_450)),
  }

  // Every forecast has the 100 ML that flooded and the 1,200 that were released. Three add 50 ML.
  expect best_prices(known, steady_gates(0)).quiet.total
    == 20 * (1_000_000 + 100 * 400 + 1_200 * 200) + 3 * 50 * 400
}
