import ./ledger { Ledger }
import ./samples { burst, forecasts_with }

test "the search prices a flood that's over, and evacuates the town only once" {
  known = Briefing {
    ledger: Ledger().run_until(6, steady_plan(1), burst(5, 6, side: 1_300)),
    forecasts: forecasts_with(3, burst(119, 120, side: 1_450)),
  }

  // Every forecast has the 100 ML that flooded and the 1,200 that were released. Three add 50 ML.
  expect total_cost(known, steady_plan(0))
    == 20 * (1_000_000 + 100 * 400 + 1_200 * 200) + 3 * 50 * 400
}

test "polishing shuts the gates that aren't needed, apart from this watch's" {
  known = Briefing { ledger: Ledger(), forecasts: forecasts_with(0, burst(0, 0)) }
  expect polished(known, steady_plan(1))
    == List.filled_by(20, watch => if watch == 0 { 1 } else { 0 })
}
