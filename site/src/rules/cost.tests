import ./drill { Drill }
import ./samples { agnes, burst, finn, kept_to, warning_at }

// The flooding, the notice and the whole bill.
fn ending(drill: Drill) -> (Int, Int, Int) {
  ledger = drill.ledger
  (ledger.floodwater(), Outcome(ledger).notice(ledger.warning), cost_of(ledger).total())
}

test "each hour of notice, up to ten, takes $50,000 off Agnes's flood" {
  expect dry_hours(kept_to(agnes, warning_at(none)).ledger.hours) == 70
  expect ending(kept_to(agnes, warning_at(none))) == (36_868, 0, 15_747_200)
  expect ending(kept_to(agnes, warning_at(11))) == (36_868, 4, 15_547_200)
  expect ending(kept_to(agnes, warning_at(10))) == (36_868, 10, 15_247_200)
  expect ending(kept_to(agnes, warning_at(0))) == (36_868, 70, 15_247_200)
  expect ending(kept_to(agnes, warning_at(12))) == (36_868, 0, 15_747_200)
}

test "in storm 118, a warning halves a small flood, and saves nothing as a flood begins" {
  expect ending(kept_to(118, warning_at(12, gates: 2))) == (112, 10, 544_800)
  late = kept_to(118, warning_at(11))
  expect dry_hours(late.ledger.hours) == 66 and late.ledger.warning == 11
  expect ending(late) is (_, 0, 6_876_000)
}

test "a false alarm costs $2,000 for each hour to the end" {
  (watch, false_alarm) = each((0, 240_000), (8, 144_000), (19, 12_000))
  expect cost_of(kept_to(finn, warning_at(watch)).ledger)
    == Cost { flood: 0, water: 0, false_alarm }
}

test "a flood in the last hour makes any warning free" {
  ledger = Ledger().run_until(hour_count, warning_at(19), burst(119, 120, side: 1_401))
  expect cost_of(ledger) == Cost { flood: 750_400, water: 0, false_alarm: 0 }
}
