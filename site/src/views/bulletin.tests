import ../rules/ledger { Ledger }
import ../rules/samples { burst, forecasts_with }

fn with_storms(count: Int) -> Briefing {
  Briefing {
    ledger: Ledger(),
    forecasts: forecasts_with(count, burst(70, 80, inflow: 1_060, side: 500)),
  }
}

test "the range runs from the driest forecast's inflow to the wettest's" {
  expect range(with_storms(3)) == "0 to 11,000"
  expect range(with_storms(20)) == "about 11,000"
}

test "the trend follows the average" {
  expect trend(with_storms(3), with_storms(9)).contains("wetter")
  expect trend(with_storms(9), with_storms(3)).contains("drier")
  expect trend(with_storms(3), with_storms(4)).contains("hardly moved")
}
