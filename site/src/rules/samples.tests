// Weather that's simple enough to work through by hand.
import ./briefing { Forecasts, forecast_count }
import ./dam { Gates, Rivers }
import ./ledger { Plan, Weather, steady_gates }
import ./schedule { Watch, hour_count }

// The rivers run for the hours `from..to`, and are dry otherwise.
pub fn burst(from: Int, to: Int, inflow: Int = 0, side: Int = 0) -> Weather {
  List.filled_by(hour_count, at => if from <= at < to {
    Rivers { inflow, side }
  } else {
    Rivers { inflow: 0, side: 0 }
  })
}

// The first `count` forecasts have this weather, and the others are dry.
pub fn forecasts_with(count: Int, weather: Weather) -> Forecasts {
  List.filled_by(forecast_count, i => if i < count { weather } else { burst(0, 0) })
}

pub fn warning_at(watch: Watch?, gates: Gates = 0) -> Plan {
  Plan { openings: steady_gates(gates), warning: watch }
}
