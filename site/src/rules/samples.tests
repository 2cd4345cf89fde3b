// What the tests share: the named storms, drills that have been played, and weather that's simple
// enough to work through by hand.
import ./briefing { Briefing, Forecasts, forecast_count }
import ./dam { Gates, Rivers }
import ./drill { Drill, StormNumber }
import ./ledger { Ledger, Plan, Weather, steady_gates }
import ./schedule { Watch, hour_count, watch_count }

pub const agnes = 28
pub const bram = 22
pub const cora = 23
pub const dev = 36
pub const edda = 8
pub const finn = 35

// This is the order in which the page lists them.
pub const named_storms: List<StormNumber> = [agnes, bram, cora, dev, edda, finn]

// A drill after this many watches, each committed with the plan that `draw` gave then.
pub fn played(number: StormNumber, draw: fn(Drill) -> Plan, watches: Int = watch_count) -> Drill {
  var drill = Drill(number)
  for _ in 0..watches { drill.commit(draw(drill)) }
  drill
}

pub fn kept_to(number: StormNumber, plan: Plan, watches: Int = watch_count) -> Drill {
  played(number, _ => plan, watches: watches)
}

pub fn as_advised(number: StormNumber) -> Drill {
  played(number, drill => drill.advice().best.plan)
}

// The rivers run for the hours `from..to`, and are dry otherwise.
pub fn burst(from: Int, to: Int, inflow: Int = 0, side: Int = 0) -> Weather {
  List.filled_by(hour_count, at => if from <= at < to {
    Rivers { inflow, side }
  } else {
    Rivers { inflow: 0, side: 0 }
  })
}

// The first `count` forecasts have this weather, and the others are dry.
pub fn forecasts_with(count: Int, weather: Weather) -> Forecasts {
  List.filled_by(forecast_count, i => if i < count { weather } else { burst(0, 0) })
}

// Monday's briefing, in which the first `count` forecasts have this weather.
pub fn at_start(count: Int, weather: Weather) -> Briefing {
  Briefing { ledger: Ledger(), forecasts: forecasts_with(count, weather) }
}

pub fn warning_at(watch: Watch?, gates: Gates = 0) -> Plan {
  Plan { openings: steady_gates(gates), warning: watch }
}

// A gate plan as a digit for each watch.
pub fn digits(openings: [Int]) -> Text { openings.map(it => "{it}").join("") }
