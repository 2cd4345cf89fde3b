// What each chart measures, and how its readings become lines and captions.
import ../rules/dam { Hour, capacity }
import ../rules/ledger { Ledger, starting_amount }
import ../words

pub table Gauge | title: Str                | unit: Str {
  inflow        | "Inflow to the reservoir" | " ML/h"
  side          | "Side river"              | " ML/h"
  reservoir     | "Reservoir"               | " full"
  town          | "River at the town"       | " ML/h"
}

// The reading once `time` hours have passed. A flow is that of the hour that has just ended.
pub fn Gauge.reading(self, hours: [Hour], time: Int) -> Int {
  if self == :reservoir and time == 0 { return starting_amount }
  hour = hours[max(time - 1, 0)]
  match self {
    :inflow => hour.inflow
    :side => hour.side
    :reservoir => hour.stored
    :town => hour.at_town()
  }
}

pub fn Gauge.readings(self, ledger: Ledger) -> List<Int> {
  if ledger.hours.is_empty() { return [] }
  List.filled_by(ledger.hours.size + 1, time => @reading(ledger.hours, time))
}

pub fn Gauge.figure(self, reading: Int) -> Text {
  if self == :reservoir { words.percent_full(reading) } else { reading.with_commas() }
}

// The lowest and highest of some readings, as in "300 to 1,200 ML/h".
pub fn Gauge.span(self, readings: [Int]) -> Text {
  (low, high) = (@figure(readings.min() else 0), @figure(readings.max() else 0))
  if low == high { "{low}{@unit}" } else { "{low} to {high}{@unit}" }
}

// The reading that sums up a line, which is a river's peak or the reservoir's last level.
pub fn Gauge.headline(self, readings: [Int]) -> Int {
  (if self == :reservoir { readings.last() } else { readings.max() }) else 0
}

pub data Scale { low: Int, high: Int, step: Int }

// Scales change only when a line wouldn't fit, so that the fan can be seen to narrow. The worst
// forecasts may run off the top of the town's chart, which would otherwise flatten its banks.
pub fn Gauge.scale(self, measured: [Int], fan: [List<Int>]) -> Scale {
  all = fan.flat_map(line => line) + measured
  match self {
    :inflow => flow_scale(all, 6_000, 2_000)
    :side => flow_scale(all, 2_000, 1_000)
    :town => flow_scale(measured, 3_000, 1_000)
    :reservoir => {
      quarter = capacity / 4
      Scale {
        low: min((all.min() else 0) / quarter, 2) * quarter,
        high: capacity * 11 / 10,
        step: quarter,
      }
    }
  }
}

fn flow_scale(readings: [Int], usual: Int, step: Int) -> Scale {
  high = max(usual, (readings.max() else 0).ceil_div(500) * 500)
  Scale { low: 0, high, step: step * high.ceil_div(4 * step) }
}

pub fn Scale.percent_up(self, reading: Int) -> F64 {
  F64(reading - @low) * 100.0 / F64(@high - @low)
}

// An SVG path in the chart's own units. SVG's y runs downward, so the readings are negated.
pub fn path(readings: [Int]) -> Text {
  var text = "M"
  for time, reading in readings { text += " {time},{-reading}" }
  text
}
