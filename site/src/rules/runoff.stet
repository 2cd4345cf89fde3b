// A made-up catchment, which turns a few numbers about a storm into river flows.
import ./dam { Flow, Rivers }
import ./ledger { Weather }
import ./schedule { hour_count }

const dry_inflow = 100.0
const dry_side = 60.0
const hours_between_bursts = 17.0

// No trait is further from the ordinary than this, where the smallest storm brings no rain at all.
pub const most_extreme = 2.5

// Each trait is in standard deviations from an ordinary storm's.
pub data Traits {
  size: F64 = 0.0,
  lateness: F64 = 0.0,
  length: F64 = 0.0,
  second_burst: F64 = 0.0,
  side_share: F64 = 0.0,
  side_lead: F64 = 0.0,
}

// One river's response to the rain. `rise` is the hours from its first stirring to its peak.
type Surge { volume: F64, peak_hour: F64, rise: F64, second_share: F64 }

pub fn weather_of(traits: Traits) -> Weather {
  main = Surge {
    volume: 50_000.0 + 20_000.0 * traits.size,
    peak_hour: 75.0 + 4.5 * traits.lateness,
    rise: 11.0 * (0.12 * traits.length).exp(),
    second_share: (0.12 + 0.14 * traits.second_burst).clamp(0.0, 0.5),
  }

  // The side valley is small and steep, so its river usually peaks first.
  side = Surge {
    ..main,
    volume: main.volume * 0.15 * (0.22 * traits.side_share).exp(),
    peak_hour: main.peak_hour - 5.0 - 2.5 * traits.side_lead,
    rise: main.rise * 0.7,
  }

  List.filled_by(hour_count, at => Rivers {
    inflow: whole_flow(dry_inflow + main.flow(F64(at))),
    side: whole_flow(dry_side + side.flow(F64(at))),
  })
}

pub fn whole_flow(flow: F64) -> Flow { flow.round().to_int_clamped(0, Int.max_value()) }

fn Surge.flow(self, hour: F64) -> F64 {
  first = (1.0 - @second_share) * @pulse(hour)
  second = @second_share * @pulse(hour - hours_between_bursts)
  @volume * (first + second)
}

// This gamma curve rises quickly and falls slowly. The last division makes its area one.
fn Surge.pulse(self, hour: F64) -> F64 {
  age = 1.0 + (hour - @peak_hour) / @rise
  if age <= 0.0 { return 0.0 }
  age * age * age * age * (4.0 * (1.0 - age)).exp() / (1.28 * @rise)
}
