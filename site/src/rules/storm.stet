// A storm's hidden truth, and the forecasts that are issued as it comes.
//
// The forecasts aren't the truth with noise added, or their middle would give it away. The
// forecasters' best guess takes a random step in each watch, and the truth is wherever that walk
// ends. So it's about as likely to be at the edge of the fan as at any other place in it.
import random { Rng }
import ./briefing { Forecasts, forecast_count }
import ./dam { Hour, Rivers }
import ./ledger { Weather }
import ./runoff { Traits, most_extreme, weather_of, whole_flow }
import ./schedule { hour_count, hours_per_watch, watch_count }

// These cut a bell curve into twenty equally likely parts.
const leanings: List<F64> = [
  -1.96, -1.44, -1.15, -0.93, -0.76, -0.60, -0.45, -0.32, -0.19, -0.06,
  0.06, 0.19, 0.32, 0.45, 0.60, 0.76, 0.93, 1.15, 1.44, 1.96,
]

// The watches by which a storm's timing and its amounts are all but known. The timing settles as
// the rain begins, since a forecast that was still wrong about it would miscount the rain that's
// left.
const timing_settles = 12.5
const amounts_settle = 15.5

// How one trait comes to be known. Each forecast keeps its own leaning from watch to watch.
type Walk { settles_at: F64, guesses: List<F64>, leanings: List<F64>, truth: F64 }
  claim @guesses.size == watch_count and @leanings.size == forecast_count

pub type Storm {
  size: Walk,
  lateness: Walk,
  length: Walk,
  second_burst: Walk,
  side_share: Walk,
  side_lead: Walk,
}

// The same number always gives the same storm.
pub fn Storm.new(number: Int) -> Storm {
  var rng = random.new(number)

  // The forecasts are numbered from the driest to the wettest.
  var size = Walk(amounts_settle, edit rng)
  size.leanings.sort()
  Storm {
    size,
    lateness: Walk(timing_settles, edit rng),
    length: Walk(timing_settles, edit rng),
    second_burst: Walk(amounts_settle, edit rng),
    side_share: Walk(amounts_settle, edit rng),
    side_lead: Walk(timing_settles, edit rng),
  }
}

pub fn Storm.truth(self) -> Weather { weather_of(@traits(walk => walk.truth)) }

// The forecasts that are issued once these hours have been seen.
pub fn Storm.forecasts(self, seen: [Hour]) -> Forecasts {
  require seen.size < hour_count

  // Every forecast agrees with what has been measured.
  claim every forecast in result {
    every at, hour in seen {
      forecast[at] == Rivers { inflow: hour.inflow, side: hour.side }
    }
  }

  watch = seen.size / hours_per_watch
  List.filled_by(forecast_count, i => joined_to_gauges(weather_of(@foreseen(watch, i)), seen))
}

// The storm as one of this watch's forecasts has it.
fn Storm.foreseen(self, watch: Int, forecast: Int) -> Traits {
  @traits(walk => walk.guesses[watch] + doubt(watch, walk.settles_at) * walk.leanings[forecast])
}

// Says that the forecasters of two storms believe the same in this watch. It leaves out the truth,
// and the guesses of every other watch.
pub spec fn look_alike(a: Storm, b: Storm, watch: Int) -> Bool {
  walks_meet(a.size, b.size, watch)
    and walks_meet(a.lateness, b.lateness, watch)
    and walks_meet(a.length, b.length, watch)
    and walks_meet(a.second_burst, b.second_burst, watch)
    and walks_meet(a.side_share, b.side_share, watch)
    and walks_meet(a.side_lead, b.side_lead, watch)
}

spec fn walks_meet(a: Walk, b: Walk, watch: Int) -> Bool {
  identical(a.settles_at, b.settles_at)
    and identical(a.leanings, b.leanings)
    and identical(a.guesses.get(watch), b.guesses.get(watch))
}

// Neither the truth nor a later guess can change the forecasts.
pub proof fn forecasts_ignore_the_future(a: Storm, b: Storm, seen: [Hour]) {
  require seen.size < hour_count and look_alike(a, b, seen.size / hours_per_watch)
  claim a.forecasts(seen) == b.forecasts(seen)
}

fn Storm.traits(self, value: fn(Walk) -> F64) -> Traits {
  Traits {
    size: value(@size),
    lateness: value(@lateness),
    length: value(@length),
    second_burst: value(@second_burst),
    side_share: value(@side_share),
    side_lead: value(@side_lead),
  }
}

// The share of Monday's uncertainty that's left in a watch. Some stays to the end.
fn doubt(watch: Int, settles_at: F64) -> F64 { max(1.0 - (F64(watch) / settles_at).pow(1.6), 0.06) }

fn Walk.new(settles_at: F64, edit rng: Rng) -> Walk {
  var guess = 0.3 * rng.normal(), guesses = List<F64>()
  for watch in 0..watch_count {
    (before, after) = (doubt(watch, settles_at), doubt(watch + 1, settles_at))
    guess = leaving_room(guess, before)
    guesses.push(guess)

    // Each step's variance is the variance that the forecasts lose.
    guess += (before * before - after * after).sqrt() * rng.normal()
  }

  Walk {
    settles_at,
    guesses,
    leanings: rng.sample(leanings, forecast_count),
    truth: leaving_room(guess + doubt(watch_count, settles_at) * rng.normal(), 0.0),
  }
}

// Holds a guess far enough from the extremes that its whole fan fits between them.
fn leaving_room(guess: F64, spread: F64) -> F64 {
  limit = most_extreme - 2.0 * spread
  guess.clamp(-limit, limit)
}

// Replaces a forecast's past with what was measured, and lets its latest error fade from there.
fn joined_to_gauges(forecast: Weather, seen: [Hour]) -> Weather {
  latest = seen.last() else return forecast
  expected = forecast[seen.size - 1]
  List.filled_by(hour_count, at => {
    if seen.get(at) is some(hour) { return Rivers { inflow: hour.inflow, side: hour.side } }
    weight = (F64(seen.size - 1 - at) / 2.5).exp()
    Rivers {
      inflow: whole_flow(F64(forecast[at].inflow) + weight * F64(latest.inflow - expected.inflow)),
      side: whole_flow(F64(forecast[at].side) + weight * F64(latest.side - expected.side)),
    }
  })
}
