import ./ledger { Ledger, steady_plan }
import ./samples { agnes, bram, cora, dev, edda, finn }

fn issued_at(storm: Storm, hour: Int) -> Forecasts {
  storm.forecasts(Ledger().run_until(hour, steady_plan(0), storm.truth()).hours)
}

fn volume(weather: Weather) -> Int { weather.sum(rivers => rivers.inflow) }

fn width(forecasts: Forecasts) -> Int {
  volumes = forecasts.map(volume).sorted()
  volumes[19] - volumes[0]
}

fn narrows_each_day(number: Int) -> Bool {
  storm = Storm(number)
  widths = [0, 24, 48, 72, 96].map(hour => width(issued_at(storm, hour)))
  widths[0] > widths[1] > widths[2] > widths[3] > widths[4]
}

test "the fan is narrower on each day than on the day before" (number: u16) {
  expect narrows_each_day(number)
}

test "the fan narrows even when the rain comes early" {
  expect [7, 622, 3671, 7335].all(narrows_each_day)
}

test "an ordinary storm is three days away, and over by the end" {
  weather = weather_of(Traits {})
  expect weather[48] == Rivers { inflow: 100, side: 60 }
  expect weather[75].inflow > 2_000 and weather[119].inflow < 150

  // That's 12,000 ML in dry weather, and 50,000 from the storm.
  expect (volume(weather) - 62_000).abs() < 200
}

test "every forecast agrees with the hours that have been seen" {
  storm = Storm(7)
  for forecast in issued_at(storm, 78) { expect forecast[..78] == storm.truth()[..78] }
}

test "the truth falls in each third of the fan about as often" {
  hour = each(0..watch_count) * hours_per_watch
  var thirds = [0, 0, 0]
  for number in 0..300 {
    storm = Storm(number)
    (real, fan) = (volume(storm.truth()), issued_at(storm, hour).map(volume))

    // Once the storm has passed, many forecasts tie with the truth. It takes any place among them.
    place = fan.count(it => it < real) + number % (fan.count(it => it == real) + 1)
    thirds[place / 7] += 1
  }

  expect thirds.all(count => 75 <= count <= 125)
}

fn walks(storm: Storm) -> List<Walk> {
  [storm.size, storm.lateness, storm.length, storm.second_burst, storm.side_share, storm.side_lead]
}

// The proof takes the guesses as given. One that had peeked would be closer than its fan admits.
test "in every watch, each guess is as far from the truth as its doubt says" {
  storms = List.filled_by(2_000, number => walks(Storm(number + 1)))
  for which in 0..6 {
    for watch in 0..watch_count {
      misses = storms.map(storm => {
        walk = storm[which]
        (walk.truth - walk.guesses[watch]) / doubt(watch, walk.settles_at)
      })

      // Early misses are a little under one, since the walk is kept away from the extremes.
      expect 0.8 < (misses.sum(miss => miss * miss) / 2_000.0).sqrt() < 1.1
      expect (misses.sum() / 2_000.0).abs() < 0.1
    }
  }
}

// The proof takes the fan as given too. If that had peeked, a forecast's leaning would be a clue.
test "no forecast's leaning tells which way the truth lies" {
  storms = List.filled_by(2_000, number => walks(Storm(number + 1)))
  for which in 0..6 {
    for forecast in 0..forecast_count {
      leaned = storms.map(storm => storm[which].leanings[forecast])
      for watch in 0..watch_count {
        misses = storms.map(storm => storm[which].truth - storm[which].guesses[watch])
        expect are_unrelated(leaned, misses)
      }
    }
  }
}

// A leaning that's the same in every storm tells nothing, and nor does a correlation this small.
fn are_unrelated(a: [F64], b: [F64]) -> Bool {
  a.min() == a.max() or covariance(a, b).abs() < 0.1 * (covariance(a, a) * covariance(b, b)).sqrt()
}

fn covariance(a: [F64], b: [F64]) -> F64 {
  count = F64(a.size)
  (List.filled_by(a.size, i => a[i] * b[i]).sum() - a.sum() * b.sum() / count) / count
}

// The true storm's inflow and side river, and the inflow of all its forecasts together.
fn fingerprint(number: Int) -> (Int, Int, Int) {
  storm = Storm(number)
  issued = List.filled_by(watch_count, watch => issued_at(storm, watch * hours_per_watch))
  (volume(storm.truth()), storm.truth().sum(it => it.side), issued.sum(fan => fan.sum(volume)))
}

// A save and the logbook know a storm only by its number, so a number has to keep its storm. These
// were recorded from the code.
test fingerprint {
  agnes => (81_089, 18_843, 26_546_326)
  bram  => (40_026, 12_309, 20_534_646)
  cora  => (70_358, 18_382, 26_245_654)
  dev   => (57_724, 14_012, 25_682_588)
  edda  => (102_881, 23_591, 34_176_995)
  finn  => (31_101, 11_341, 16_696_312)
  9_999 => (23_607, 8_702, 15_025_391)
}

fn divert(edit walk: Walk, from: Int) {
  for watch in from..watch_count { walk.guesses[watch] += 1.0 }
  walk.truth += 1.0
}

test "no watch's forecasts give away the truth, or a later guess" {
  (number, watch) = (each(7, bram, agnes), each(0..watch_count))
  storm = Storm(number)
  seen = Ledger().run_until(watch * hours_per_watch, steady_plan(0), storm.truth()).hours
  var other = Storm(number)
  divert(edit other.size, watch + 1)
  divert(edit other.lateness, watch + 1)
  divert(edit other.length, watch + 1)
  divert(edit other.second_burst, watch + 1)
  divert(edit other.side_share, watch + 1)
  divert(edit other.side_lead, watch + 1)
  expect other.truth() != storm.truth()
  expect other.forecasts(seen) == storm.forecasts(seen)
}
