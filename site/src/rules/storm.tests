import ./ledger { Ledger, steady_plan }

fn issued_at(storm: Storm, hour: Int) -> Forecasts {
  storm.forecasts(Ledger().run_until(hour, steady_plan(0), storm.truth()).hours)
}

fn volume(weather: Weather) -> Int { weather.sum(rivers => rivers.inflow) }

fn width(forecasts: Forecasts) -> Int {
  volumes = forecasts.map(volume).sorted()
  volumes[19] - volumes[0]
}

fn narrows_each_day(number: Int) -> Bool {
  storm = Storm(number)
  widths = [0, 24, 48, 72].map(hour => width(issued_at(storm, hour)))
  widths[0] > widths[1] > widths[2] > widths[3]
}

test "the fan is narrower on each of the first four days" (number: u16) {
  expect narrows_each_day(number)
}

test "the fan narrows even when the rain comes early" {
  expect [7, 622, 3671, 7335].all(narrows_each_day)
}

test "an ordinary storm is three days away, and over by the end" {
  weather = weather_of(Traits {})
  expect weather[48] == Rivers { inflow: 100, side: 60 }
  expect weather[75].inflow > 2_000 and weather[119].inflow < 150

  // That's 12,000 ML in dry weather, and 50,000 from the storm.
  expect (volume(weather) - 62_000).abs() < 200
}

test "every forecast agrees with the hours that have been seen" {
  storm = Storm(7)
  for forecast in issued_at(storm, 78) { expect forecast[..78] == storm.truth()[..78] }
}

test "the truth falls in each third of the fan about as often" {
  for hour in [0, 48] {
    var thirds = [0, 0, 0]
    for number in 0..300 {
      storm = Storm(number)
      real = volume(storm.truth())
      thirds[issued_at(storm, hour).count(forecast => volume(forecast) < real) / 7] += 1
    }

    expect thirds.all(count => 75 <= count <= 125)
  }
}

fn divert(edit walk: Walk, from: Int) {
  for watch in from..watch_count { walk.guesses[watch] += 1.0 }
  walk.truth += 1.0
}

test "no watch's forecasts give away the truth, or a later guess" {
  (number, watch) = (each(7, 22, 28), each(0..watch_count))
  storm = Storm(number)
  seen = Ledger().run_until(watch * hours_per_watch, steady_plan(0), storm.truth()).hours
  var other = Storm(number)
  divert(edit other.size, watch + 1)
  divert(edit other.lateness, watch + 1)
  divert(edit other.length, watch + 1)
  divert(edit other.second_burst, watch + 1)
  divert(edit other.side_share, watch + 1)
  divert(edit other.side_lead, watch + 1)
  expect other.truth() != storm.truth()
  expect other.forecasts(seen) == storm.forecasts(seen)
}
