// The stack of charts that follows the water from the hills to the town, on one axis of time.
import ../rules/briefing { Projection }
import ../rules/dam { bank_limit, capacity }
import ../rules/ledger { Ledger, starting_amount }
import ../rules/schedule { hour_count }
import ../words
import ./gauge { Gauge, Scale, path }

// The gate plan goes between the weather and what comes of it.
const weather: List<Gauge> = [:inflow, :side]
const results: List<Gauge> = [:reservoir, :town]

// The projection starts at the hour `now`. In the review, `measured` goes on beyond that. The
// children are the gate plan, and a `toolbar` holds any controls that go just above it.
pub view Charts(
  now: Int,
  measured: Ledger,
  projection: Projection,
  spotlight: Int?,
  children: view(),
  toolbar: view() = view() {},
) {
  var pointed_at: Int? = none
  live on_axis = @pointed_at else max(now, 1)

  fn press(event: KeyEvent) {
    time = time_for_key(event.key, @on_axis) else return
    event.prevent_default()
    @pointed_at = time.clamp(1, hour_count)
  }

  // The toolbar isn't on the axis of time, so the captions sum up the week while it's being used.
  fn point_at_no_hour(event: PointerEvent) {
    event.stop_propagation()
    @pointed_at = none
  }

  <div
    class="charts"
    on.pointermove={
      @pointed_at = (event.x / event.width * F64(hour_count)).round().to_int_clamped(1, hour_count)
    }
    on.pointerleave={@pointed_at = none}
  >
    <div
      class="days"
      role="slider"
      tabindex="0"
      aria-label="Hour to read the charts at"
      aria-valuemin="1"
      aria-valuemax={hour_count}
      aria-valuenow={@on_axis}
      aria-valuetext={words.moment(@on_axis)}
      on.focus={@pointed_at = @on_axis}
      on.blur={@pointed_at = none}
      on.keydown={press(event)}
    >
      for hour in 0..hour_count by 24 { <span>{words.day(hour)}</span> }
    </div>
    for each in weather {
      <Chart
        gauge={each}
        now={now}
        measured={measured}
        projection={projection}
        spotlight={spotlight}
        pointed_at={@pointed_at}
      />
    }
    <div class="toolbar" on.pointermove={point_at_no_hour(event)}>toolbar()</div>
    children()
    for each in results {
      <Chart
        gauge={each}
        now={now}
        measured={measured}
        projection={projection}
        spotlight={spotlight}
        pointed_at={@pointed_at}
      />
    }
  </div>
}

fn time_for_key(key: Str, time: Int) -> Int? {
  match key {
    "ArrowRight" | "ArrowUp" => time + 1
    "ArrowLeft" | "ArrowDown" => time - 1
    "Home" => 1
    "End" => hour_count
    else => none
  }
}

view Chart(
  gauge: Gauge,
  now: Int,
  measured: Ledger,
  projection: Projection,
  spotlight: Int?,
  pointed_at: Int?,
) {
  live line = gauge.readings(measured)
  live fan = projection.futures.map(future => gauge.readings(future.ledger))
  live scale = gauge.scale(@line, @fan)

  <figure class="chart chart-{gauge.name}">
    <figcaption>
      <b>{gauge.title}</b>
      <span class="readout">{caption(gauge, now, @line, @fan, pointed_at)}</span>
    </figcaption>
    <div class="plot">
      <div class="past" style.width="{percent_across(now)}%"></div>
      if gauge == :inflow { <Legend/> }
      <Rulings gauge={gauge} scale={@scale}/>
      <svg
        viewBox="0 {-@scale.high} {hour_count} {@scale.high - @scale.low}"
        preserveAspectRatio="none"
        aria-hidden="true"
      >
        // The driest forecast goes on top, so that lines aren't red until they part.
        for i, readings in reverse @fan key i {
          <path
            class="future"
            class.floods={projection.futures[i].floods}
            class.spotlit={spotlight == i}
            d={path(readings)}
          />
        }
        if not @line.is_empty() { <path class="measured" d={path(@line)}/> }
      </svg>
      if pointed_at is some(time) {
        <div class="cursor" style.left="{percent_across(time)}%"></div>
      }
    </div>
  </figure>
}

view Legend() {
  <ul class="legend">
    <li class="flood">"Forecast with a flood"</li>
    <li class="dry">"Forecast without one"</li>
    <li>"What really happened"</li>
  </ul>
}

view Rulings(gauge: Gauge, scale: Scale) {
  for i in 0..(scale.high - scale.low).ceil_div(scale.step) {
    reading = scale.low + i * scale.step
    <div class="tick" style.bottom="{scale.percent_up(reading)}%">
      <span>{gauge.figure(reading)}</span>
    </div>
  }
  if gauge == :town {
    <div class="mark banks" style.bottom="{scale.percent_up(bank_limit)}%">
      <span>"The town floods above {bank_limit.with_commas()}"</span>
    </div>
  } else if gauge == :reservoir {
    <div class="mark crest" style.bottom="{scale.percent_up(capacity)}%">
      <span>"Spills when full"</span>
      <span class="summer">"- - Summer needs {words.percent_full(starting_amount)}"</span>
    </div>
    <div class="mark summer" style.bottom="{scale.percent_up(starting_amount)}%"></div>
  }
}

fn percent_across(time: Int) -> F64 { F64(time) * 100.0 / F64(hour_count) }

// Gives the readings of the hour that's pointed at, or else sums up what's still to come.
fn caption(gauge: Gauge, now: Int, line: [Int], fan: [List<Int>], pointed_at: Int?) -> Text {
  if pointed_at is some(time) {
    forecast = "{words.moment(time)}: {gauge.span(fan.map(readings => readings[time]))}"
    if now < time < line.size { return "{forecast}, really {gauge.figure(line[time])}" }
    return forecast
  }

  lead = if gauge == :reservoir { "Ends" } else { "Peak ahead" }
  "{lead}: {gauge.span(fan.map(readings => gauge.headline(readings[now + 1..])))}"
}
