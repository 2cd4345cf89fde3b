// The stated risk, with a bar for each forecast so that it can be counted by eye.
import ../rules/briefing { Future, Projection, forecast_count }
import ../rules/dam { bank_limit }
import ../words
import ./gauge { Gauge }

// The `spotlight` is the forecast that's being pointed at, which the charts pick out.
pub view Risk(now: Int, projection: Projection, edit spotlight: Int?, is_advised: Bool = false) {
  <div class="risk" class.clear={projection.risk == 0} role="status">
    <strong>"{projection.risk} of {forecast_count}"</strong>
    <span>
      if projection.risk == 1 { " forecasts floods" } else { " forecasts flood" }
      " the town from here on, under {words.whose(is_advised)} plan"
    </span>
  </div>
  <div class="peaks" on.pointerleave={@spotlight = none}>
    for i, future in projection.futures key i {
      <button
        class="plain peak"
        class.floods={future.floods}
        aria-label={story(i, future, now)}
        data-tip={story(i, future, now)}
        on.pointerenter={@spotlight = i}
        on.focus={@spotlight = i}
        on.blur={@spotlight = none}
      >
        // The banks are halfway up.
        <i style.height="{min(peak(future, now) * 50 / bank_limit, 100)}%"></i>
      </button>
    }
  </div>
  <dl class="figures expected">
    <div>
      <dt>"Average flood damage"</dt><dd class="flood">{words.dollars(projection.cost.flood)}</dd>
      if projection.damage_done > 0 {
        <dd class="done">"{words.dollars(projection.damage_done)} already done"</dd>
      }
    </div>
    <div>
      <dt>"Average summer water lost"</dt>
      <dd class="summer">{words.dollars(projection.cost.water)}</dd>
    </div>
    // Once the town has flooded, no warning can be a false alarm.
    if projection.damage_done == 0 {
      <div>
        <dt>"False alarms"</dt>
        <dd class="false-alarm">{words.dollars(projection.cost.false_alarm)}</dd>
      </div>
    }
  </dl>
}

fn peak(future: Future, now: Int) -> Int {
  Gauge.town.headline(Gauge.town.readings(future.ledger)[now + 1..])
}

fn story(index: Int, future: Future, now: Int) -> Text {
  outcome = if future.floods { "floods the town" } else { "stays in its banks" }
  "Forecast {index + 1}: the river {outcome} at {peak(future, now).with_commas()} ML/h, "
    + "and the reservoir ends {words.percent_full(future.ledger.stored)} full."
}
