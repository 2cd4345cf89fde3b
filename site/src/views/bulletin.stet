// Puts the latest forecasts into words, and says how they've changed.
import ../rules/briefing { Briefing, forecast_count }
import ../rules/schedule { watch_count }
import ../words

// A shift in the average of less than this many megaliters isn't news.
const noticeable = 1_500

pub view Bulletin(briefings: List<Briefing>) {
  live latest = briefings[briefings.size - 1]

  <section class="panel bulletin" aria-label="Bulletin">
    <h2>"Forecast office, {words.moment(@latest.now())}"</h2>
    <p>
      "The five days should bring {range(@latest)} ML in all. "
      if briefings.size == 1 {
        "The storm is three days out, and could be almost anything."
      } else {
        "{trend(briefings[briefings.size - 2], @latest)} The first range was {range(briefings[0])}."
      }
    </p>
    <Funnel briefings={briefings}/>
  </section>
}

// A column of dots for each set of forecasts so far, which shows them closing in on the storm.
view Funnel(briefings: List<Briefing>) {
  live columns = briefings.map(totals)
  live top = (@columns.flat_map(column => column).max() else 0) + 5_000

  <svg
    class="funnel"
    viewBox="-0.5 {-@top} {watch_count} {@top}"
    preserveAspectRatio="none"
    aria-hidden="true"
  >
    for watch, column in @columns key watch {
      <path d={column.map(total => "M{watch},{-total}h0").join(" ")}/>
    }
  </svg>
  <small class="faint">"A dot for each forecast's total, with a new column every six hours."</small>
}

fn totals(known: Briefing) -> List<Int> {
  known.forecasts.map(forecast => forecast.sum(rivers => rivers.inflow))
}

fn range(known: Briefing) -> Text {
  rounded = totals(known).sorted().map(total => ((total + 500) / 1_000 * 1_000).with_commas())
  (least, most) = (rounded[0], rounded[forecast_count - 1])
  if least == most { "about {least}" } else { "{least} to {most}" }
}

fn trend(earlier: Briefing, latest: Briefing) -> Str {
  shift = (totals(latest).sum() - totals(earlier).sum()) / forecast_count
  if shift.abs() < noticeable { return "The middle has hardly moved." }
  if shift > 0 { "That's wetter than six hours ago." } else { "That's drier than six hours ago." }
}
