// Puts the latest forecasts into words, and says how they've changed.
import ../rules/briefing { Briefing, forecast_count }
import ../words

// A shift in the average of less than this many megaliters isn't news.
const noticeable = 1_500

pub view Bulletin(briefings: List<Briefing>) {
  live latest = briefings[briefings.size - 1]

  <section class="panel bulletin" aria-label="Bulletin">
    <h2>"Forecast office, {words.moment(@latest.now())}"</h2>
    <p>
      "The five days should bring {range(@latest)} ML in all. "
      if briefings.size == 1 {
        "The storm is three days out, and could be almost anything."
      } else {
        "{trend(briefings[briefings.size - 2], @latest)} The first range was {range(briefings[0])}."
      }
    </p>
  </section>
}

fn totals(known: Briefing) -> List<Int> {
  known.forecasts.map(forecast => forecast.sum(rivers => rivers.inflow))
}

fn range(known: Briefing) -> Text {
  rounded = totals(known).sorted().map(total => ((total + 500) / 1_000 * 1_000).with_commas())
  (least, most) = (rounded[0], rounded[forecast_count - 1])
  if least == most { "about {least}" } else { "{least} to {most}" }
}

fn trend(earlier: Briefing, latest: Briefing) -> Str {
  shift = (totals(latest).sum() - totals(earlier).sum()) / forecast_count
  if shift.abs() < noticeable { return "The middle has hardly moved." }
  if shift > 0 { "That's wetter than six hours ago." } else { "That's drier than six hours ago." }
}
