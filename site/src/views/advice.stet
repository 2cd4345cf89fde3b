// The adviser keeps quiet until it's asked, so that the trainee can decide first.
import ../rules/briefing { forecast_count }
import ../session
import ../words

pub view AdvicePanel() {
  var is_asked = false

  <section class="panel advice" aria-label="Adviser">
    <label><input type="checkbox" role="switch" checked={edit @is_asked}/>"Ask the adviser"</label>
    if @is_asked {
      <Suggestion/>
    } else {
      <p class="faint">
        "It sees the same twenty forecasts that you do, and never the real storm."
      </p>
    }
  </section>
}

view Suggestion() {
  live best = session.drill.advice().best
  live saving = session.projection.cost.total() - @best.cost.total()

  <p>
    <b>
      if @best.gates == 0 {
        "Shut every gate for now. "
      } else {
        "Open {words.gates(@best.gates)} now. "
      }
    </b>
    "Its plan floods the town in {@best.risk} of {forecast_count}, "
    "and costs {words.dollars(@best.cost.total())} on average. "
    if @saving > 0 {
      "That's {words.dollars(@saving)} less than yours."
    } else if @saving < 0 {
      "Yours beats it by {words.dollars(-@saving)}."
    } else {
      "Yours costs the same."
    }
  </p>
  <button class="small" on.click={session.adopt(@best.plan)}>"Use its plan"</button>
}
