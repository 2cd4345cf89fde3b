// The adviser keeps quiet until it's asked, so that the trainee can decide first.
import ../rules/briefing { forecast_count }
import ../rules/adviser { Choice }
import ../rules/ledger { Ledger }
import ../session
import ../words

pub view AdvicePanel() {
  var is_asked = false

  <section class="panel advice" aria-label="Adviser">
    <label><input type="checkbox" role="switch" checked={edit @is_asked}/>"Ask the adviser"</label>
    if @is_asked {
      <Suggestion/>
    } else {
      <p class="faint">
        "It sees the same twenty forecasts that you do, and never the real storm."
      </p>
    }
  </section>
}

view Suggestion() {
  live best = session.drill.advice().best
  live saving = session.projection.cost.total() - @best.cost.total()

  <p>
    <b>
      if @best.decision.gates == 0 {
        "Shut every gate for now. "
      } else {
        "Open {words.gates(@best.decision.gates)} now. "
      }
    </b>
    <b class="on-warning">"{on_warning(@best, session.known.ledger)} "</b>
    "Its plan floods the town in {@best.risk} of {forecast_count}, "
    "and costs {words.dollars(@best.cost.total())} on average. "
    if @saving > 0 {
      "That's {words.dollars(@saving)} less than yours."
    } else if @saving < 0 {
      "Yours beats it by {words.dollars(-@saving)}."
    } else {
      "Yours costs the same."
    }
  </p>
  <button class="small" on.click={session.adopt(@best.plan)}>"Use its plan"</button>
}

fn on_warning(best: Choice, so_far: Ledger) -> Text {
  if so_far.warning is not none { return "The town has been warned." }
  if not so_far.can_warn() { return "It's too late to warn." }
  if best.decision.warns { return "Warn the town now." }
  watch = best.plan.warning else return "Don't warn the town."
  "Warn the town on {words.watch(watch)}."
}
