// Goes back to one decision, and shows it beside the forecasts that the operator had then.
import widgets/tabs
import widgets/tooltips
import ../rules/adviser { Choice }
import ../rules/cost { Cost }
import ../rules/dam { Gates, gate_count }
import ../rules/judgment { Grade, Judgment }
import ../rules/schedule { Watch, hours_per_watch, watch_count }
import ../session
import ../words
import ./charts { Charts }
import ./cost_bars { Bar, CostBars }
import ./planner { Planner }
import ./risk { Risk }

const watches: List<Watch> = List.filled_by(watch_count, watch => watch)

pub view Replay(judgments: List<Judgment>, edit watch: Watch) {
  var spotlight: Int? = none
  var is_advised = false
  live now = @watch * hours_per_watch
  live plan = if @is_advised {
    session.drill.advised_plan(@watch, judgments[@watch].advice)
  } else {
    session.drill.plans[@watch]
  }

  live projection = session.drill.briefings[@watch].project(@plan)

  <header class="heading">
    <h2>"Your decisions, judged by what you knew"</h2>
    <p>
      for grade in Grade.all {
        <span class="grade-{grade.name}">"{symbol(grade)} {grade.label}"</span>
      }
    </p>
  </header>
  <tabs.Tabs
    id="decisions"
    class="decisions"
    aria-label="Your decisions"
    items={watches}
    selected={@watch}
    on.select={@watch = value}
  >
    view label(each) { <Stamp watch={each} judgment={judgments[each]}/> }
  </tabs.Tabs>
  <tabs.Panel id="decisions" class="desk replay">
    <div class="sidebar">
      <Ruling now={@now} judgment={judgments[@watch]}/>
      <section class="panel then" aria-label="Risk">
        <h2>"What {words.whose(@is_advised)} plan showed then"</h2>
        <Risk
          now={@now}
          projection={@projection}
          is_advised={@is_advised}
          spotlight={edit @spotlight}
        />
      </section>
    </div>
    <section class="panel" aria-label="Forecasts">
      <header>
        <h2>"The forecasts that you had on {words.watch(@watch)}"</h2>
        <small class="faint">
          "The white line is what really happened. It isn't held against you."
        </small>
      </header>
      <Charts
        now={@now}
        measured={session.drill.ledger}
        projection={@projection}
        spotlight={@spotlight}
      >
        view toolbar() {
          <label class="whose">
            <input type="checkbox" role="switch" checked={edit @is_advised}/>
            "Show the adviser's plan"
          </label>
        }
        <Planner
          plan={@plan}
          current={@watch}
          can_warn={session.drill.briefings[@watch].ledger.can_warn()}
          is_locked={true}
          is_advised={@is_advised}
        />
      </Charts>
    </section>
  </tabs.Panel>

  // A tooltip keeps the words that it opened with, so it goes when another plan is shown.
  <tooltips.Tooltips key={(@watch, @is_advised)}/>
}

table symbol(grade: Grade) -> Str {
  :sound    => "✓"
  :held     => "▲"
  :released => "▼"
  :silent   => "!"
  :alarmist => "✕"
}

view Stamp(watch: Watch, judgment: Judgment) {
  <span class="stamp grade-{judgment.grade().name}">
    <small>{words.watch(watch)}</small>
    <b aria-hidden="true">{symbol(judgment.grade())}</b>
    <span class="sr-only">", {judgment.grade().label}"</span>
  </span>
}

view Ruling(now: Int, judgment: Judgment) {
  live bars = List.filled_by(gate_count + 1, gates => bar_for(gates, judgment))

  <section class="panel ruling" aria-label="Judgment">
    <header>
      <h2>
        "{words.moment(now)}: you opened {words.gates(judgment.taken.decision.gates)}"
        if judgment.taken.decision.warns { " and warned" }
      </h2>
      <b class="grade grade-{judgment.grade().name}">{judgment.grade().label}</b>
    </header>
    <p>{reasoning(judgment)}</p>
    <div class="comparisons">
      <CostBars title="Expected cost" bars={@bars}/>
      if judgment.opposite is some(opposite) {
        <div class="either-way">
          <CostBars
            title="With your {words.gates(judgment.taken.decision.gates)}"
            bars={warning_bars(judgment.taken, opposite)}
          />
        </div>
      }
    </div>
    <small class="faint">
      "Each bar is an average over that watch's forecasts, if the best plan that could be found came next."
    </small>
  </section>
}

// Her own gates go with her own choice about warning, and the others with the better one.
fn bar_for(gates: Gates, judgment: Judgment) -> Bar {
  is_yours = gates == judgment.taken.decision.gates
  choice = if is_yours { judgment.taken } else { judgment.advice.best_opening(gates) }
  label = words.gates(gates)
  Bar {
    label: if choice.decision.warns { "{label}, warning" } else { label },
    cost: choice.cost,
    is_yours,
  }
}

fn warning_bars(taken: Choice, opposite: Choice) -> List<Bar> {
  (warned, quiet) = if taken.decision.warns {
    (taken.cost, opposite.cost)
  } else {
    (opposite.cost, taken.cost)
  }

  [
    Bar { label: "Warning then", cost: warned, is_yours: taken.decision.warns },
    Bar { label: "No warning then", cost: quiet, is_yours: not taken.decision.warns },
  ]
}

fn reasoning(judgment: Judgment) -> Text {
  (taken, best) = (judgment.taken, judgment.advice.best)

  // Once the town was warned or flooded, there was nothing to say about warning it.
  on_warning: Text = if judgment.opposite is none { "" } else { " and {warning_by(best)}" }
  if taken.decision == best.decision {
    same = "That's just what the adviser would have done."
    if judgment.opposite is none or best.decision.warns { return same }
    return "{same} It would have {warning_by(best)}."
  }

  instead = "The adviser would have opened {words.gates(best.decision.gates)}{on_warning}"
  if judgment.regret() == 0 {
    return "{instead}, but by these forecasts yours was as good."
  }

  extra = words.dollars(judgment.regret())
  if judgment.grade() == :sound {
    return "{instead}, but yours was within {extra}, which is too close to call."
  }

  "{instead}. By these forecasts, your choice meant {trade(taken.cost, best.cost)}, on average."
}

fn warning_by(best: Choice) -> Text {
  if best.decision.warns { return "warned the town then" }
  watch = best.plan.warning else return "planned no warning"
  "planned a warning for {words.watch(watch)}"
}

fn trade(taken: Cost, best: Cost) -> Text {
  differences = [
    (taken.flood - best.flood, "flood damage"),
    (taken.water - best.water, "lost water"),
    (taken.false_alarm - best.false_alarm, "in false alarms"),
  ]
  var parts = List<Text>()
  for (amount, harm) in differences {
    direction = if amount > 0 { "more" } else { "less" }
    if amount != 0 {
      parts.push("{words.dollars(amount.abs())} {direction} {harm}")
    }
  }

  words.series(parts)
}
