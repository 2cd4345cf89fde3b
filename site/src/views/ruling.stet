// The panel that judges one decision, with what each other choice would have cost.
import ../rules/adviser { Choice }
import ../rules/dam { Gates, gate_count }
import ../rules/judgment { Judgment }
import ../rules/schedule { Watch }
import ../words
import ./cost_bars { Bar, CostBars }
import ./reasoning { reasoning }

pub view Ruling(watch: Watch, judgment: Judgment) {
  live made = judgment.taken.decision
  live bars = List.filled_by(gate_count + 1, gates => bar_for(gates, judgment))

  <section class="panel ruling" aria-label="Judgment">
    <header>
      <h2>
        "{words.watch(watch)}: you opened {words.gates(@made.gates)}"
        if @made.warns { " and warned" }
      </h2>
      <b class="grade grade-{judgment.grade().name}">{judgment.grade().label}</b>
    </header>
    <p>{reasoning(judgment)}</p>
    <div class="comparisons">
      <CostBars title="Expected cost" bars={@bars}/>
      if judgment.opposite is some(opposite) {
        <div class="either-way">
          <CostBars
            title="With your {words.gates(@made.gates)}"
            bars={warning_bars(judgment.taken, opposite)}
          />
        </div>
      }
    </div>
    <small class="faint">
      "Each bar is an average over that watch's forecasts, if the best plan that could be found came next."
    </small>
  </section>
}

// Her own gates go with her own choice about warning, and the others with the better one.
fn bar_for(gates: Gates, judgment: Judgment) -> Bar {
  is_yours = gates == judgment.taken.decision.gates
  choice = if is_yours { judgment.taken } else { judgment.advice.best_opening(gates) }
  label = words.gates(gates)
  Bar {
    label: if choice.decision.warns { "{label}, warning" } else { label },
    cost: choice.cost,
    is_yours,
  }
}

fn warning_bars(taken: Choice, opposite: Choice) -> List<Bar> {
  warns = taken.decision.warns
  (warned, quiet) = if warns { (taken.cost, opposite.cost) } else { (opposite.cost, taken.cost) }
  [
    Bar { label: "Warning then", cost: warned, is_yours: warns },
    Bar { label: "No warning then", cost: quiet, is_yours: not warns },
  ]
}
