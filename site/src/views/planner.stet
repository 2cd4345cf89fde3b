// The gate plan, drawn as a column of gates for each watch on the charts' axis of time.
import ../rules/dam { Gates, flow_per_gate, gate_count }
import ../rules/ledger { Plan }
import ../rules/schedule { Watch, hours_per_watch, watch_count }
import ../words
import ./warning_row { WarningRow }

pub data Setting { watch: Watch, gates: Gates }

// The watches before `current` have been committed. A locked plan is only for looking at.
pub view Planner(
  plan: Plan,
  current: Watch,
  can_warn: Bool,
  is_locked: Bool = false,
  is_advised: Bool = false,
  on.set: Setting,
  on.warn: Watch?,
) {
  // This has the watch that each pointer was last over, by its id, while it's held down.
  var brushes = Map<Int, Watch>()

  // A quick stroke can jump several watches, so this fills in those between.
  fn paint(event: PointerEvent) {
    to = setting_under(event)
    from = @brushes.get(event.id) else to.watch
    for watch in min(from, to.watch)..=max(from, to.watch) {
      if watch != from or watch == to.watch { on.set(Setting { watch, gates: to.gates }) }
    }

    @brushes[event.id] = to.watch
  }

  fn press(watch: Watch, event: KeyEvent) {
    gates = gates_for_key(event.key, plan.gates[watch]) else return
    event.prevent_default()
    on.set(Setting { watch, gates })
  }

  <figure class="planner" class.locked={is_locked} class.advised={is_advised}>
    <figcaption>
      <b>
        if is_advised {
          "The adviser's gate plan"
        } else if is_locked {
          "Your gate plan, as it stood"
        } else {
          "Your gate plan"
        }
      </b>
      <span>"Each open gate passes {flow_per_gate} ML/h"</span>
    </figcaption>
    <div
      class="watches"
      on.pointerdown={if event.button == 0 { paint(event) }}
      on.pointermove={if @brushes.has(event.id) { paint(event) }}
      on.pointerup={_ = @brushes.swap_remove(event.id)}
      on.pointercancel={_ = @brushes.swap_remove(event.id)}
    >
      for watch, gates in plan.gates key watch {
        is_fixed = is_locked or watch < current
        <div
          class="watch"
          class.committed={watch < current}
          class.current={watch == current}
          role="slider"
          tabindex={if is_fixed { none } else { 0 }}
          aria-label="Gates from {words.moment(watch * hours_per_watch)}"
          aria-orientation="vertical"
          aria-valuemin="0"
          aria-valuemax={gate_count}
          aria-valuenow={gates}
          aria-readonly={is_fixed}
          on.keydown={press(watch, event)}
        >
          <span>"{gates}"</span>
          for gate in 0..gate_count { <i class.open={gate < gates}></i> }
        </div>
      }
      if current == 0 and not is_locked and plan.gates.sum() == 0 {
        <p class="hint">"Drag across here to plan your releases"</p>
      }
    </div>
    <WarningRow
      warning={plan.warning}
      current={current}
      can_warn={can_warn}
      is_locked={is_locked}
      on.warn={on.warn(value)}
    />
  </figure>
}

// A column has a row for each gate, and one at its foot that shuts them all.
fn setting_under(event: PointerEvent) -> Setting {
  across = event.x / event.width * F64(watch_count)
  up = (1.0 - event.y / event.height) * F64(gate_count + 1)
  Setting {
    watch: across.floor().to_int_clamped(0, watch_count - 1),
    gates: up.floor().to_int_clamped(0, gate_count),
  }
}

fn gates_for_key(key: Str, gates: Gates) -> Gates? {
  match key {
    "ArrowUp" | "ArrowRight" => min(gates + 1, gate_count)
    "ArrowDown" | "ArrowLeft" => max(gates - 1, 0)
    "Home" => 0
    "End" => gate_count
    else => none
  }
}
