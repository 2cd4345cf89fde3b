// The gate plan, drawn as a column of gates for each watch on the charts' axis of time.
import browser
import ../rules/dam { Gates, flow_per_gate, gate_count }
import ../rules/ledger { Plan }
import ../rules/schedule { Watch, watch_count }
import ../words
import ./stroke { Stroke }
import ./warning_row { WarningRow }

pub data Setting { watch: Watch, gates: Gates }

// `cell` is where the stroke landed, and then where it last painted.
data Brush { stroke: Stroke, cell: Setting }

// The watches before `current` have been committed. A locked plan is only for looking at.
pub view Planner(
  plan: Plan,
  current: Watch,
  can_warn: Bool,
  is_locked: Bool = false,
  is_advised: Bool = false,
  on.set: Setting,
  on.warn: Watch?,
) {
  // This has a brush for each pointer, by its id, while it's held down.
  var brushes = Map<Int, Brush>()

  // A finger that lands while the page is still coasting is there to stop it, and isn't a tap.
  // The browser shows that by a touchstart that can't be canceled.
  var was_coasting = false

  fn land(event: PointerEvent) {
    @brushes[event.id] = Brush { stroke: Stroke(event), cell: setting_under(event) }
    @was_coasting = false
    paint(event)
  }

  fn paint(event: PointerEvent) {
    Brush { stroke: before, cell: from } = @brushes.get(event.id) else return
    (stroke, to) = (before.moved(event), setting_under(event))
    @brushes[event.id] = Brush { stroke, cell: if stroke.gesture == :drag { to } else { from } }
    if stroke.gesture != :drag { return }

    // A finger paints the cell that it landed on only now that it has set off.
    if before.gesture == :tap { on.set(from) }

    // A quick stroke can jump several watches, so this fills in those between.
    for watch in min(from.watch, to.watch)..=max(from.watch, to.watch) {
      if watch != from.watch or watch == to.watch { on.set(Setting { watch, gates: to.gates }) }
    }
  }

  fn lift(event: PointerEvent) {
    brush = @brushes.swap_remove(event.id) else return
    if brush.stroke.gesture == :tap and not @was_coasting { on.set(brush.cell) }
  }

  fn press(watch: Watch, event: KeyEvent) {
    gates = gates_for_key(event.key, plan.openings[watch]) else return
    event.prevent_default()
    on.set(Setting { watch, gates })
  }

  <figure class="planner" class.locked={is_locked} class.advised={is_advised}>
    <figcaption>
      <b>
        if is_advised {
          "The adviser's gate plan"
        } else if is_locked {
          "Your gate plan, as it stood"
        } else {
          "Your gate plan"
        }
      </b>
      <span>"Each open gate passes {flow_per_gate} ML/h"</span>
    </figcaption>
    <div
      class="watches"
      on.pointerdown={if event.button == 0 and not is_locked { land(event) }}
      on.pointermove={paint(event)}
      on.pointerup={lift(event)}
      on.pointercancel={_ = @brushes.swap_remove(event.id)}
      on.touchstart={@was_coasting = browser.event_of(event.handle)?.cancelable == false}
      on.touchmove={
        if @brushes.any((_, brush) => brush.stroke.gesture == :drag) { event.prevent_default() }
      }
    >
      for watch, gates in plan.openings key watch {
        is_fixed = is_locked or watch < current
        <div
          class="watch"
          class.committed={watch < current}
          class.current={watch == current}
          role="slider"
          tabindex={if is_fixed { none } else { 0 }}
          aria-label="Gates from {words.watch(watch)}"
          aria-orientation="vertical"
          aria-valuemin="0"
          aria-valuemax={gate_count}
          aria-valuenow={gates}
          aria-readonly={is_fixed}
          on.keydown={press(watch, event)}
        >
          <span>"{gates}"</span>
          for gate in 0..gate_count { <i class.open={gate < gates}></i> }
        </div>
      }
      if current == 0 and not is_locked and plan.openings.sum() == 0 {
        <p class="hint">"Drag across here to plan your releases"</p>
      }
    </div>
    <WarningRow
      warning={plan.warning}
      current={current}
      can_warn={can_warn}
      is_locked={is_locked}
      on.warn={on.warn(value)}
    />
  </figure>
}

// A column has a row for each gate, and one at its foot that shuts them all.
fn setting_under(event: PointerEvent) -> Setting {
  across = event.x / event.width * F64(watch_count)
  up = (1.0 - event.y / event.height) * F64(gate_count + 1)
  Setting {
    watch: across.floor().to_int_clamped(0, watch_count - 1),
    gates: up.floor().to_int_clamped(0, gate_count),
  }
}

fn gates_for_key(key: Str, gates: Gates) -> Gates? {
  match key {
    "ArrowUp" | "ArrowRight" => min(gates + 1, gate_count)
    "ArrowDown" | "ArrowLeft" => max(gates - 1, 0)
    "Home" => 0
    "End" => gate_count
    else => none
  }
}
