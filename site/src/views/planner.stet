// The gate plan, drawn as a column of gates for each watch on the charts' axis of time.
import ../rules/dam { Gates, flow_per_gate, gate_count }
import ../rules/ledger { Plan }
import ../rules/schedule { Watch, watch_count }
import ../words
import ./stroke { Cell, Leg, Strokes }
import ./warning_row { WarningRow }

// The watches before `current` have been committed. A locked plan is only for looking at.
pub view Planner(
  plan: Plan,
  current: Watch,
  can_warn: Bool,
  is_locked: Bool = false,
  is_advised: Bool = false,
  on.set: Cell,
  on.warn: Watch?,
) {
  var strokes = Strokes()

  fn paint(leg: Leg?) {
    for cell in painted_by(leg else return) { on.set(cell) }
  }

  fn press(watch: Watch, event: KeyEvent) {
    gates = gates_for_key(event.key, plan.openings[watch]) else return
    event.prevent_default()
    on.set(Cell { watch, gates })
  }

  <figure class="planner" class.locked={is_locked} class.advised={is_advised}>
    <figcaption>
      <b>
        if is_advised {
          "The adviser's gate plan"
        } else if is_locked {
          "Your gate plan, as it stood"
        } else {
          "Your gate plan"
        }
      </b>
      <span>"Each open gate passes {flow_per_gate} ML/h"</span>
    </figcaption>
    <div
      class="watches"
      on.pointerdown={if not is_locked { paint(@strokes.land(event, cell_under(event))) }}
      on.pointermove={paint(@strokes.follow(event, cell_under(event)))}
      on.pointerup={if @strokes.lift(event) is some(tapped) { on.set(tapped) }}
      on.pointercancel={@strokes.end(event)}
      on.touchstart={@strokes.notice_coasting(event)}
      on.touchmove={@strokes.hold_page_still(event)}
    >
      for watch, gates in plan.openings key watch {
        is_fixed = is_locked or watch < current
        <div
          class="watch"
          class.committed={watch < current}
          class.current={watch == current}
          role="slider"
          tabindex={if is_fixed { none } else { 0 }}
          aria-label="Gates from {words.watch(watch)}"
          aria-orientation="vertical"
          aria-valuemin="0"
          aria-valuemax={gate_count}
          aria-valuenow={gates}
          aria-readonly={is_fixed}
          on.keydown={press(watch, event)}
        >
          <span>"{gates}"</span>
          for gate in 0..gate_count { <i class.open={gate < gates}></i> }
        </div>
      }
      if current == 0 and not is_locked and plan.openings.sum() == 0 {
        <p class="hint">"Drag across here to plan your releases"</p>
      }
    </div>
    <WarningRow
      warning={plan.warning}
      current={current}
      can_warn={can_warn}
      is_locked={is_locked}
      on.warn={on.warn(value)}
    />
  </figure>
}

// A column has a row for each gate, and one at its foot that shuts them all.
fn cell_under(event: PointerEvent) -> Cell {
  across = event.x / event.width * F64(watch_count)
  up = (1.0 - event.y / event.height) * F64(gate_count + 1)
  Cell {
    watch: across.floor().to_int_clamped(0, watch_count - 1),
    gates: up.floor().to_int_clamped(0, gate_count),
  }
}

// A quick stroke can jump several watches, so this fills in those between.
fn painted_by(leg: Leg) -> List<Cell> {
  Leg { from, to, is_setting_off } = leg
  var cells: List<Cell> = if is_setting_off { [from] } else { [] }
  for watch in min(from.watch, to.watch)..=max(from.watch, to.watch) {
    if watch != from.watch or watch == to.watch { cells.push(Cell { watch, gates: to.gates }) }
  }

  cells
}

fn gates_for_key(key: Str, gates: Gates) -> Gates? {
  match key {
    "ArrowUp" | "ArrowRight" => min(gates + 1, gate_count)
    "ArrowDown" | "ArrowLeft" => max(gates - 1, 0)
    "Home" => 0
    "End" => gate_count
    else => none
  }
}
