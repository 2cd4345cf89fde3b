// The planner's row for the warning, with a cell for each watch.
import icons { Icon }
import ../rules/schedule { Watch, watch_count }
import ../words
import ./stroke { Cell, Strokes }

// `can_warn` is false once the town has been warned or flooded.
pub view WarningRow(
  warning: Watch?,
  current: Watch,
  can_warn: Bool,
  is_locked: Bool,
  on.warn: Watch?,
) {
  var strokes = Strokes(is_single: true)
  live is_open = can_warn and not is_locked

  // A pointer reports to the cell that it landed on, even if that one is disabled. Until it strays
  // from there it may yet be a click, so the warning waits.
  fn drag(from: Watch, event: PointerEvent) {
    across = F64(from) + event.x / event.width
    to: Watch = across.floor().to_int_clamped(current, watch_count - 1)
    is_dragging = @strokes.follow(event, Cell { watch: to }) is not none
    if is_dragging and @strokes.has_strayed and from >= current { on.warn(to) }
  }

  fn click(watch: Watch, event: PointerEvent) {
    if @strokes.is_tap(event) {
      on.warn(if warning == watch { none } else { watch })
    }
  }

  fn press(watch: Watch, event: KeyEvent) {
    to = (watch_for_key(event.key, watch) else return).clamp(current, watch_count - 1)
    event.prevent_default()
    on.warn(to)
    Window.focus("warning-{to}")
  }

  <div class="warning-row" class.open={@is_open} role="group" aria-label="Warning">
    <span class="name" aria-hidden="true">"Warn"</span>
    for watch in 0..watch_count {
      <button
        class="plain cell"
        class.committed={watch < current}
        id="warning-{watch}"
        aria-label="Warn on {words.watch(watch)}"
        aria-pressed={warning == watch}
        disabled={not @is_open or watch < current}
        tabindex={if watch == (warning else current) { 0 } else { -1 }}
        on.pointerdown={_ = @strokes.land(event, Cell { watch })}
        on.pointermove={drag(watch, event)}
        on.pointerup={@strokes.end(event)}
        on.pointercancel={@strokes.end(event)}
        on.touchmove={if @is_open { @strokes.hold_page_still(event) }}
        on.click={click(watch, event)}
        on.keydown={press(watch, event)}
      >
        if warning == watch { <Icon name={icons.siren}/> }
      </button>
    }
    <p class="note" class.early={(warning else 0) >= watch_count / 2}>
      if warning is some(watch) {
        if can_warn { "Planned for {words.watch(watch)}" } else { "Given on {words.watch(watch)}" }
      } else if not can_warn {
        "Too late to warn the town"
      } else if is_locked {
        "No warning planned"
      } else {
        "Pick a watch to warn the town"
      }
    </p>
  </div>
}

fn watch_for_key(key: Str, watch: Watch) -> Int? {
  match key {
    "ArrowRight" => watch + 1
    "ArrowLeft" => watch - 1
    "Home" => 0
    "End" => watch_count - 1
    else => none
  }
}
