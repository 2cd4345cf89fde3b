// The planner's row for the warning, with a cell for each watch.
import icons { Icon }
import ../rules/schedule { Watch, watch_count }
import ../words
import ./stroke { Stroke }

// `can_warn` is false once the town has been warned or flooded.
pub view WarningRow(
  warning: Watch?,
  current: Watch,
  can_warn: Bool,
  is_locked: Bool,
  on.warn: Watch?,
) {
  // This is the pointer that's held down, and whether it has scrolled or left its first cell.
  var held: Stroke? = none
  var has_strayed = false
  live is_open = can_warn and not is_locked

  fn drag(from: Watch, event: PointerEvent) {
    stroke = (@held else return).moved(event)
    @held = stroke
    if stroke.gesture == :scroll { @has_strayed = true }

    // A disabled cell still hears the pointer.
    if stroke.gesture != :drag or from < current { return }
    across = F64(from) + event.x / event.width
    to = across.floor().to_int_clamped(current, watch_count - 1)
    if to != from { @has_strayed = true }
    if @has_strayed { on.warn(to) }
  }

  fn click(watch: Watch, event: PointerEvent) {
    // A drag ends in a click on its first cell, and so does a very short scroll. A key's click has
    // no count.
    if @has_strayed and event.click_count > 0 { return }
    on.warn(if warning == watch { none } else { watch })
  }

  fn press(watch: Watch, event: KeyEvent) {
    to = (watch_for_key(event.key, watch) else return).clamp(current, watch_count - 1)
    event.prevent_default()
    on.warn(to)
    Window.focus("warning-{to}")
  }

  <div class="warning-row" class.open={@is_open} role="group" aria-label="Warning">
    <span class="name" aria-hidden="true">"Warn"</span>
    for watch in 0..watch_count {
      <button
        class="plain cell"
        class.committed={watch < current}
        id="warning-{watch}"
        aria-label="Warn on {words.watch(watch)}"
        aria-pressed={warning == watch}
        disabled={not @is_open or watch < current}
        tabindex={if watch == (warning else current) { 0 } else { -1 }}
        on.pointerdown={if event.button == 0 { (@held, @has_strayed) = (Stroke(event), false) }}
        on.pointermove={if @held?.id == event.id { drag(watch, event) }}
        on.pointerup={@held = none}
        on.pointercancel={@held = none}
        on.touchmove={if @is_open and @held?.gesture is some(:drag) { event.prevent_default() }}
        on.click={click(watch, event)}
        on.keydown={press(watch, event)}
      >
        if warning == watch { <Icon name={icons.siren}/> }
      </button>
    }
    <p class="note" class.early={(warning else 0) >= watch_count / 2}>
      if warning is some(watch) {
        if can_warn { "Planned for {words.watch(watch)}" } else { "Given on {words.watch(watch)}" }
      } else if not can_warn {
        "Too late to warn the town"
      } else if is_locked {
        "No warning planned"
      } else {
        "Pick a watch to warn the town"
      }
    </p>
  </div>
}

fn watch_for_key(key: Str, watch: Watch) -> Int? {
  match key {
    "ArrowRight" => watch + 1
    "ArrowLeft" => watch - 1
    "Home" => 0
    "End" => watch_count - 1
    else => none
  }
}
