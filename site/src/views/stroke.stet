// What a finger does on the planner and in the warning's row. The way that it sets off decides.
//
// It's a tap until it has gone ten pixels. If by then it has gone more up or down than across, it
// scrolls the page and changes nothing. Otherwise it drags, wherever it goes next. An element that
// uses this has `touch-action: pan-y`, so that the browser does the scrolling.
//
// The two places differ in two ways.
// - The planner has gates for every finger to set, so it follows them all. There's only one
//   warning, so its row follows just the latest.
// - The planner is one surface, so it takes its taps from `Strokes.lift`. The row's cells are
//   buttons, which the keyboard presses too, so it takes the browser's clicks, and asks
//   `Strokes.is_tap` which of them count.
import browser
import ../rules/dam { Gates }
import ../rules/schedule { Watch }

// A finger can shake by this many pixels, and still be tapping.
const shake = 10.0

// Each of the planner's rows stands for a number of gates. The warning's row needs only the watch.
pub data Cell { watch: Watch, gates: Gates = 0 }

type Gesture = tap | drag | scroll

// A pointer that's held down, and where in the window it landed. `cell` is the one that it landed
// on, and then the one that it was last dragged to.
type Stroke { x: F64, y: F64, gesture: Gesture, cell: Cell }

fn Stroke.gesture_at(self, event: PointerEvent) -> Gesture {
  (across, down) = ((event.client_x - @x).abs(), (event.client_y - @y).abs())
  if @gesture != :tap or across.hypot(down) < shake { return @gesture }
  if across > down { :drag } else { :scroll }
}

// One move of a drag. A finger does nothing while it may still be a tap, so the leg in which it
// sets off has to make up for the cell that it landed on.
pub data Leg { from: Cell, to: Cell, is_setting_off: Bool }

// The strokes on one element, by their pointers' ids. If it `is_single`, it keeps only the latest.
// `has_strayed` says that one has scrolled or left its first cell, and lasts until the next lands.
pub type Strokes {
  is_single: Bool,
  held: Map<Int, Stroke> = Map(),
  was_coasting: Bool = false,
  pub readonly has_strayed: Bool = false,
}

pub fn Strokes.new(is_single: Bool = false) -> Strokes { Strokes { is_single } }

// A pen scrolls as a finger does. A mouse can't, so it drags from the start, with its main button.
pub fn Strokes.land(edit self, event: PointerEvent, cell: Cell) -> Leg? {
  if event.button != 0 { return none }
  if @is_single { @held.clear() }
  gesture: Gesture = if event.touch or event.pen { :tap } else { :drag }
  @held[event.id] = Stroke { x: event.client_x, y: event.client_y, gesture, cell }
  (@was_coasting, @has_strayed) = (false, false)
  @follow(event, cell)
}

// Follows a pointer to the cell that it's over. Only a drag has legs.
pub fn Strokes.follow(edit self, event: PointerEvent, to: Cell) -> Leg? {
  // Once a stroke has set off, it stays a drag or a scroll wherever it goes next.
  claim every id, before in old @held {
    if before.gesture != :tap { @held.get(id)?.gesture == before.gesture }
  }

  edit stroke = try @held.get(event.id)
  leg = Leg { from: stroke.cell, to, is_setting_off: stroke.gesture == :tap }
  stroke.gesture = stroke.gesture_at(event)
  if stroke.gesture == :scroll { @has_strayed = true }
  if stroke.gesture != :drag { return none }

  stroke.cell = to
  if to != leg.from { @has_strayed = true }
  leg
}

// Returns the cell that was tapped, if one was.
pub fn Strokes.lift(edit self, event: PointerEvent) -> Cell? {
  Stroke { gesture, cell, .. } = try @held.get(event.id)
  @end(event)
  if gesture == :tap and not @was_coasting { cell } else { none }
}

pub fn Strokes.end(edit self, event: PointerEvent) {
  if @is_single { @held.clear() } else { _ = @held.swap_remove(event.id) }
}

// A finger that lands while the page is still coasting is there to stop it, and isn't a tap. The
// browser shows that by a touchstart that can't be canceled, and sends a button no click for it.
pub fn Strokes.notice_coasting(edit self, touchstart: BasicEvent) {
  @was_coasting = browser.event_of(touchstart.handle)?.cancelable == false
}

// A drag ends in a click on its first cell, and so does a very short scroll. A key's click has no
// count.
pub fn Strokes.is_tap(self, click: PointerEvent) -> Bool {
  not @has_strayed or click.click_count == 0
}

// The browser may choose to scroll later than this chooses to drag, so a drag has to stop it.
pub fn Strokes.hold_page_still(self, touchmove: BasicEvent) {
  if @held.any((_, stroke) => stroke.gesture == :drag) { touchmove.prevent_default() }
}
