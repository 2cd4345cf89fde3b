// Tells a finger that's drawing from one that's scrolling, by the way that it sets off.
//
// An element that uses this has `touch-action: pan-y`, so that the browser scrolls it up and down.
// The browser may choose later than this does, so a drag also has to prevent each `touchmove`.

// A finger can shake by this many pixels, and still be tapping.
const shake = 10.0

pub type Gesture = tap | drag | scroll

// A pointer that's held down, and where in the window it landed.
pub type Stroke { pub readonly id: Int, x: F64, y: F64, pub readonly gesture: Gesture }

// A pen scrolls as a finger does. A mouse can't, so it drags from the start.
pub fn Stroke.new(event: PointerEvent) -> Stroke {
  gesture: Gesture = if event.touch or event.pen { :tap } else { :drag }
  Stroke { id: event.id, x: event.client_x, y: event.client_y, gesture }
}

pub fn Stroke.moved(self, event: PointerEvent) -> Stroke {
  // Once it has set off, it stays a drag or a scroll wherever it goes next.
  claim if @gesture != :tap { result.gesture == @gesture }

  (across, down) = ((event.client_x - @x).abs(), (event.client_y - @y).abs())
  if @gesture != :tap or across.hypot(down) < shake { return self }
  Stroke { ..self, gesture: if across > down { :drag } else { :scroll } }
}
