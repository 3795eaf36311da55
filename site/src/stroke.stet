// Tells a tap or a sideways slide from a swipe that scrolls. Nobody knows which it is when a finger
// lands, so nothing may change until then. Positions are pixels in the window.
import ./rules/vector { Vector }

// By the time that a finger has gone this far, a browser has decided whether to scroll.
const leeway = 16.0

// Whoever holds one drops it if the browser takes the finger to scroll.
pub type Stroke { from: Vector, at: Vector, pub readonly is_sliding: Bool }

// A mouse can't scroll by dragging, so it slides from the start.
pub fn Stroke.new(at: Vector, can_scroll: Bool) -> Stroke {
  Stroke { from: at, at, is_sliding: not can_scroll }
}

pub fn Stroke.begun_by(event: PointerEvent) -> Stroke {
  Stroke(Vector(event.client_x, event.client_y), event.touch or event.pen)
}

pub fn Stroke.move_to(edit self, x: F64, y: F64) {
  @at = Vector(x, y)
  gone = @at - @from
  if gone.x.abs() > max(leeway, gone.y.abs()) { @is_sliding = true }
}

// Whether it would be a tap if the finger lifted now.
pub fn Stroke.is_tap(self) -> Bool {
  gone = @at - @from
  not @is_sliding and max(gone.x.abs(), gone.y.abs()) <= leeway
}

test "a finger slides once it has gone sideways, and goes on sliding" {
  var stroke = Stroke(Vector(100.0, 100.0), true)
  for (x, y, is_tap, is_sliding) in [
    (116.0, 84.0, true, false),
    (100.0, 117.0, false, false),
    (70.0, 130.0, false, false),
    (83.0, 110.0, false, true),
    (100.0, 100.0, false, true),
    (100.0, 300.0, false, true),
  ] {
    stroke.move_to(x, y)
    expect (stroke.is_tap(), stroke.is_sliding) == (is_tap, is_sliding)
  }
}
