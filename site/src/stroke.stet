// Tells a tap or a sideways slide from a swipe that scrolls. Nobody knows which it is when a finger
// lands, so nothing may change until then. Positions are pixels in the window.
import browser
import ./rules/vector { Vector }

// By the time that a finger has gone this far, a browser has decided whether to scroll.
const leeway = 16.0

// A finger that lands on a page that's still coasting only stops it. A browser shows that by not
// letting the touch be canceled.
var has_stopped_page = false

task watch_for_coasting {
  document.on_touchstart(event => @has_stopped_page = not event.cancelable, passive: false)
  await until false
}

// Follows one finger or mouse, from when it lands until it lifts. Whatever it's on should change
// only while `is_sliding` is true, or when `lift` returns true.
pub helper follower() {
  var stroke: Stroke? = none

  pub live is_sliding = @stroke?.is_sliding == true

  pub fn land(event: PointerEvent) { @stroke = Stroke.begun_by(event) }

  pub fn move_to(x: F64, y: F64) {
    if edit @stroke is some(going) { going.move_to(x, y) }
  }

  // Returns whether it was a tap.
  pub fn lift() -> Bool {
    @stroke.take() is some(ended) and ended.has_stayed_put() and not @has_stopped_page
  }

  // This is for when the browser takes the finger to scroll.
  pub fn drop() { @stroke = none }
}

type Stroke { from: Vector, at: Vector, is_sliding: Bool }

// A mouse can't scroll by dragging, so it slides from the start.
fn Stroke.begun_by(event: PointerEvent) -> Stroke {
  at = Vector(event.client_x, event.client_y)
  Stroke { from: at, at, is_sliding: not (event.touch or event.pen) }
}

fn Stroke.move_to(edit self, x: F64, y: F64) {
  @at = Vector(x, y)
  gone = @at - @from
  if gone.x.abs() > max(leeway, gone.y.abs()) { @is_sliding = true }
}

fn Stroke.has_stayed_put(self) -> Bool {
  gone = @at - @from
  not @is_sliding and max(gone.x.abs(), gone.y.abs()) <= leeway
}

test "a finger slides once it has gone sideways, and goes on sliding" {
  var stroke = Stroke.begun_by(PointerEvent { client_x: 100.0, client_y: 100.0, touch: true })
  for (x, y, has_stayed_put, is_sliding) in [
    (116.0, 84.0, true, false),
    (100.0, 117.0, false, false),
    (70.0, 130.0, false, false),
    (83.0, 110.0, false, true),
    (100.0, 100.0, false, true),
    (100.0, 300.0, false, true),
  ] {
    stroke.move_to(x, y)
    expect (stroke.has_stayed_put(), stroke.is_sliding) == (has_stayed_put, is_sliding)
  }
}
