// Turns the pointer and the arrow keys into changes to the set.
import browser
import ../rules/dragging { Drag, Grip }
import ../rules/scene { Piece }
import ../rules/vector { Vector, rounded }
import ../stroke { Stroke, is_tap }
import ../studio
import ./frame

// A gesture that drags nothing moves the measured spot, unless it turns out to be a scroll.
data Gesture { pointer: Int, drag: Drag?, stroke: Stroke, layout: Int }

var latest: Gesture? = none
live gesture = if @latest?.layout == studio.layout_count { @latest } else { none }

// A piece hears a press first, but only the drawing that it bubbles to can say where it was.
var pressed: Grip? = none

pub live is_dragging = @gesture is not none

// The stage lets a finger scroll, and `touch-action` can't make an exception of a shape inside it.
task stop_scrolling_in_drag {
  document.on_touchmove(
    event => if @gesture?.drag is not none and event.cancelable { event.prevent_default() },
    passive: false,
  )

  await until false
}

pub fn press(grip: Grip) { @pressed = grip }

pub fn begin(event: PointerEvent) {
  grip = @pressed.take()
  if event.button != 0 or (@is_dragging and not is_in_charge(event)) { return }
  @latest = Gesture {
    pointer: event.id,
    drag: grip.map(it => Drag(it, studio.set, frame.locate(event))),
    stroke: Stroke.begun_by(event),
    layout: studio.layout_count,
  }

  if grip is none { follow(event) }
}

pub fn follow(event: PointerEvent) {
  if not is_in_charge(event) { return }
  if edit @latest is some(held) and edit held.drag is some(drag) {
    studio.arrange(drag.move_to(studio.set, frame.locate(event)))
  } else if edit @latest is some(held) {
    held.stroke.move_to(event.client_x, event.client_y)
    if held.stroke.is_sliding { probe_at(event) }
  }
}

pub fn finish(event: PointerEvent) {
  if not is_in_charge(event) { return }
  if @latest.take() is some(held) and held.drag is none and is_tap(held.stroke) { probe_at(event) }
}

// This is for an event on the stage or the strip.
pub fn probe_at(event: PointerEvent) { studio.probe_near(rounded(frame.locate(event).x)) }

// Puts back whatever is being dragged.
pub fn cancel() {
  if @gesture?.drag is some(drag) { studio.arrange(drag.put_back(studio.set)) }
  @latest = none
}

pub fn call_off(event: PointerEvent) {
  if is_in_charge(event) { cancel() }
}

fn is_in_charge(event: PointerEvent) -> Bool { @gesture?.pointer == event.id }

pub fn nudge(piece: Piece, event: KeyEvent) {
  direction = direction_of(event.key) else return
  if event.alt or event.ctrl or event.meta { return }
  event.prevent_default()
  millimeters = if event.shift { 50.0 } else { 10.0 }
  studio.arrange(dragging.pulled(studio.set, :body(piece), direction * millimeters))
}

table direction_of(key: Str) -> Vector? {
  "ArrowLeft"  => Vector(-1.0, 0.0)
  "ArrowRight" => Vector(1.0, 0.0)
  "ArrowUp"    => Vector(0.0, 1.0)
  "ArrowDown"  => Vector(0.0, -1.0)
  else         => none
}
