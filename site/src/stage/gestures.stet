// Turns the pointer and the arrow keys into changes to the set.
import browser
import ../rules/dragging { Drag, Grip }
import ../rules/scene { Piece }
import ../rules/vector { Vector }
import ../studio
import ./frame
import ./spot_picker { spot_picker }

// The stage follows one pointer at a time. One that drags nothing is handed on to the spot's
// picker.
data Gesture { pointer: Int, drag: Drag?, layout: Int }

live picker = spot_picker()

var latest: Gesture? = none
live gesture = if @latest?.layout == studio.layout_count { @latest } else { none }

// A piece hears a press first, but only the drawing that it bubbles to can say where it was.
var pressed_grip: Grip? = none

pub live is_stage_pressed = @gesture is not none

// The stage lets a finger scroll, and `touch-action` can't make an exception of a shape inside it.
task stop_scrolling_in_drag {
  document.on_touchmove(
    event => if @gesture?.drag is not none and event.cancelable { event.prevent_default() },
    passive: false,
  )

  await until false
}

pub fn press(grip: Grip) { @pressed_grip = grip }

pub fn begin(event: PointerEvent) {
  grip = @pressed_grip.take()
  if event.button != 0 or (@is_stage_pressed and not is_in_charge(event)) { return }
  @latest = Gesture {
    pointer: event.id,
    drag: grip.map(it => Drag(it, studio.set, frame.locate(event))),
    layout: studio.layout_count,
  }

  if grip is none { @picker.begin(event) }
}

pub fn follow(event: PointerEvent) {
  if not is_in_charge(event) { return }
  if edit @latest is some(held) and edit held.drag is some(drag) {
    studio.arrange(drag.move_to(studio.set, frame.locate(event)))
  } else {
    @picker.follow(event)
  }
}

pub fn finish(event: PointerEvent) {
  if not is_in_charge(event) { return }
  if @latest.take()?.drag is none { @picker.finish(event) }
}

// Puts back whatever is being dragged.
pub fn cancel() {
  if @gesture?.drag is some(drag) { studio.arrange(drag.put_back(studio.set)) }
  @latest = none
}

pub fn call_off(event: PointerEvent) {
  if is_in_charge(event) { cancel() }
}

fn is_in_charge(event: PointerEvent) -> Bool { @gesture?.pointer == event.id }

pub fn nudge(piece: Piece, event: KeyEvent) {
  direction = direction_of(event.key) else return
  if event.alt or event.ctrl or event.meta { return }
  event.prevent_default()
  millimeters = if event.shift { 50.0 } else { 10.0 }
  studio.arrange(dragging.pulled(studio.set, :body(piece), direction * millimeters))
}

table direction_of(key: Str) -> Vector? {
  "ArrowLeft"  => Vector(-1.0, 0.0)
  "ArrowRight" => Vector(1.0, 0.0)
  "ArrowUp"    => Vector(0.0, 1.0)
  "ArrowDown"  => Vector(0.0, -1.0)
  else         => none
}
