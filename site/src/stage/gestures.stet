// Turns the pointer and the arrow keys into changes to the set.
import ../rules/dragging { Grip }
import ../rules/scene { Piece, Scene }
import ../rules/vector { Vector, rounded }
import ../studio
import ./frame

// A drag with no grip moves the measured spot.
data Drag { pointer: Int, grip: Grip?, from: Vector, start: Scene, layout: Int }

var latest: Drag? = none
live drag = if @latest?.layout == studio.layout_count { @latest } else { none }

// A piece hears a press first, but only the drawing that it bubbles to can say where it was.
var pressed: Grip? = none

pub live is_dragging = @drag is not none

pub fn press(grip: Grip) { @pressed = grip }

pub fn begin(event: PointerEvent) {
  grip = @pressed.take()
  if event.button != 0 or (@drag is some(drag) and drag.pointer != event.id) { return }
  @latest = Drag {
    pointer: event.id,
    grip,
    from: frame.locate(event),
    start: studio.set,
    layout: studio.layout_count,
  }

  if grip is none { follow(event) }
}

pub fn follow(event: PointerEvent) {
  held = @drag else return
  if held.pointer != event.id { return }
  at = frame.locate(event)
  if held.grip is some(grip) {
    studio.arrange(dragging.pulled(held.start, grip, at - held.from))
  } else {
    studio.probe_near(rounded(at.x))
  }
}

pub fn finish(event: PointerEvent) {
  if @drag?.pointer == event.id { @latest = none }
}

// Puts back whatever is being dragged.
pub fn cancel() {
  if @drag is some(held) { studio.arrange(held.start) }
  @latest = none
}

pub fn nudge(piece: Piece, event: KeyEvent) {
  direction = direction_of(event.key) else return
  if event.alt or event.ctrl or event.meta { return }
  event.prevent_default()
  millimeters = if event.shift { 50.0 } else { 10.0 }
  studio.arrange(dragging.pulled(studio.set, :body(piece), direction * millimeters))
}

table direction_of(key: Str) -> Vector? {
  "ArrowLeft"  => Vector(-1.0, 0.0)
  "ArrowRight" => Vector(1.0, 0.0)
  "ArrowUp"    => Vector(0.0, 1.0)
  "ArrowDown"  => Vector(0.0, -1.0)
  else         => none
}
