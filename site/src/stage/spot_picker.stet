// Chooses the measured spot by a tap or a slide. The stage and the strip each have a picker of
// their own, so that one hand can use the strip while the other holds a piece.
import ../rules/vector { rounded }
import ../stroke
import ../studio
import ./frame

pub helper spot_picker() {
  var pointer_id: Int? = none
  live pointer = stroke.follower()

  pub fn begin(event: PointerEvent) {
    if event.button != 0 { return }
    @pointer_id = event.id
    @pointer.land(event)
    follow(event)
  }

  pub fn follow(event: PointerEvent) {
    if @pointer_id != event.id { return }
    @pointer.move_to(event.client_x, event.client_y)
    if @pointer.is_sliding { probe_at(event) }
  }

  pub fn finish(event: PointerEvent) {
    if @pointer_id == event.id and @pointer.lift() { probe_at(event) }
  }

  pub fn call_off() { @pointer.drop() }
}

fn probe_at(event: PointerEvent) { studio.probe_near(rounded(frame.locate(event).x)) }
