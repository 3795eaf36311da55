// What it does to a scene to take hold of something and pull.
import ./geometry { Point }
import ./placing
import ./scene { Piece, Scene, Shade }
import ./vector { Vector, rounded }

pub type End = first | second

// A piece is moved by its body, and resized or tilted by one of its ends.
pub type Grip = body(Piece) | light_end(End) | card_end(Shade, End)

// The two scenes differ only in what the grip is for.
spec fn keeps_the_rest(grip: Grip, before: Scene, after: Scene) -> Bool {
  match grip {
    :body(:light) =>
      after == Scene { ..before, light: after.light } and after.light.size == before.light.size
    :light_end(_) => after == Scene { ..before, light: after.light }
    :body(:camera) => after == Scene { ..before, camera: after.camera }
    :body(:card(shade)) => keeps_all_but_card(shade, before, after)
      and after.card(shade)?.tilt == before.card(shade)?.tilt
      and after.card(shade)?.length == before.card(shade)?.length
    :card_end(shade, _) => keeps_all_but_card(shade, before, after)
  }
}

spec fn keeps_all_but_card(held: Shade, before: Scene, after: Scene) -> Bool {
  after.light == before.light
    and after.camera == before.camera
    and (after.card(held) is none) == (before.card(held) is none)
    and every shade: Shade { shade == held or after.card(shade) == before.card(shade) }
}

// Each move is measured from the start, so rounding doesn't build up. If something else changes the
// set, the drag starts again from there.
pub type Drag { grip: Grip, start: Scene, from: Vector, latest: Scene, at: Vector }
  claim keeps_the_rest(@grip, @start, @latest)

pub fn Drag.new(grip: Grip, set: Scene, at: Vector) -> Drag {
  Drag { grip, start: set, from: at, latest: set, at }
}

pub fn Drag.move_to(edit self, set: Scene, to: Vector) -> Scene {
  // Whatever else has been done to the set since the drag began, it isn't undone.
  claim keeps_the_rest(old @grip, set, result)

  if set != @latest { self = Drag(@grip, set, @at) }
  @latest = pulled(@start, @grip, to - @from)
  @at = to
  @latest
}

pub fn Drag.put_back(self, set: Scene) -> Scene {
  claim keeps_the_rest(@grip, set, result)

  if set == @latest { @start } else { set }
}

pub fn pulled(start: Scene, grip: Grip, pull: Vector) -> Scene {
  claim keeps_the_rest(grip, start, result)

  var set = start
  match grip {
    :body(piece) => if set.position(piece) is some(at) {
      placing.move(edit set, piece, (Vector.to(at) + pull).nearest_point())
    }
    :light_end(end) => stretch_light(edit set, end, pull)
    :card_end(shade, end) => swing_card(edit set, shade, end, pull)
  }

  set
}

pub fn End.of(self, face: geometry.Segment) -> Point {
  if self == :first { face.from } else { face.to }
}

// The light grows from its middle, so both ends move.
fn stretch_light(edit set: Scene, end: End, pull: Vector) {
  outward = Vector.between(set.light.center, end.of(set.light.face())).with_length(1.0)
  placing.resize_light(edit set, set.light.size + rounded(2.0 * pull.dot(outward)))
}

// A card swings on its other end, so one that stands on the table can be leaned without lifting it.
fn swing_card(edit set: Scene, shade: Shade, end: End, pull: Vector) {
  card = set.card(shade) else return
  half = Vector.between(card.center, end.of(card.face()))
  pivot = Vector.to(card.center) - half
  arm = half * 2.0 + pull
  length = rounded(arm.length()).clamp(scene.shortest_card, scene.longest_card)

  // A card looks the same after half a turn, which brings any angle between -90 and 90.
  tilt = (180 - rounded(arm.degrees())).floor_mod(180) - 90
  center = (pivot + arm.with_length(F64(length) / 2.0)).nearest_point()
  placing.put_card(edit set, shade, scene.Card { center, tilt, length })
}
