import ./placing
import ./scene { Card, Light, Scene, Shade }
import ./survey { Survey }

const bare = Scene { light: Light { center: Point(-300, 420), size: 40 }, camera: Point(20, 590) }

// Where the ray ends, to the nearest millimeter, and whether it has landed there.
fn ending(set: Scene, sample: Point) -> (Int, Int, Bool) {
  edge = EdgeRay(Tracer(set), sample)
  (vector.rounded(edge.end().x), vector.rounded(edge.end().y), edge.lands)
}

test "a sample at the center takes the right corner, and one just right of it takes the left" {
  expect ending(bare, Point(0, 220)) == (260, 0, true)
  expect ending(bare, Point(1, 220)) == (-261, 0, true)
}

test "a ray lands on the table's very end, and runs off the stage if it would land past that" {
  for side in [-1, 1] {
    expect ending(bare, Point(-340 * side, 220)) == (600 * side, 0, true)
    (x, _, lands) = ending(bare, Point(-341 * side, 220))
    expect x * side > 620 and not lands
  }

  // This would land at 600.3.
  expect not ending(bare, Point(-366, 226)).2
}

test "a sample that's no higher than the rim has its ray stopped by the bowl's near side" {
  expect ending(bare, Point(-400, 110)) == (-130, 110, false)
  expect ending(bare, Point(400, 40)) == (123, 77, false)
  (x, _, lands) = ending(bare, Point(-400, 111))
  expect x > 620 and not lands
}

test "a card of either color stops a ray, before the rim or after it" {
  var set = bare
  shade = each(Shade.white, Shade.black)
  for (x, expected) in [
    (-100, (-100, 340, false)), (200, (200, 40, false)), (240, (240, 0, false)),
    (241, (240, 0, true)),
  ] {
    set.set_card(shade, Card { center: Point(x, if x < 0 { 400 } else { 100 }), length: 200 })
    expect ending(set, Point(-200, 440)) == expected
  }
}

test "a card stops a ray that would have run off the stage" {
  set = Scene { ..bare, black_card: Card { center: Point(600, 100), length: 200 } }
  expect ending(set, Point(-340, 160)) == (600, 60, false)
}

fn distance_to(face: geometry.Segment, at: Vector) -> F64 {
  (along, from_start) = (Vector.between(face.from, face.to), at - Vector.to(face.from))
  (from_start - along * (from_start.dot(along) / along.dot(along)).clamp(0.0, 1.0)).length()
}

// The claims would let a ray that doesn't land stop in midair.
test "a ray that doesn't land ends on the bowl or a card, or else off the stage" (wanted: Scene) {
  set = placing.settled(wanted)
  solids = bowl.edges + Shade.all.filter_map(shade => set.card(shade)).map(card => card.face())
  for edge in from_light(Tracer(set)) {
    if edge.lands or edge.end().x.abs() > 620.0 { continue }
    expect solids.any(face => distance_to(face, edge.end()) < 0.001)
  }
}

// Even the largest light is all on one side from here.
type FarLeft = Int where -600 <= it <= -260
type Height = Int where 0 <= it <= 640

test "from a light on one side, the soft edge on the other is just the spots between the landings" (
  x: FarLeft,
  y: Height,
  size: scene.LightSize,
  is_mirrored: Bool,
) {
  side = if is_mirrored { -1 } else { 1 }
  set = placing.settled(Scene { ..bare, light: Light { center: Point(x * side, y), size } })
  landings = from_light(Tracer(set)).filter(it => it.lands).map(it => it.end().x * F64(side))
  [near, far] = landings.sorted() else return
  marked = Survey(set).table_with(:soft_edge).map(spot => spot.x * side)
  for at in 135..=600 by 5 {
    // A sample is rounded, so a middle one can land a little outside the two.
    if (F64(at) - near).abs() < 5.0 or (F64(at) - far).abs() < 5.0 { continue }
    expect marked.has(at) == (near < F64(at) < far)
  }
}
