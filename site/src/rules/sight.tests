import ./bowl
import ./scene { Card, Light, Scene }

// The samples are at x = -115, -105 and so on up to 115, all 440 above the table.
const overhead = Scene {
  light: Light { center: Point(0, 440), size: 240 },
  camera: Point(400, 400),
}

fn counts(set: Scene, spot: Point) -> (Int, Int, Shading) {
  sight = Sight(Tracer(set), spot)
  (sight.visible, sight.blocked, sight.shading())
}

test "a spot sees more of the light as it comes out from under the bowl" {
  expect counts(overhead, Point(100, 0)) == (0, 24, :shadow)

  // The line from x = 150 past the rim at (130, 110) reaches the light at x = 70.
  expect counts(overhead, Point(150, 0)) == (5, 19, :soft_edge)
  expect counts(overhead, Point(300, 0)) == (24, 0, :lit)
  expect counts(overhead, bowl.middle) == (24, 0, :lit)
}

test "either card hides the half of the light that it covers" {
  var set = overhead
  shade = each(scene.Shade.white, scene.Shade.black)
  set.set_card(shade, Card { center: Point(100, 300), tilt: 90, length: 200 })
  expect counts(set, bowl.middle) == (12, 12, :soft_edge)
  expect Sight(Tracer(set), bowl.middle).beams[23].fate is :blocked(hit)
    and hit.obstacle == :card(shade)
}

test "a beam ends at the first thing in its way" {
  card = Card { center: Point(0, 300), tilt: 90, length: 400 }
  beams = Sight(Tracer(Scene { ..overhead, black_card: card }), Point(100, 0)).beams
  expect beams.all(beam => beam.end().y.is_near(300.0, 1e-9))
}

test "light can't get under the bowl through a corner of its outline" {
  for corner in bowl.outline {
    ray = Ray.between(Point(corner.x, 500), Point(corner.x, 0))
    expect Tracer(overhead).first_hit(ray, one_step) is not none
  }
}

test "no beam is drawn past anything solid" (set: Scene, spot: Point) {
  cards = scene.Shade.all.filter_map(shade => set.card(shade)).map(card => card.face())
  for beam in Sight(Tracer(set), spot).beams {
    end = beam.reach()
    for solid in cards + bowl.edges {
      if Ray.between(beam.sample, spot).reach_to(solid) is some(reach) {
        expect end.is_within(reach)
      }
    }
  }
}

test "a spot behind the light sees none of it" {
  low = Scene { ..overhead, light: Light { center: Point(-400, 90), size: 100 } }
  expect counts(low, Point(-450, 0)) == (0, 24, :behind_light)
  expect counts(low, Point(-400, 0)) == (0, 24, :behind_light)
  expect counts(low, Point(-350, 0)) == (24, 0, :lit)
}

test "the soup stops a beam at its surface" {
  expect Sight(Tracer(overhead), Point(60, 0)).beams.all(beam => beam.end().y.is_near(89.0, 1e-9))
}
