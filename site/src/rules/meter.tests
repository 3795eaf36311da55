import ./placing
import ./scene { Light, Scene }

fn lamp_at(center: Point) -> Scene {
  Scene { light: Light { center, size: 40 }, camera: Point(0, 600) }
}

fn brightness_at(set: Scene, at: Point) -> Brightness { Meter(Tracer(set)).read(Surface { at }) }

test "the soup gets all of a light that's overhead, and half of one that's 30 degrees up" {
  expect percent(brightness_at(lamp_at(Point(0, 490)), bowl.middle).direct) == 100
  expect percent(brightness_at(lamp_at(Point(-433, 340)), bowl.middle).direct) == 50
}

test "light fades with distance and slant" {
  // The path is 500 long against the meter's 310, and both of its cosines are 0.8.
  expect percent(brightness_at(lamp_at(Point(0, 400)), Point(300, 0)).direct) == 40
}

const low_lamp = lamp_at(Point(-500, 200))
const far_card = Card { center: Point(500, 200), length: 200 }

test "a white card fills a shadow by as much as it covers of the spot's view" {
  // The card is twice as far from the lamp as the soup is, so it gets half of the light. From the
  // spot it runs from 63.4 to 33.7 degrees off upright, and 0.9 * 0.5 * (0.894 - 0.555) / 2 is
  // 0.076.
  brightness = brightness_at(Scene { ..low_lamp, white_card: far_card }, Point(300, 0))
  expect brightness.direct == 0.0
  expect brightness.fill.is_near(0.076, 0.002)
}

test "a black card fills nothing, and can hide a white one" {
  expect brightness_at(Scene { ..low_lamp, black_card: far_card }, Point(300, 0)).fill == 0.0
  lid = Card { center: Point(350, 20), tilt: 90, length: 200 }
  set = Scene { ..low_lamp, white_card: far_card, black_card: lid }
  expect brightness_at(set, Point(300, 0)).fill == 0.0
}

test "no light comes off the back of a white card" {
  set = Scene { ..low_lamp, white_card: far_card }
  expect brightness_at(set, Point(550, 0)).total() == 0.0
}

test "a card that's in full light shines all along one side, at any tilt" {
  card = Card { center: Point(300, 300), tilt: each(-60..=60), length: 200 }
  expect Meter(Tracer(Scene { ..low_lamp, white_card: card })).patches.size == 16
}

test "a black card that's laid right on the white one leaves it dark" {
  card = Card { center: Point(300, 300), tilt: each(-60..=60), length: 200 }
  cover = Card { ..card, center: Point(299, 300) }
  expect Meter(Tracer(Scene { ..low_lamp, white_card: card, black_card: cover })).patches == []
}

test "a white card that lies behind a standing black one isn't lit through the table" {
  var set = lamp_at(Point(-500, 21))
  lying = Card { center: Point(-300, 0), tilt: each(-90..=-75), length: 80 }
  placing.put_card(edit set, :white, lying)
  placing.put_card(edit set, :black, Card { center: Point(-350, 200), length: 400 })
  expect Meter(Tracer(set)).patches == []
}

test "beside the bowl, either card casts a shadow and the bowl doesn't" {
  var set = lamp_at(Point(0, 450))

  // The table is 450 from the lamp, against the meter's 360.
  expect percent(Meter(Tracer(set)).direct_beside_bowl(Point(0, 0))) == 80
  shade = each(scene.Shade.white, scene.Shade.black)
  set.set_card(shade, Card { center: Point(100, 300), tilt: 90, length: 200 })
  expect percent(Meter(Tracer(set)).direct_beside_bowl(Point(0, 0))) == 40
  set.set_card(shade, Card { center: Point(0, 300), tilt: 90, length: 200 })
  expect Meter(Tracer(set)).direct_beside_bowl(Point(0, 0)) == 0.0
}
