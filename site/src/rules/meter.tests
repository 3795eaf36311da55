import ./placing
import ./scene { Light, Scene }
import ./survey

fn lamp_at(center: Point) -> Scene {
  Scene { light: Light { center, size: 40 }, camera: Point(0, 600) }
}

fn brightness_at(set: Scene, at: Point) -> Brightness { Meter(Tracer(set)).read(Surface { at }) }

test "the soup gets all of a light that's overhead, and half of one that's 30 degrees up" {
  expect percent(brightness_at(lamp_at(Point(0, 490)), bowl.middle).direct) == 100
  expect percent(brightness_at(lamp_at(Point(-433, 340)), bowl.middle).direct) == 50
}

test "light fades with distance and slant" {
  // The path is 500 long against the meter's 310, and both of its cosines are 0.8.
  expect percent(brightness_at(lamp_at(Point(0, 400)), Point(300, 0)).direct) == 40
}

const low_lamp = lamp_at(Point(-500, 200))
const far_card = Card { center: Point(500, 200), length: 200 }

test "a white card fills a shadow by as much as it covers of the spot's view" {
  // The card is twice as far from the lamp as the soup is, so it gets half of the light. From the
  // spot it runs from 63.4 to 33.7 degrees off upright, and 0.9 * 0.5 * (0.894 - 0.555) / 2 is
  // 0.076.
  brightness = brightness_at(Scene { ..low_lamp, white_card: far_card }, Point(300, 0))
  expect brightness.direct == 0.0
  expect brightness.fill.is_near(0.076, 0.002)
}

test "a black card fills nothing, and can hide a white one" {
  expect brightness_at(Scene { ..low_lamp, black_card: far_card }, Point(300, 0)).fill == 0.0
  lid = Card { center: Point(350, 20), tilt: 90, length: 200 }
  set = Scene { ..low_lamp, white_card: far_card, black_card: lid }
  expect brightness_at(set, Point(300, 0)).fill == 0.0
}

test "no light comes off the back of a white card" {
  set = Scene { ..low_lamp, white_card: far_card }
  expect brightness_at(set, Point(550, 0)).total() == 0.0
}

test "a card that's in full light shines all along one side, at any tilt" {
  card = Card { center: Point(300, 300), tilt: each(-60..=60), length: 200 }
  expect Meter(Tracer(Scene { ..low_lamp, white_card: card })).patches.size == 16
}

test "a black card that's laid right on the white one leaves it dark" {
  card = Card { center: Point(300, 300), tilt: each(-60..=60), length: 200 }
  cover = Card { ..card, center: Point(299, 300) }
  expect Meter(Tracer(Scene { ..low_lamp, white_card: card, black_card: cover })).patches == []
}

test "a white card that lies behind a standing black one isn't lit through the table" {
  var set = lamp_at(Point(-500, 21))
  lying = Card { center: Point(-300, 0), tilt: each(-90..=-75), length: 80 }
  placing.put_card(edit set, :white, lying)
  placing.put_card(edit set, :black, Card { center: Point(-350, 200), length: 400 })
  expect Meter(Tracer(set)).patches == []
}

test "beside the bowl, either card casts a shadow and the bowl doesn't" {
  var set = lamp_at(Point(0, 450))

  // The table is 450 from the lamp, against the meter's 360.
  expect percent(Meter(Tracer(set)).direct_beside_bowl(Point(0, 0))) == 80
  shade = each(scene.Shade.white, scene.Shade.black)
  set.set_card(shade, Card { center: Point(100, 300), tilt: 90, length: 200 })
  expect percent(Meter(Tracer(set)).direct_beside_bowl(Point(0, 0))) == 40
  set.set_card(shade, Card { center: Point(0, 300), tilt: 90, length: 200 })
  expect Meter(Tracer(set)).direct_beside_bowl(Point(0, 0)) == 0.0
}

fn is_open(set: Scene, from: Point, to: Point) -> Bool {
  cards = scene.Shade.all.filter_map(shade => set.card(shade)).map(card => card.face())
  not (cards + bowl.edges).any(solid => Segment { from, to }.crosses(solid))
}

// The two cosines over the distance, by way of angles.
fn strength(from: Point, aim: Vector, to: Point, facing: Vector, nearest: F64) -> F64 {
  path = Vector.between(from, to)
  leaving = (path.degrees() - aim.degrees()).to_radians().cos()
  landing = (path.degrees() + 180.0 - facing.degrees()).to_radians().cos()
  if leaving <= 0.0 or landing <= 0.0 {
    0.0
  } else {
    leaving * landing / max(path.length(), nearest)
  }
}

// The claims are content with one open path, and so would let the rest of the light through too.
test "a spot gets light from just the samples and the parts of the card that it can see" (
  wanted: Scene,
) {
  set = placing.settled(wanted)
  meter = Meter(Tracer(set))
  (aim, up) = (Vector.between(set.light.center, bowl.middle), Vector(0.0, 1.0))
  samples = set.light.samples()
  full = samples.sum(at => strength(at, aim, bowl.middle, aim * -1.0, 1.0))
  for i in 0..survey.spots.size by 6 {
    spot = survey.spots[i]
    seen = samples.filter(at => set.light.faces(spot) and is_open(set, at, spot))
    direct = seen.sum(at => strength(at, aim, spot, up, 1.0)) / full
    fill = meter.patches.filter(patch => is_open(set, patch.surface.at, spot)).sum(patch => {
      half = patch.width / 2.0
      patch.glow * half * strength(patch.surface.at, patch.surface.facing, spot, up, half)
    })

    read = meter.read(Surface { at: spot })
    expect read.direct.is_near(direct, 1e-9) and read.fill.is_near(fill, 1e-9)
  }
}

// The claims don't say where a patch is.
test "whatever shines is within the white card, as that's drawn" (wanted: Scene) {
  set = placing.settled(wanted)
  card = set.white_card else return
  along = Vector.between(card.face().from, card.face().to).with_length(1.0)
  for patch in Meter(Tracer(set)).patches {
    offset = Vector.between(card.center, patch.surface.at)
    expect offset.dot(along).abs() <= F64(card.length) / 2.0
    expect offset.dot(along.turned_left()).abs() <= 4.0
  }
}
