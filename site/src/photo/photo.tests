import test_tabs { BrowserTab, TestColor, css, role }
import ../rules/geometry { Point }
import ../rules/placing
import ../rules/scene { Card, Light, Scene }
import ../rules/sight { Beam, Sight }
import ../rules/tracer { Tracer }
import ../shoot/planning { checked, do_real_window, move_piece, open_brief, plan_lamp }
import ../steps { choose_spot, drag, open_passage, open_with, reply, shown, status }

with test_tabs

// Opens passage 8, with the camera straight overhead.
fn from_overhead() -> BrowserTab {
  tab = open_passage(:free)
  drag(tab, (250, 490), (0, 590))
  tab
}

// From overhead, the picture is a map that's 490 mm square, with the side view's x running down it.
fn color_at(tab: BrowserTab, x: F64, across: F64 = 0.0) -> TestColor {
  size = tab.bounding_box(css("#photo")).width
  tab.color_at(css("#photo"), size * (0.5 + across / 490.0), size * (0.43 + x / 490.0))
}

test "the shadow falls away from the window, and the white card lifts it" {
  tab = from_overhead()
  expect color_at(tab, -180.0).g > 200
  expect 100 < color_at(tab, 190.0).g < 160
  tab.click("Use the white card")
  expect color_at(tab, 190.0).g < 70
}

test "the soup turns pale where glare is marked, and stays red elsewhere" {
  tab = from_overhead()
  expect color_at(tab, -105.0).b < 70 and tab.is_visible(role(:img, "A bowl of soup with no shine"))

  // The window's ends are at about (-338, 500) and (-62, 618), so it's mirrored left of x = -30.
  drag(tab, (-330, 330), (-200, 560))
  expect color_at(tab, -105.0).b > 120 and tab.is_visible(role(:img, "A bowl of soup that shines"))
  expect color_at(tab, 105.0).b < 70
}

test "a card in front of the lens covers the part of the soup that it hides" {
  tab = from_overhead()
  drag(tab, (380, 120), (120, 400))
  tab.type("White card's tilt", "90")
  expect color_at(tab, 105.0).b == 207 and color_at(tab, -105.0).b < 70
  expect color_at(tab, 119.0).b == 207
}

const white_band = (217, 214, 207)
const black_band = (12, 12, 12)
const light_band = (23, 19, 15)

fn is_band(color: TestColor, band: (Int, Int, Int)) -> Bool { (color.r, color.g, color.b) == band }

// Which of these spots of soup the picture shows a band in place of. The soup is 35 mm above the
// middle of the bowl, and is squashed by the camera's angle.
fn under_band(tab: BrowserTab, band: (Int, Int, Int), camera: Point, xs: [Int]) -> List<Int> {
  toward = Vector.between(bowl.middle, camera).with_length(1.0)
  side = if camera.x < 0 { -1.0 } else { 1.0 }
  xs.filter(x => is_band(color_at(tab, side * toward.y * F64(x) - 35.0 * toward.x.abs()), band))
}

// This is the camera of "The real window". From here the rim hides the soup left of x = -96.
const low_camera = Point(-460, 360)

test "a card's band covers just the soup that the checklist says is hidden" {
  set_time_limit(120s)
  tab = open_brief(:real_window)
  do_real_window(tab)
  expect status(tab) == "Done" and checked(tab)[3] == "0 cm"
  expect under_band(tab, white_band, low_camera, [-110, -85, 0]) == []

  // Now the camera's line over the card's top lands at 12.
  move_piece(tab, (-300, 120), (-250, 120))
  expect checked(tab)[3] == "✗ 11 cm (was 0 cm)"
  expect under_band(tab, white_band, low_camera, [-110, -85, 0, 25]) == [-85, 0]
}

test "outside the shoot too, and for the black card, a band leaves out what's behind the rim" {
  set_time_limit(120s)
  tab = open_with(Scene {
    light: Light { center: Point(300, 400), size: 440 },
    camera: low_camera,
    black_card: Card { center: Point(-250, 120), length: 240 },
  })

  expect under_band(tab, black_band, low_camera, [-110, -85]) == [-85]
}

test "the picture is dark until the lamp is switched on" {
  tab = open_passage(:lamp)
  expect color_at(tab, 200.0).r < 50
  tab.click("Switch it on")
  expect color_at(tab, 200.0).r > 150
}

test "a black card's shadow falls on the table and the soup" {
  set_time_limit(120s)

  // The card hides the lamp from all of the soup, and from the table out to x = 350.
  tab = open_with(Scene {
    light: Light { center: Point(-200, 600), size: 40 },
    camera: Point(0, 330),
    black_card: Card { center: Point(-180, 480), tilt: 90, length: 220 },
  })

  places = [(-190.0, 0.0), (-105.0, 0.0), (105.0, 0.0), (260.0, 0.0), (0.0, 220.0)]
  for (x, across) in places { expect color_at(tab, x, across: across).r < 70 }
  tab.click("Use the black card")
  for (x, across) in places { expect color_at(tab, x, across: across).r > 140 }
}

test "a narrow shadow crosses the rim and the table beside the bowl, as well as the soup" {
  set_time_limit(120s)

  // The full shadow reaches 70 each way at the rim's height, and 82 on the table.
  tab = open_with(Scene {
    light: Light { center: Point(0, 600), size: 40 },
    camera: Point(0, 330),
    black_card: Card { center: Point(0, 400), tilt: 90, length: 80 },
  })

  for across in [0.0, 126.5, 220.0] { expect color_at(tab, 0.0, across: across).r < 70 }
  expect color_at(tab, 126.5).r > 140 and color_at(tab, 170.0, across: 220.0).r > 140
}

test "glare that a card splits in two is painted in two" {
  set_time_limit(120s)

  // The window is mirrored from -78 to 78, and the card catches the traces from -14 to 14.
  tab = open_with(Scene {
    light: Light { center: Point(0, 620), size: 500 },
    camera: Point(0, 330),
    black_card: Card { center: Point(0, 540), tilt: 90, length: 80 },
  })

  // These places are all clear of the cream and the garnish.
  for x in [-68.0, 68.0] { expect color_at(tab, x, across: -70.0).b > 110 }
  for x in [-90.0, 0.0, 90.0] { expect color_at(tab, x, across: -60.0).b < 90 }
}

test "it's dark where a card hides one part of the window, and the bowl hides the rest" {
  set_time_limit(120s)

  // From the soup at x = -100, the rim hides the window's foot and the card hides its head.
  over_soup = Scene {
    light: Light { center: Point(-344, 355), size: 225 },
    camera: Point(0, 330),
    black_card: Card { center: Point(-223, 297), tilt: 41, length: 180 },
  }

  // From the table at x = 140, the bowl hides the window's left and the card hides its right.
  over_table = Scene {
    light: Light { center: Point(129, 500), size: 375 },
    camera: Point(0, 330),
    black_card: Card { center: Point(264, 200), tilt: -68, length: 355 },
  }

  (set, x) = each((over_soup, -100), (over_table, 140))
  tab = open_with(set)
  choose_spot(tab, x)
  expect shown(tab, "#tally") == "0 visible + 24 blocked = 24"
  expect color_at(tab, F64(x)).r < 70
}

// In the picture the bowl is round and the light is square, so light can come round the bowl's side
// where the side view has none. This says that even the square's edge is behind the china.
fn is_behind_round_bowl(beam: Beam, light: Light) -> Bool {
  bowl.outside.any(ring => {
    progress = F64(ring.y) / F64(beam.sample.y)
    x = F64(beam.spot.x) + F64(beam.sample.x - beam.spot.x) * progress
    progress <= 1.0 and Vector(x, F64(light.size) / 2.0 * progress).length() < F64(ring.x - 2)
  })
}

fn is_out_of_reach(reading: survey.Reading, light: Light) -> Bool {
  reading.sight.beams.all(beam => match beam.fate {
    :blocked(hit) if hit.obstacle == :bowl =>
      reading.is_on_soup() or is_behind_round_bowl(beam, light)
    :blocked(_) | :never_leaves => true
    :arrives => false
  })
}

fn obstacle_of(beam: Beam) -> Obstacle? {
  if beam.fate is :blocked(hit) { hit.obstacle } else { none }
}

test "down its middle, the picture is dark wherever no light can reach, whatever is in the way" {
  set_time_limit(120s)
  light = each(
    Light { center: Point(-380, 250), size: 300 },
    Light { center: Point(340, 360), size: 250 },
    Light { center: Point(-330, 380), size: 400 },
  )

  // The card hangs in front of one half of the light.
  var set = Scene { light, camera: Point(0, 330) }
  half = Vector.between(light.center, each(light.face().from, light.face().to))
  ahead = Vector.between(light.center, bowl.middle).with_length(70.0)
  placing.put_card(edit set, :black, Card {
    center: (Vector.to(light.center) + half * 0.6 + ahead).nearest_point(),
    tilt: (180 - vector.rounded(half.degrees())).floor_mod(180) - 90,
    length: max(light.size * 3 / 5, 80),
  })

  // A pixel is slow to read, so this reads the middle one of each kind of shadow. One on the very
  // edge of a shadow could go either way.
  readings = Survey(set).readings.filter(it => -205 <= it.spot.x <= 270)
  var dark = Map<(Bool, Bool, Bool), List<Int>>()
  for i in 1..readings.size - 1 {
    if not readings[i - 1..i + 2].all(it => is_out_of_reach(it, light)) { continue }
    stops = readings[i].sight.beams.filter_map(beam => obstacle_of(beam))
    kind = (readings[i].is_on_soup(), stops.has(:bowl), stops.has(:card(:black)))
    dark.get_or_insert(kind, []).push(readings[i].spot.x)
  }

  tab = open_with(set)
  expect not dark.is_empty()
  for _, xs in dark { expect color_at(tab, F64(xs[xs.size / 2])).r < 70 }
  brightest = readings.max_by(it => it.brightness.direct) else panic("there are readings")
  expect color_at(tab, F64(brightest.spot.x)).r > 100
}

// The top of the rim is a ring, which this follows.
fn rim_color_at(tab: BrowserTab, x: Int) -> TestColor {
  color_at(tab, F64(x), across: (126.5 * 126.5 - F64(x * x)).sqrt())
}

const shaded_rim = Scene {
  light: Light { center: Point(0, 600), size: 40 },
  camera: Point(0, 330),
  black_card: Card { center: Point(6, 400), tilt: 90, length: 80 },
}

test "the rim is dark near the end of a card's full shadow" {
  set_time_limit(120s)

  // At the rim's height, the full shadow runs from -55 to 85.
  expect rim_color_at(open_with(shaded_rim), 77).r < 70
}

test "a card's full shadow on the rim is as wide as the tracer says, wherever it falls" {
  set_time_limit(120s)
  tab = open_with(shaded_rim)
  var set = shaded_rim

  // A bigger lamp leaves a narrower full shadow, and the last is under 2 cm wide.
  for (size, x) in [(40, -6), (40, 1), (80, -3), (80, 8), (130, 4)] {
    card = set.black_card else panic("the card is there")
    drag(tab, (card.center.x, 400), (x, 400))
    tab.type("Size of the light", "{size}")
    placing.move(edit set, :card(:black), Point(x, 400))
    placing.resize_light(edit set, size)
    tracer = Tracer(set)
    shadow =
      List.filled_by(241, i => i - 120).filter(it => Sight(tracer, Point(it, 111)).visible == 0)

    // The page measures every 5 mm, and a pixel is about 2 across.
    [first, .., last] = shadow else panic("there's a full shadow")
    expect rim_color_at(tab, first + 7).r < 70 and rim_color_at(tab, last - 7).r < 70
    expect rim_color_at(tab, last + 12).r > 70
  }
}

test "a light in front of the lens shows its dark back over the soup that it hides" {
  set_time_limit(120s)
  tab = open_with(Scene {
    light: Light { center: Point(0, 400), size: 300 },
    camera: Point(0, 590),
  })

  // The soup goes on a little past its last spots, which are at 115.
  for x in [-119.0, -60.0, 0.0, 119.0] { expect is_band(color_at(tab, x), light_band) }
  expect tab.is_visible(role(:img, "The window is between the camera and the soup."))

  // Now it hides the spots from -75 to 75.
  tab.type("Size of the light", "60")
  for x in [-75.0, 75.0] { expect is_band(color_at(tab, x), light_band) }
  for x in [-81.0, 81.0] { expect color_at(tab, x).r > 140 }
  expect tab.is_visible(role(:img, "The lamp is between the camera and the soup."))
}

test "a lamp that's switched off hides the soup too" {
  tab = open_passage(:lamp)
  tab.click("New setup")
  expect tab.is_visible(role(:img, "A bowl of soup in the dark"))

  // This camera is on the left, so the soup's right is at the top of its picture.
  expect not is_band(color_at(tab, -65.0), light_band)
  drag(tab, (-480, 280), (-60, 400))
  expect tab.is_visible(role(:img, "The lamp is between the camera and the soup."))
  expect is_band(color_at(tab, -65.0), light_band) and not is_band(color_at(tab, 65.0), light_band)
}

test "a lamp in front of nothing but the rim has no band, and one that hides soup covers just that" {
  set_time_limit(120s)
  tab = open_brief(:noon_sun)
  (camera, xs) = (Point(380, 440), [50, 55, 80, 105, 110, 115])
  plan_lamp(tab, (290, 280))
  tab.click("Move the stands")
  expect checked(tab)[3] == "0 cm"
  expect under_band(tab, light_band, camera, xs) == []
  expect tab.name_of(css("#photo")) == "A bowl of soup with no shine"
  move_piece(tab, (290, 280), (280, 290))
  expect checked(tab)[3] == "✗ 5.5 cm (was 0 cm)"
  expect under_band(tab, light_band, camera, xs) == [55, 80, 105]
  expect tab.name_of(css("#photo")) == "The lamp is between the camera and the soup."
}

test "passage 5 doesn't say that a lamp in front of the rim is in the way" {
  set_time_limit(120s)
  tab = open_passage(:lamp)
  for _ in 0..2 { tab.click("New setup") }
  drag(tab, (0, 560), (300, 140))
  expect under_band(tab, light_band, Point(520, 250), [0, 60, 80, 100, 115]) == []
  expect tab.name_of(css("#photo")) == "A bowl of soup in the dark"
  tab.click("Switch it on")
  expect reply(tab)
    == "Your guess missed. Move the lamp into the blue wedge that comes up off the soup."
}

test "passage 4 says that the window is in the way only once it hides soup that was in view" {
  set_time_limit(120s)
  tab = open_passage(:shine)
  xs = [-115, -110, -105, -100]
  drag(tab, (120, 560), (-470, 600))
  expect under_band(tab, light_band, Point(-470, 600), xs) == []
  expect reply(tab) == "No trace reaches the window, so the soup looks matte."
  drag(tab, (-470, 600), (-500, 600))
  expect under_band(tab, light_band, Point(-500, 600), xs) == [-105, -100]
  expect reply(tab) == "The window is between the camera and the soup."
}
