import test_tabs { BrowserTab, css, open_tab }
import ../rules/scene { Card, Light }
import ../rules/sight { Sight }
import ../rules/tracer { Tracer }
import ../steps { drag, open_with }

with test_tabs

const direct = "#direct-glow"
const fill = "#fill-glow"

// How opaque a layer of glow is at a place in the room, from 0 to 255.
fn glow_at(tab: BrowserTab, layer: Str, x: Int, y: Int) -> Int {
  scale = tab.bounding_box(css("#stage")).width / 1240.0
  tab.color_at(css(layer), F64(x + 620) * scale, F64(660 - y) * scale).a
}

const side_lamp = Scene {
  light: Light { center: Point(-500, 200), size: 40 },
  camera: Point(200, 600),
}

test "the air glows in the light, less in a soft edge, and not at all in a full shadow" {
  tab = open_tab("/")
  expect glow_at(tab, direct, 320, 120) > glow_at(tab, direct, 320, 5) > 0
  expect glow_at(tab, direct, 150, 20) == 0
  drag(tab, (-330, 330), (300, 300))
  expect glow_at(tab, direct, 150, 20) > 0 and glow_at(tab, direct, -150, 20) == 0
}

test "the air is dark behind a black card, until that's moved away" {
  tab = open_with(Scene { ..side_lamp, black_card: Card { center: Point(-300, 120), length: 240 } })
  expect glow_at(tab, direct, -310, 150) > 0 and glow_at(tab, direct, -290, 150) == 0
  expect glow_at(tab, direct, -310, 2) > 0 and glow_at(tab, direct, -290, 2) == 0
  drag(tab, (-300, 120), (-200, 120))
  expect glow_at(tab, direct, -290, 150) > 0 and glow_at(tab, direct, -190, 150) == 0
}

test "all over the room, the air glows just where the light can be seen" {
  set_time_limit(120s)
  set = Scene {
    light: Light { center: Point(-350, 400), size: 150 },
    camera: Point(200, 600),
    white_card: Card { center: Point(-330, 220), tilt: -70, length: 200 },
    black_card: Card { center: Point(-100, 400), tilt: 25, length: 240 },
  }

  (tab, tracer) = (open_with(set), Tracer(set))
  var dark = 0, lit = 0
  for x in -550..=550 by 100 {
    for y in 40..=600 by 80 {
      // A pixel on the very edge of a shadow could go either way.
      around =
        [(-3, -3), (-3, 3), (3, -3), (3, 3)].map(((dx, dy)) => Sight(tracer, Point(x + dx, y + dy)))
      if around.all(sight => sight.visible == 0) {
        expect glow_at(tab, direct, x, y) == 0
        dark += 1
      } else if around.all(sight => sight.visible >= 6) {
        expect glow_at(tab, direct, x, y) > 0
        lit += 1
      }
    }
  }

  expect dark >= 30 and lit >= 30
}

test "a black card that lies right on the lamp puts out the light in the air" {
  lamp = Light { center: Point(0, 500), size: 100 }
  cover = Card { center: lamp.center, tilt: 90, length: 240 }
  tab = open_with(Scene { ..side_lamp, light: lamp, black_card: cover })
  expect glow_at(tab, direct, 0, 300) == 0 and glow_at(tab, direct, 400, 100) == 0
  tab.click("Use the black card")
  expect glow_at(tab, direct, 0, 300) > 0 and glow_at(tab, direct, 400, 100) > 0
}

test "the white card's glow stops at the bowl, at a black card and at its own back" {
  tab = open_with(Scene {
    light: Light { center: Point(250, 550), size: 40 },
    camera: Point(-300, 500),
    white_card: Card { center: Point(200, 42), tilt: 45, length: 120 },
  })

  expect glow_at(tab, fill, 130, 60) > 0 and glow_at(tab, fill, 90, 60) == 0

  // The card is lower than the rim, so it can't light the air just over the soup.
  expect glow_at(tab, fill, 60, 100) == 0
  expect glow_at(tab, fill, 215, 30) == 0
  expect glow_at(tab, fill, 120, 220) > 0

  // The black card ends up level, from x = 0 to x = 160.
  tab.click("Use the black card")
  drag(tab, (-210, 120), (120, 300))
  tab.type("Black card's tilt", "90")
  tab.type("Black card's length", "160")
  drag(tab, (120, 300), (80, 190))
  expect glow_at(tab, fill, 120, 170) > 0 and glow_at(tab, fill, 120, 220) == 0
}
