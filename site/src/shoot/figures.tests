import ../rules/geometry { Point }
import ../rules/scene { Card, Light, Shade }
import ./brief { Brief }

fn upright(x: Int, y: Int) -> Card { Card { center: Point(x, y), length: 240 } }

test "the edge is the bowl's own, and the shadow is lit by the cards" {
  set = Scene {
    light: Light { center: Point(400, 400), size: 300 },
    camera: Point(250, 490),
    white_card: upright(-400, 120),
  }

  expect Survey(set).width_of(:soft_edge) == 145
  expect Figures(set)
    == Figures { edge: 265, is_edge_cut_short: false, glare: 0, soup: 58, shadow: 9, hidden: 0 }
}

test "a card's own shadow isn't one to fill" {
  set = Scene {
    ..Brief.noon_sun.opening(),
    black_card: Card { center: Point(400, 60), tilt: 90, length: 300 },
  }

  expect Survey(set).width_of(:shadow) > 0 and Figures(set).shadow is none
}

// The camera's line over the rim at (-123, 110) lands at -96, so it sees the 43 spots from -95 on.
const low_camera = Brief.real_window.opening()

test "a card hides only soup that the rim left in view" {
  expect Figures(low_camera).hidden == 0
  expect Figures(Scene { ..low_camera, white_card: upright(-250, 120) }).hidden == 110
  expect Figures(Scene { ..low_camera, black_card: upright(-250, 250) }).hidden == 215
}

test "a card that's in front of nothing but the rim leaves the shot clear" {
  set = Scene { ..low_camera, white_card: upright(-300, 120) }
  expect Survey(set).traces.any(it => it.first_meets(:card(:white)))
  expect Figures(set).hidden == 0
}

test "the light hides soup too, and what two pieces hide is counted once" {
  set = Scene { ..low_camera, light: Light { center: Point(-300, 270), size: 300 } }
  expect Figures(set).hidden == 215
  expect Figures(Scene { ..set, white_card: upright(-250, 120) }).hidden == 215
}

test "a card covers just the spots that are counted as hidden" {
  shade = each(Shade.white, Shade.black)
  for (x, count) in [(-300, 0), (-250, 22)] {
    var set = low_camera
    set.set_card(shade, upright(x, 120))
    covered = Survey(set).traces.filter(it => it.is_hidden_above_rim_by(:card(shade)))
    expect covered.map(it => it.spot.x) == List.filled_by(count, i => -95 + 5 * i)
    expect Figures(set).hidden == 5 * count
  }
}

test "the light covers just the spots that are counted as hidden" {
  for (center, count) in [(Point(290, 280), 0), (Point(280, 290), 11)] {
    set = Scene { ..Brief.noon_sun.opening(), light: Light { center, size: 60 } }
    now = Survey(set)
    expect now.traces.any(it => it.spot.x == 110 and it.first_meets(:back_of_light))
    covered = now.traces.filter(it => it.is_hidden_above_rim_by(:back_of_light))
    expect covered.map(it => it.spot.x) == List.filled_by(count, i => 55 + 5 * i)
    expect Figures(set).hidden == 5 * count and now.is_light_in_shot() == (count > 0)
  }
}
