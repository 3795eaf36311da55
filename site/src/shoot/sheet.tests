import ../rules/geometry { Point }
import ./brief { Brief }

const card = Card { center: Point(-400, 120), length: 240 }

test "the sheet has a line for each piece that differs, with the light first and the black card last" {
  standing = Scene { ..Brief.noon_sun.opening(), black_card: card }
  plan = Scene {
    light: Light { center: Point(-200, 350), size: 60 },
    camera: standing.camera,
    white_card: card,
  }

  expect between(standing, plan).map(line => line.words()) == [
    "Lamp: 20 cm left, 35 cm up, 6 cm across",
    "White card: 40 cm left, 12 cm up, 24 cm long, tilt 0°",
    "Black card: take it away",
  ]
  expect between(plan, standing).map(line => line.words()) == [
    "Window: center, 50 cm up, 30 cm across",
    "White card: take it away",
    "Black card: 40 cm left, 12 cm up, 24 cm long, tilt 0°",
  ]
  expect between(plan, plan).is_empty()
}

test "a line rounds nothing off" {
  expect Line.light(Light { center: Point(1, 507), size: 121 }).words()
    == "Window: 0.1 cm right, 50.7 cm up, 12.1 cm across"
  expect Line.card(:black, Card { center: Point(-213, 301), tilt: -37, length: 239 }).words()
    == "Black card: 21.3 cm left, 30.1 cm up, 23.9 cm long, tilt -37°"
}

test "tilts of 90° and -90° differ, though the card lies level in both" {
  standing = Scene { ..Brief.noon_sun.opening(), white_card: Card { ..card, tilt: 90 } }
  plan = Scene { ..standing, white_card: Card { ..card, tilt: -90 } }
  expect between(standing, plan).map(line => line.words())
    == ["White card: 40 cm left, 12 cm up, 24 cm long, tilt -90°"]
}
