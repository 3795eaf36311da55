import ./scene { Card, Light }

const start = Scene {
  light: Light { center: Point(0, 500), size: 200 },
  camera: Point(400, 400),
  white_card: Card { center: Point(300, 200), length: 200 },
}

test "pulling an end of the light along its face changes its size by twice as much" {
  expect pulled(start, :light_end(:second), Vector(30.0, 77.0)).light
    == Light { center: Point(0, 500), size: 260 }
  expect pulled(start, :light_end(:first), Vector(30.0, 0.0)).light.size == 140
  expect pulled(start, :light_end(:first), Vector(900.0, 0.0)).light.size == 40
}

test "a card swings on its other end" {
  expect pulled(start, :card_end(:white, :second), Vector(-120.0, -40.0)).white_card
    == Card { center: Point(240, 180), tilt: -37, length: 200 }
  expect pulled(start, :card_end(:white, :first), Vector(180.0, -40.0)).white_card
    == Card { center: Point(390, 180), tilt: -37, length: 300 }
}

test "an end that's pulled onto the other leaves the shortest card" {
  expect pulled(start, :card_end(:white, :second), Vector(0.0, -200.0)).white_card?.length == 80
}

test "a standing card that's leaned by its top keeps its foot on the table" {
  standing = Scene { ..start, white_card: Card { center: Point(400, 100), length: 200 } }
  for x in -200..=200 by 7 {
    for y in -190..=300 by 7 {
      leaned = pulled(standing, :card_end(:white, :second), Vector(F64(x), F64(y)))
      expect leaned.white_card?.foot_height() == 0
    }
  }
}
