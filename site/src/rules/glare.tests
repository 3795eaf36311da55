import ./scene { Card, Light }

// The lamp and the camera face each other across the soup, both at 45 degrees.
const facing = Scene {
  light: Light { center: Point(-300, 390), size: 60 },
  camera: Point(300, 390),
}

fn outcome(set: Scene, x: SoupX) -> Outcome { Reflection(Tracer(set), x).outcome }

fn glaring(set: Scene) -> List<Int> {
  tracer = Tracer(set)
  List.filled_by(239, i => i - 119).filter(x => Reflection(tracer, x).is_glare())
}

test "a light glares from the camera's mirrored angle, and not from its own side" {
  expect outcome(facing, 0) is :glare(_)
  expect outcome(facing, 60) is :room
  expect glaring(Scene { ..facing, camera: Point(-320, 390) }) == []
}

test "the patch of glare is as wide as similar triangles say" {
  // The camera's image is 250 below the soup, and 750 below the light, so the patch is a third as
  // wide.
  set = Scene { light: Light { center: Point(0, 590), size: 300 }, camera: Point(0, 340) }
  expect glaring(set) == List.filled_by(101, i => i - 50)
}

test "a card on either leg of the path stops the glare" {
  before_light = Scene { ..facing, black_card: Card { center: Point(-200, 290), length: 200 } }
  expect outcome(before_light, 0) is :blocked(Hit { obstacle: :card(:black), .. })
  before_camera = Scene { ..facing, black_card: Card { center: Point(200, 290), length: 200 } }
  expect outcome(before_camera, 0) is :hidden(Hit { obstacle: :card(:black), .. })
}

test "a card behind the light changes nothing" {
  behind = Scene { ..facing, black_card: Card { center: Point(-400, 490), length: 200 } }
  expect glaring(behind) == glaring(facing)
}

test "from low down, the near rim hides some soup and the far rim is mirrored in some" {
  low = Scene { ..facing, camera: Point(500, 220) }
  expect outcome(low, 100) is :hidden(Hit { obstacle: :bowl, .. })
  expect outcome(low, -100) is :blocked(Hit { obstacle: :bowl, .. })
}
