import ./geometry { Segment }
import ./placing
import ./scene { Card, Light, Shade }

// The lamp and the camera face each other across the soup, both at 45 degrees.
const facing = Scene {
  light: Light { center: Point(-300, 390), size: 60 },
  camera: Point(300, 390),
}

fn outcome(set: Scene, x: SoupX) -> Outcome { Trace(Tracer(set), x).outcome }

fn glaring(set: Scene) -> List<Int> {
  tracer = Tracer(set)
  List.filled_by(239, i => i - 119).filter(x => Trace(tracer, x).is_glare())
}

test "a light glares from the camera's mirrored angle, and not from its own side" {
  expect outcome(facing, 0) is :glare(_)
  expect outcome(facing, 60) is :room
  expect glaring(Scene { ..facing, camera: Point(-320, 390) }) == []
}

test "the patch of glare is as wide as similar triangles say" {
  // The camera's image is 250 below the soup, and 750 below the light, so the patch is a third as
  // wide.
  set = Scene { light: Light { center: Point(0, 590), size: 300 }, camera: Point(0, 340) }
  expect glaring(set) == List.filled_by(101, i => i - 50)
}

test "a card on either leg of the path stops the glare" {
  before_light = Scene { ..facing, black_card: Card { center: Point(-200, 290), length: 200 } }
  expect outcome(before_light, 0) is :blocked(Hit { obstacle: :card(:black), .. })
  before_camera = Scene { ..facing, black_card: Card { center: Point(200, 290), length: 200 } }
  expect outcome(before_camera, 0) is :hidden(Hit { obstacle: :card(:black), .. })
}

test "a card behind the light changes nothing" {
  behind = Scene { ..facing, black_card: Card { center: Point(-400, 490), length: 200 } }
  expect glaring(behind) == glaring(facing)
}

test "from low down, the near rim hides some soup and the far rim is mirrored in some" {
  low = Scene { ..facing, camera: Point(500, 220) }
  expect outcome(low, 100) is :hidden(Hit { obstacle: :bowl, .. })
  expect outcome(low, -100) is :blocked(Hit { obstacle: :bowl, .. })
}

// All that the camera's line could run into.
fn solids(set: Scene) -> List<(Obstacle, Segment)> {
  var found: List<(Obstacle, Segment)> = [(:back_of_light, set.light.face())]
  for edge in bowl.edges { found.push((:bowl, edge)) }
  for shade in Shade.all {
    if set.card(shade) is some(card) { found.push((:card(shade), card.face())) }
  }

  found
}

// The claims would let a hidden trace stop early, or blame the wrong thing.
test "a hidden spot's trace ends at the first thing that it meets, and names it" (
  wanted: Scene,
  shift: i8,
) {
  // Chance seldom lines the pieces up, so each in turn is moved near to the camera's line.
  var set = placing.settled(wanted)
  for piece in [scene.Piece.light, :card(:white), :card(:black)] {
    placing.move(edit set, piece, Point(set.camera.x * 3 / 4 + shift, set.camera.y * 3 / 4))
    tracer = Tracer(set)
    for x in -115..=115 by 10 {
      view = Ray.between(set.camera, Point(x, 90))
      met = solids(set).filter_map(((obstacle, face)) => {
        Hit { reach: try view.reach_within(one_step, face), obstacle }
      })

      if Trace(tracer, x).outcome is :hidden(hit) {
        expect met.has(hit) and met.all(other => hit.reach.is_within(other.reach))
      } else {
        expect met == []
      }
    }
  }
}

test "a line that only grazes the light's end, or starts on its face, is hidden" {
  // The line from the camera through the lamp's end at (30, 390) lands at 75.
  lamp = Light { center: Point(0, 390), size: 60 }
  set = Scene { light: lamp, camera: Point(0, 590) }
  for side in [-1, 1] {
    expect outcome(set, 75 * side) is :hidden(Hit { obstacle: :back_of_light, .. })
    expect outcome(set, 76 * side) is :room
  }

  expect outcome(Scene { light: lamp, camera: Point(0, 390) }, 0) is :hidden(_)
  expect outcome(Scene { light: lamp, camera: Point(0, 389) }, 0) is :glare(_)
}
