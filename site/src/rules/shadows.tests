import ./geometry { Ray, one_step }
import ./scene { Card, Light }
import ./tracer { Tracer }

// How far inside a convex shape a point is, which is negative if it's outside.
fn depth_in(shape: Shape, at: Vector) -> F64 {
  depths = List.filled_by(shape.size, i => {
    side = shape[(i + 1) % shape.size] - shape[i]
    side.turned_left().with_length(1.0).dot(at - shape[i])
  })

  depths.min() else panic("a shape has sides")
}

fn is_in_line(face: Segment, at: Point) -> Bool {
  Vector.between(at, face.from).turned_left().dot(Vector.between(at, face.to)) == 0.0
}

test "the painted shadows are just where the tracer stops light" (
  set: Scene,
  source: Point,
  spot: Point,
) {
  tracer = Tracer(set)
  hit = tracer.first_hit(Ray.between(source, spot), one_step)
  depths = cast_from(source, set).map(shape => depth_in(shape, Vector.to(spot)))
  if hit is none { expect depths.all(depth => depth < 0.001) }

  // A card that's edge on to the source casts a shadow with no width, so there's nothing to paint.
  is_edge_on = Shade.all
    .filter_map(shade => set.card(shade))
    .any(card => is_in_line(card.face(), source) and is_in_line(card.face(), spot))

  is_in_dish = source.x.abs() <= bowl.radius and 0 <= source.y <= bowl.height
  if hit is not none and source != spot and not is_edge_on and not is_in_dish {
    expect depths.any(depth => depth > -0.001)
  }
}

test "a source that touches a card lights nothing, as the tracer says" {
  card = Card { center: Point(0, 500), tilt: 90, length: 240 }
  set = Scene {
    light: Light { center: card.center, size: 100 },
    camera: Point(400, 400),
    black_card: card,
  }

  source = Point(each(-121, -120, 0, 120, 121), 500)
  for spot in [Point(-600, 0), Point(-600, 640), Point(600, 640), Point(600, 0)] {
    is_painted = cast_from(source, set).any(shape => depth_in(shape, Vector.to(spot)) > 0.0)
    is_stopped = Tracer(set).first_hit(Ray.between(source, spot), one_step) is not none
    expect is_painted == is_stopped and is_stopped == (source.x.abs() <= 120)
  }
}
