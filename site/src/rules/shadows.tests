import ./geometry { Ray, one_step }
import ./tracer { Tracer }

// How far inside a convex shape a point is, which is negative if it's outside.
fn depth_in(shape: Shape, at: Vector) -> F64 {
  depths = List.filled_by(shape.size, i => {
    side = shape[(i + 1) % shape.size] - shape[i]
    side.turned_left().with_length(1.0).dot(at - shape[i])
  })

  depths.min() else panic("a shape has sides")
}

test "the painted shadows are just where the tracer stops light" (
  set: Scene,
  source: Point,
  spot: Point,
) {
  tracer = Tracer(set)
  hit = tracer.first_hit(Ray.between(source, spot), one_step)
  depths = cast_from(source, set).map(shape => depth_in(shape, Vector.to(spot)))
  if hit is none { expect depths.all(depth => depth < 0.001) }

  // A card that's edge on to the source casts a shadow with no width, so there's nothing to paint.
  is_edge_on = Shade.all.filter_map(shade => set.card(shade)).any(card => {
    Vector.between(source, card.face().from)
        .turned_left()
        .dot(Vector.between(source, card.face().to))
      == 0.0
  })

  is_in_dish = source.x.abs() <= bowl.radius and 0 <= source.y <= bowl.height
  if hit is not none and source != spot and not is_edge_on and not is_in_dish {
    expect depths.any(depth => depth > -0.001)
  }
}
