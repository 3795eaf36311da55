// Traces backward from the camera, off the soup, to find out what each spot of it mirrors.
import ./bowl
import ./geometry { Point, Ray, Reach, meet_after, misses, one_step, stops_by }
import ./scene { Scene }
import ./tracer { Hit, Obstacle, Tracer, is_clear, passes_nothing }
import ./vector { Vector }

// A step is at least a millimeter, so this takes any ray out of the room.
const out_of_room = Reach { top: 3000, bottom: 1 }

pub type SoupX = Int where -bowl.soup_radius < it < bowl.soup_radius

pub type Outcome =
  | hidden(Hit)   // The camera can't see this spot.
  | blocked(Hit)  // The spot mirrors the bowl or a card.
  | glare(Reach)  // It mirrors the light.
  | room          // It mirrors the dark room.

// The camera's line to a spot of soup, and its bounce.
pub type Trace {
  pub readonly spot: Point,
  pub readonly view: Ray,
  pub readonly bounce: Ray,
  pub readonly outcome: Outcome,
}

pub fn Trace.is_glare(self) -> Bool { @outcome is :glare(_) }
pub fn Trace.is_in_view(self) -> Bool { @outcome is not :hidden(_) }

// Whether this is the first thing that the camera meets on its way to the spot, even if the spot is
// behind the rim anyway.
pub fn Trace.first_meets(self, obstacle: Obstacle) -> Bool {
  @outcome is :hidden(hit) and hit.obstacle == obstacle
}

// With only the bowl on the set, the camera would see this spot.
pub spec fn clears_bowl(view: Ray) -> Bool {
  view.has_direction() and every edge in bowl.edges { misses(view, one_step, edge) }
}

// Whether a card or the light hides this spot. Soup that's behind the rim doesn't count, even if a
// piece is in front of the rim.
pub fn Trace.is_hidden_above_rim(self) -> Bool {
  claim result == (not @is_in_view() and clears_bowl(@view))

  not @is_in_view() and bowl.edges.all(edge => @view.reach_within(one_step, edge) is none)
}

// Whether it's this piece that the camera sees in place of such a spot.
pub fn Trace.is_hidden_above_rim_by(self, obstacle: Obstacle) -> Bool {
  claim result == (@first_meets(obstacle) and clears_bowl(@view))

  @first_meets(obstacle) and @is_hidden_above_rim()
}

// By the law of reflection, a ray leaves a level mirror as if it had come straight from the
// camera's image, which is as far below the mirror as the camera is above it.
pub spec fn is_mirrored(camera: Point, ray: Ray) -> Bool {
  image_y = 2 * bowl.soup_level - camera.y
  ray.origin.y == bowl.soup_level
    and ray.origin.x - ray.dx == camera.x
    and ray.origin.y - ray.dy == image_y
}

// The camera's line to the spot touches neither the bowl, nor a card, nor the light.
pub spec fn camera_sees(set: Scene, spot: Point) -> Bool {
  view = Ray.between(set.camera, spot)
  is_clear(set, view, one_step) and misses(view, one_step, set.light.face())
}

// The camera sees where the ray starts, and the ray gets to the light, with nothing in the way.
pub spec fn joins_camera_to_light(set: Scene, ray: Ray, reach: Reach) -> Bool {
  camera_sees(set, ray.origin)
    and meet_after(ray, set.light.face(), reach)
    and is_clear(set, ray, reach)
}

pub fn Trace.new(tracer: Tracer, x: SoupX) -> Trace {
  claim result.spot == Point(x, bowl.soup_level) and result.bounce.origin == result.spot
  claim result.view == Ray.between(tracer.set.camera, result.spot)
  claim is_mirrored(tracer.set.camera, result.bounce)

  // There's glare only where the mirrored ray joins the camera to the light.
  claim if result.outcome is :glare(reach) {
    joins_camera_to_light(tracer.set, result.bounce, reach)
  }

  // Nobody is told that a shot is safe when it would glare.
  claim if result.bounce.has_direction()
      and result.bounce.reach_to(tracer.set.light.face()) is some(reach)
      and joins_camera_to_light(tracer.set, result.bounce, reach) {
    result.is_glare()
  }

  // A spot is hidden just when something is in the camera's way.
  claim result.is_in_view()
    == (result.view.has_direction() and camera_sees(tracer.set, result.spot))

  // The light is blamed only if its face is in the way.
  claim if result.first_meets(:back_of_light) and result.view.has_direction() {
    not misses(result.view, one_step, tracer.set.light.face())
  }

  // However a trace ends, it hasn't gone through anything.
  claim match result.outcome {
    :hidden(hit) => passes_nothing(tracer.set, result.view, hit.reach)
      and stops_by(result.view, hit.reach, tracer.set.light.face())
    :blocked(hit) => passes_nothing(tracer.set, result.bounce, hit.reach)
    :glare(reach) => passes_nothing(tracer.set, result.bounce, reach)
    :room => passes_nothing(tracer.set, result.bounce, out_of_room)
  }

  spot = Point(x, bowl.soup_level)
  view = Ray.between(tracer.set.camera, spot)
  bounce = Ray { origin: spot, dx: view.dx, dy: -view.dy }
  Trace { spot, view, bounce, outcome: follow(tracer, view, bounce) }
}

fn follow(tracer: Tracer, view: Ray, bounce: Ray) -> Outcome {
  if tracer.first_in_shot(view) is some(hit) { return :hidden(hit) }
  to_light = bounce.reach_to(tracer.set.light.face())
  if tracer.first_hit(bounce, to_light else out_of_room) is some(hit) { return :blocked(hit) }
  if to_light is some(reach) { :glare(reach) } else { :room }
}

// Where the trace ends, which for a hidden spot is on the way down to the soup.
pub fn Trace.end(self) -> Vector {
  match @outcome {
    :hidden(hit) => Vector.along(@view, hit.reach)
    :blocked(hit) => Vector.along(@bounce, hit.reach)
    :glare(reach) => Vector.along(@bounce, reach)
    :room => Vector.to(@spot) + Vector(F64(@bounce.dx), F64(@bounce.dy)).with_length(1200.0)
  }
}
