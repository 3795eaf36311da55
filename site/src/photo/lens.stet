// How the camera sees the dish. The sketch is a stack of level planes, each squashed by the
// camera's angle. On a plane, a drawing's y is the side view's x, and its x runs across the
// picture.
import browser
import math { tau }
import ../painting { Pen }
import ../rules/bowl
import ../rules/geometry { Point }
import ../rules/vector { Vector }

// This is how many millimeters the picture takes in.
const field_of_view = 490.0

pub fn draw_at_height(pen: Pen, camera: Point, height: F64) {
  size = F64(pen.canvas.width)
  scale = size / field_of_view
  toward = Vector.between(bowl.middle, camera).with_length(1.0)
  side = if camera.x < 0 { -1.0 } else { 1.0 }
  rise = (height - F64(bowl.height) / 2.0) * toward.x.abs()
  pen.set_transform(
    scale * side,
    0.0,
    0.0,
    scale * side * toward.y,
    size / 2.0,
    size * 0.43 - rise * scale,
  )
}

// The outside of the bowl as a stack of rings from the foot up. Each has a radius x and a height y.
pub fn rings() -> List<Vector> {
  var found: List<Vector> = [Vector.to(bowl.outside[0])]
  for i in 1..bowl.outside.size {
    step = Vector.between(bowl.outside[i - 1], bowl.outside[i]) * 0.25
    for count in 1..=4 {
      found.push(Vector.to(bowl.outside[i - 1]) + step * F64(count))
    }
  }

  found
}

pub fn add_circle(pen: Pen, center: Vector, radius: F64) {
  pen.move_to(center.x + radius, center.y)
  pen.arc(center.x, center.y, radius, 0, tau)
}

// Starts a path that's a circle around the bowl's axis.
pub fn begin_disk(pen: Pen, camera: Point, radius: F64, height: F64) {
  draw_at_height(pen, camera, height)
  pen.begin_path()
  add_circle(pen, Vector(0.0, 0.0), radius)
}

pub fn begin_opening(pen: Pen, camera: Point) {
  begin_disk(pen, camera, F64(bowl.inner_rim.x), F64(bowl.height))
}

// Keeps the pen on the part of the soup that shows over the rim, until it's next restored.
pub fn clip_to_soup(pen: Pen, camera: Point) {
  pen.save()
  begin_opening(pen, camera)
  pen.clip()
  begin_disk(pen, camera, F64(bowl.soup_radius), F64(bowl.soup_level))
  pen.clip()
}
