// The part of the room that's on show, in millimeters. The stage and the strip share its width.
import ../rules/geometry { Point }
import ../rules/placing
import ../rules/vector { Vector }

const margin = 20.0

pub const table_depth = 56.0
pub const left = -F64(placing.room_radius) - margin
pub const top = F64(placing.room_height) + margin
pub const width = -2.0 * left
pub const height = top + table_depth

// The value for a polygon's or a polyline's `points`.
pub fn through(positions: [Vector]) -> Text {
  positions.map(at => "{at.x.to_fixed(1)},{at.y.to_fixed(1)}").join(" ")
}

pub fn through_points(points: [Point]) -> Text { through(points.map(point => Vector.to(point))) }

// Where in the room the pointer is, for an event on a drawing that has the frame's width.
pub fn locate(event: PointerEvent) -> Vector {
  scale = width / event.width
  Vector(left + event.x * scale, top - event.y * scale)
}
