// Approximate geometry, for aiming, measuring and drawing. Whether light is blocked never depends
// on it.
import ./geometry { Point, Ray, Reach, Segment }

pub data Vector { x: F64, y: F64 }
pub Vector is vector

pub fn Vector.new(x: F64, y: F64) -> Vector { Vector { x, y } }
pub fn Vector.to(point: Point) -> Vector { Vector(F64(point.x), F64(point.y)) }
pub fn Vector.between(from: Point, to: Point) -> Vector { Vector.to(to) - Vector.to(from) }

// Where a ray has got to after the given reach.
pub fn Vector.along(ray: Ray, reach: Reach) -> Vector {
  Vector.to(ray.origin) + Vector(F64(ray.dx), F64(ray.dy)) * (F64(reach.top) / F64(reach.bottom))
}

pub fn Vector.dot(self, other: Vector) -> F64 { @x * other.x + @y * other.y }
pub fn Vector.length(self) -> F64 { @dot(self).sqrt() }
pub fn Vector.degrees(self) -> F64 { @y.atan2(@x).to_degrees() }
pub fn Vector.turned_left(self) -> Vector { Vector(-@y, @x) }

// A vector of zero has no direction, and stays zero.
pub fn Vector.with_length(self, length: F64) -> Vector {
  if @length() == 0.0 { self } else { self * (length / @length()) }
}

pub fn Vector.nearest_point(self) -> Point {
  Point(@x.round().to_int_clamped(-1000, 1000), @y.round().to_int_clamped(-1000, 1000))
}

pub fn rounded(number: F64) -> Int { number.round().to_int_clamped() }

// The segment that reaches from its center by `half` in each direction.
pub fn span(center: Point, half: Vector) -> Segment {
  middle = Vector.to(center)
  Segment { from: (middle - half).nearest_point(), to: (middle + half).nearest_point() }
}

// Cuts a segment into equal pieces, and returns the middle of each.
pub fn spread(segment: Segment, count: u8) -> List<Point> {
  claim result.size == count

  piece = Vector.between(segment.from, segment.to) * (1.0 / F64(count))
  List.filled_by(count, i => (Vector.to(segment.from) + piece * (F64(i) + 0.5)).nearest_point())
}

expect spread(Segment { from: Point(0, 0), to: Point(60, 120) }, 3)
  == [Point(10, 20), Point(30, 60), Point(50, 100)]
