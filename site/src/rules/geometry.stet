// Exact geometry in the side view. Positions are whole millimeters, with x measured from the middle
// of the bowl and y up from the table. Nothing is rounded in deciding whether a ray meets a
// segment, so no ray can slip through the corner between two of them.

import json { Json }

part proofs/geometry

pub type Coordinate = Int where -1000 <= it <= 1000
pub type Offset = Int where -2000 <= it <= 2000

// This is the most that two products of offsets can add up to.
const max_product = 8_000_000

pub type Numerator = Int where 0 <= it <= max_product
pub type Denominator = Int where 1 <= it <= max_product

pub data Point is Json { x: Coordinate, y: Coordinate }
pub data Segment { from: Point, to: Point }

// A ray takes steps of (dx, dy) from its origin, and never ends.
pub data Ray { origin: Point, dx: Offset, dy: Offset }

// A distance along a ray, which is top / bottom of its steps.
pub data Reach { top: Numerator, bottom: Denominator }

pub const one_step = Reach { top: 1, bottom: 1 }

pub fn Point.new(x: Coordinate, y: Coordinate) -> Point { Point { x, y } }

pub fn Point.shifted(self, dx: Offset, dy: Offset) -> Point {
  Point((@x + dx).clamp(-1000, 1000), (@y + dy).clamp(-1000, 1000))
}

// The ray that gets from one point to the other in one step.
pub fn Ray.between(from: Point, to: Point) -> Ray {
  Ray { origin: from, dx: to.x - from.x, dy: to.y - from.y }
}

pub fn Ray.has_direction(self) -> Bool { @dx != 0 or @dy != 0 }

pub fn Reach.is_within(self, limit: Reach) -> Bool { @top * limit.bottom <= limit.top * @bottom }

// A candidate for where a ray and a segment meet: steps / per_step of the way along the ray, and
// part / whole of the way along the segment.
pub spec data Meeting { steps: Int, per_step: Int, part: Int, whole: Int }

// This defines what it means to meet: both fractions name the very same point.
pub spec fn meet_at(ray: Ray, segment: Segment, at: Meeting) -> Bool {
  (from, to) = (segment.from, segment.to)
  at.steps >= 0
    and at.per_step > 0
    and 0 <= at.part <= at.whole
    and at.whole > 0
    and (ray.origin.x * at.per_step + ray.dx * at.steps) * at.whole
      == (from.x * at.whole + (to.x - from.x) * at.part) * at.per_step
    and (ray.origin.y * at.per_step + ray.dy * at.steps) * at.whole
      == (from.y * at.whole + (to.y - from.y) * at.part) * at.per_step
}

pub spec fn meet_after(ray: Ray, segment: Segment, reach: Reach) -> Bool {
  any at: Meeting {
    at.steps == reach.top and at.per_step == reach.bottom and meet_at(ray, segment, at)
  }
}

// Whether the reach ends at the meeting, or before it.
pub spec fn comes_by(reach: Reach, at: Meeting) -> Bool {
  reach.top * at.per_step <= at.steps * reach.bottom
}

// The ray gets all the way to the limit without touching the segment.
pub spec fn misses(ray: Ray, limit: Reach, segment: Segment) -> Bool {
  every at: Meeting {
    if meet_at(ray, segment, at) { limit.top * at.per_step < at.steps * limit.bottom }
  }
}

// The same, except that it may touch the segment just as it gets there.
pub spec fn stops_by(ray: Ray, limit: Reach, segment: Segment) -> Bool {
  every at: Meeting {
    if meet_at(ray, segment, at) { comes_by(limit, at) }
  }
}

pub proof fn stops_sooner(ray: Ray, near: Reach, far: Reach, segment: Segment) {
  require near.is_within(far) and stops_by(ray, far, segment)

  about stops_by(ray, far, segment), stops_by(ray, near, segment)
  claim stops_by(ray, near, segment)
}

// The points are on opposite sides of a wall that rises from its first end, and neither is lower
// than its foot or higher than its top.
pub spec fn stands_between(wall: Segment, a: Point, b: Point) -> Bool {
  (foot, top) = (wall.from.y, wall.to.y)
  foot < top and foot <= a.y <= top and foot <= b.y <= top and are_on_opposite_sides(wall, a, b)
}

pub spec fn are_on_opposite_sides(segment: Segment, a: Point, b: Point) -> Bool {
  (first, second) = (segment.area_from(a), segment.area_from(b))
  first < 0 < second or second < 0 < first
}

pub proof fn a_wall_is_met(wall: Segment, a: Point, b: Point) {
  require stands_between(wall, a, b)
  claim not misses(Ray.between(a, b), one_step, wall)

  wall_meeting(wall, a, b, wall.area_from(a).abs(), wall.area_from(b).abs())
}

// This is positive to the left of the ray's line, negative to its right, and zero on it.
fn Ray.side(self, point: Point) -> Int { @dx * (point.y - @origin.y) - @dy * (point.x - @origin.x) }

// This grows as the point gets further ahead of the ray's origin.
fn Ray.lead(self, point: Point) -> Int { @dx * (point.x - @origin.x) + @dy * (point.y - @origin.y) }

// Twice the signed area of the triangle that the segment makes with a point.
fn Segment.area_from(self, point: Point) -> Int {
  (@from.x - point.x) * (@to.y - point.y) - (@from.y - point.y) * (@to.x - point.x)
}

// How far the ray goes before it first touches the segment. Grazing an end counts.
pub fn Ray.reach_to(self, segment: Segment) -> Reach? {
  // No meeting is missed, and none comes before the one that's returned.
  claim every at: Meeting {
    if meet_at(self, segment, at) { result is some(reach) and comes_by(reach, at) }
  } by {
    no_meeting_is_missed(self, segment, at)
  }

  // No meeting is made up.
  claim if result is some(reach) and @has_direction() { meet_after(self, segment, reach) } by {
    if result is some(found) { no_meeting_is_made_up(self, segment, found) }
  }

  @first_touch(segment)
}

// The same for a ray that stops at a limit.
pub fn Ray.reach_within(self, limit: Reach, segment: Segment) -> Reach? {
  claim if result is none { misses(self, limit, segment) }
  claim if result is not none and @has_direction() { not misses(self, limit, segment) }
  claim result is none or result == @reach_to(segment)
  claim stops_by(self, result else limit, segment)

  reach = try @reach_to(segment)
  if reach.is_within(limit) { reach } else { none }
}

pub fn Segment.crosses(self, other: Segment) -> Bool {
  Ray.between(@from, @to).reach_within(one_step, other) is not none
}

fn Ray.first_touch(self, segment: Segment) -> Reach? {
  (from_side, to_side) = (@side(segment.from), @side(segment.to))
  if (from_side > 0 and to_side > 0) or (from_side < 0 and to_side < 0) { return none }
  if from_side == to_side { return @reach_end_on(segment) }

  area = segment.area_from(@origin)
  top = if to_side > from_side { area } else { -area }
  if top < 0 { return none }
  Reach { top, bottom: (to_side - from_side).abs() }
}

// The same for a segment that lies on the ray's own line, like a card that's seen edge on.
fn Ray.reach_end_on(self, segment: Segment) -> Reach? {
  (from_lead, to_lead) = (@lead(segment.from), @lead(segment.to))
  if from_lead < 0 and to_lead < 0 { return none }
  if from_lead <= 0 or to_lead <= 0 { return Reach { top: 0, bottom: 1 } }
  Reach { top: min(from_lead, to_lead), bottom: @dx * @dx + @dy * @dy }
}
