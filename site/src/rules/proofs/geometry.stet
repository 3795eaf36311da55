// The algebra that connects the sign tests in geometry.stet with the definition of meeting.
part of geometry

// The value that's part / whole of the way from one number to another, times whole.
spec fn blend(from: Int, to: Int, at: Meeting) -> Int { from * (at.whole - at.part) + to * at.part }

proof fn blend_is_between(from: Int, to: Int, at: Meeting) {
  require 0 <= at.part <= at.whole and at.whole > 0
  claim min(from, to) * at.whole <= blend(from, to, at) <= max(from, to) * at.whole
  claim if from > 0 and to > 0 { blend(from, to, at) > 0 }
  claim if from < 0 and to < 0 { blend(from, to, at) < 0 }
}

proof fn meeting_is_on_ray(ray: Ray, segment: Segment, at: Meeting) {
  require meet_at(ray, segment, at)
  claim blend(ray.side(segment.from), ray.side(segment.to), at) == 0
}

proof fn meeting_is_between_ends(ray: Ray, segment: Segment, at: Meeting) {
  require meet_at(ray, segment, at)

  spec from = ray.lead(segment.from)
  spec to = ray.lead(segment.to)
  spec step = ray.dx * ray.dx + ray.dy * ray.dy
  claim from >= 0 or to >= 0
  claim min(from, to) * at.per_step <= at.steps * step

  lead_is_between(from, to, at, at.steps * step)
}

proof fn lead_is_between(from: Int, to: Int, at: Meeting, lead: Int) {
  require 0 <= at.part <= at.whole and at.whole > 0 and at.per_step > 0 and lead >= 0
  require at.whole * lead == at.per_step * blend(from, to, at)
  claim from >= 0 or to >= 0
  claim min(from, to) * at.per_step <= lead
}

// A meeting is on the ray's line, so the segment's ends can't both be on one side of that. Nor is
// it behind the origin. Those are the cases that first_touch turns down.
proof fn no_meeting_is_missed(ray: Ray, segment: Segment, at: Meeting) {
  require meet_at(ray, segment, at)
  claim ray.first_touch(segment) is some(reach) and comes_by(reach, at)

  meeting_is_on_ray(ray, segment, at)
  blend_is_between(ray.side(segment.from), ray.side(segment.to), at)
  meeting_is_between_ends(ray, segment, at)
  (from, to) = (ray.side(segment.from), ray.side(segment.to))
  signs_agree(at.steps, to - from, at.per_step, segment.area_from(ray.origin))
}

proof fn signs_agree(first: Int, a: Int, second: Int, b: Int) {
  require first >= 0 and second > 0 and first * a == second * b
  claim if a >= 0 { b >= 0 }
  claim if a <= 0 { b <= 0 }
}

// Each case names the point of the segment that the ray has reached.
proof fn no_meeting_is_made_up(ray: Ray, segment: Segment, reach: Reach) {
  require ray.first_touch(segment) == reach and ray.has_direction()
  claim meet_after(ray, segment, reach)

  if ray.side(segment.from) == ray.side(segment.to) {
    end_on_meeting(ray, segment, reach)
  } else {
    crossing_meeting(ray, segment, reach)
  }
}

proof fn crossing_meeting(ray: Ray, segment: Segment, reach: Reach) {
  require ray.first_touch(segment) == reach and ray.side(segment.from) != ray.side(segment.to)
  claim meet_after(ray, segment, reach)

  (from, to) = (ray.side(segment.from), ray.side(segment.to))
  area = segment.area_from(ray.origin)
  if to > from {
    witness(ray, segment, reach, Meeting {
      steps: area,
      per_step: to - from,
      part: -from,
      whole: to - from,
    })
  } else {
    witness(ray, segment, reach, Meeting {
      steps: -area,
      per_step: from - to,
      part: from,
      whole: from - to,
    })
  }
}

// A point on the ray's line is lead / step of a step from its origin.
proof fn lead_locates(ray: Ray, point: Point) {
  require ray.side(point) == 0

  spec step = ray.dx * ray.dx + ray.dy * ray.dy
  claim ray.dx * ray.lead(point) == (point.x - ray.origin.x) * step
  claim ray.dy * ray.lead(point) == (point.y - ray.origin.y) * step
}

proof fn end_on_meeting(ray: Ray, segment: Segment, reach: Reach) {
  require ray.side(segment.from) == 0 and ray.side(segment.to) == 0
  require ray.reach_end_on(segment) == reach and ray.has_direction()
  claim meet_after(ray, segment, reach)

  (from, to) = (ray.lead(segment.from), ray.lead(segment.to))
  step = ray.dx * ray.dx + ray.dy * ray.dy
  lead_locates(ray, segment.from)
  lead_locates(ray, segment.to)
  if 0 < from <= to {
    witness(ray, segment, reach, Meeting { steps: from, per_step: step, part: 0, whole: 1 })
  } else if 0 < to < from {
    witness(ray, segment, reach, Meeting { steps: to, per_step: step, part: 1, whole: 1 })
  } else {
    // The ray starts on the segment.
    at = Meeting { steps: 0, per_step: 1, part: from.abs(), whole: max((to - from).abs(), 1) }
    prove blend(from, to, at) == 0 by { cases from < to }
    origin_meeting(ray, segment, at)
    witness(ray, segment, reach, at)
  }
}

proof fn origin_meeting(ray: Ray, segment: Segment, at: Meeting) {
  require ray.side(segment.from) == 0 and ray.side(segment.to) == 0 and ray.has_direction()
  require at.steps == 0 and at.per_step == 1 and 0 <= at.part <= at.whole and at.whole > 0
  require blend(ray.lead(segment.from), ray.lead(segment.to), at) == 0
  claim meet_at(ray, segment, at)

  (from, to, origin) = (segment.from, segment.to, ray.origin)
  step = ray.dx * ray.dx + ray.dy * ray.dy
  scaled_blend(ray.lead(from), ray.lead(to), ray.dx, from.x - origin.x, to.x - origin.x, step, at)
  scaled_blend(ray.lead(from), ray.lead(to), ray.dy, from.y - origin.y, to.y - origin.y, step, at)
}

// If a blend of a and b is zero, so is that of any c and d in the same proportion.
proof fn scaled_blend(a: Int, b: Int, first: Int, c: Int, d: Int, second: Int, at: Meeting) {
  require blend(a, b, at) == 0
    and first * a == c * second
    and first * b == d * second
    and second > 0
  claim blend(c, d, at) == 0
}

proof fn witness(ray: Ray, segment: Segment, reach: Reach, at: Meeting) {
  require at.steps == reach.top and at.per_step == reach.bottom and meet_at(ray, segment, at)
  claim meet_after(ray, segment, reach)
}

// The path crosses the wall's line at a blend of its ends, which is no lower or higher than both.
proof fn wall_meeting(wall: Segment, a: Point, b: Point, before: Int, after: Int) {
  require stands_between(wall, a, b)
  require before > 0 and after > 0 and after * wall.area_from(a) + before * wall.area_from(b) == 0
  claim not misses(Ray.between(a, b), one_step, wall)

  at = Meeting {
    steps: before,
    per_step: before + after,
    part: (a.y - wall.from.y) * after + (b.y - wall.from.y) * before,
    whole: (wall.to.y - wall.from.y) * (before + after),
  }

  prove meet_at(Ray.between(a, b), wall, at)
}
