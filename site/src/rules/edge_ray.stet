// The rays that set the shadow's edge: from each end of the light, over the rim, to the table.
import ./bowl
import ./geometry { Meeting, Point, Ray, Reach, comes_by, meet_at, misses }
import ./placing { room_radius }
import ./scene { sample_count }
import ./tracer { Tracer, misses_cards, passes_no_card }
import ./vector { Vector }

// A step goes sideways by at least the bowl's radius, so this takes any edge ray off the stage.
const off_stage = Reach { top: 5, bottom: 1 }

// The ray's first step ends on the rim's corner.
pub type EdgeRay { pub readonly ray: Ray, pub readonly reach: Reach, pub readonly lands: Bool }

pub fn from_light(tracer: Tracer) -> List<EdgeRay> {
  spec samples = tracer.set.light.samples()
  claim result.size == 2
  claim result[0] == EdgeRay(tracer, samples[0]) and result[1] == EdgeRay(tracer, samples[23])

  [EdgeRay(tracer, tracer.samples[0]), EdgeRay(tracer, tracer.samples[sample_count - 1])]
}

pub fn EdgeRay.new(tracer: Tracer, sample: Point) -> EdgeRay {
  // It's on the straight line from its sample through the rim's far corner.
  claim result.ray == Ray.between(sample, Point(if sample.x <= 0 { 130 } else { -130 }, 110))

  // It lands just when that line comes down on the table with no card in the way, and ends there.
  claim if result.lands {
    ends_on_table(result.ray, result.reach) and misses_cards(tracer.set, result.ray, result.reach)
  }

  claim every reach: Reach {
    if ends_on_table(result.ray, reach) and misses_cards(tracer.set, result.ray, reach) {
      result.lands
    }
  }

  // It's direct light, so it goes through no card, and before its end it touches the bowl only at
  // that corner.
  claim passes_no_card(tracer.set, result.ray, result.reach)
  claim every edge in bowl.edges {
    every at: Meeting {
      if meet_at(result.ray, edge, at) { at.steps == at.per_step or comes_by(result.reach, at) }
    }
  }

  ray = Ray.between(
    sample,
    Point(if sample.x <= 0 { bowl.radius } else { -bowl.radius }, bowl.height),
  )
  to_table = reach_to_table(ray)
  limit = to_table else off_stage

  // From above the rim, the ray only skims the bowl, which the tracer would count as a hit.
  stop = if sample.y > bowl.height {
    tracer.first_card_hit(ray, limit)
  } else {
    tracer.first_hit(ray, limit)
  }

  EdgeRay { ray, reach: stop?.reach else limit, lands: to_table is not none and stop is none }
}

// The ray has come down to the table's height, no more than 60 cm from the center.
spec fn ends_on_table(ray: Ray, reach: Reach) -> Bool {
  ray.dy < 0
    and ray.origin.y * reach.bottom + ray.dy * reach.top == 0
    and (ray.origin.x * reach.bottom + ray.dx * reach.top).abs() <= 600 * reach.bottom
}

// Returns none if the ray doesn't slope down, or would land past the table's end.
fn reach_to_table(ray: Ray) -> Reach? {
  if ray.dy >= 0 { return none }
  reach = Reach { top: ray.origin.y, bottom: -ray.dy }
  scaled_x = ray.origin.x * reach.bottom + ray.dx * reach.top
  if scaled_x.abs() <= room_radius * reach.bottom { reach } else { none }
}

pub fn EdgeRay.end(self) -> Vector { Vector.along(@ray, @reach) }
