// Follows rays through a scene, until the bowl or a card stops them.
import ./bowl
import ./geometry { Point, Ray, Reach, Segment, misses, one_step, stops_by }
import ./scene { Scene, Shade, sample_count }

// The light's back is only ever in the camera's way. It stops no other ray.
pub type Obstacle = bowl | card(Shade) | back_of_light
pub data Hit { reach: Reach, obstacle: Obstacle }

// The ray gets to the limit without touching the bowl or either card.
pub spec fn is_clear(set: Scene, ray: Ray, limit: Reach) -> Bool {
  (every edge in bowl.edges { misses(ray, limit, edge) }) and misses_cards(set, ray, limit)
}

pub spec fn misses_cards(set: Scene, ray: Ray, limit: Reach) -> Bool {
  (if set.black_card is some(card) { misses(ray, limit, card.face()) })
    and (if set.white_card is some(card) { misses(ray, limit, card.face()) })
}

// The ray may end on the bowl or a card, but goes through neither.
pub spec fn passes_nothing(set: Scene, ray: Ray, end: Reach) -> Bool {
  (every edge in bowl.edges { stops_by(ray, end, edge) }) and passes_no_card(set, ray, end)
}

pub spec fn passes_no_card(set: Scene, ray: Ray, end: Reach) -> Bool {
  (if set.black_card is some(card) { stops_by(ray, end, card.face()) })
    and (if set.white_card is some(card) { stops_by(ray, end, card.face()) })
}

// A scene, with the parts that every ray needs worked out once.
pub type Tracer {
  pub readonly set: Scene,
  pub readonly samples: List<Point>,
  white_face: Segment?,
  black_face: Segment?,
}
  claim @samples == @set.light.samples() and @samples.size == sample_count
  claim @white_face == @set.white_card.map(card => card.face())
  claim @black_face == @set.black_card.map(card => card.face())

pub fn Tracer.new(set: Scene) -> Tracer {
  claim result.set == set

  Tracer {
    set,
    samples: set.light.samples(),
    white_face: set.white_card.map(card => card.face()),
    black_face: set.black_card.map(card => card.face()),
  }
}

// The nearest thing that the ray touches on its way to the limit. A ray with no direction counts as
// touching everything.
pub fn Tracer.first_hit(self, ray: Ray, limit: Reach) -> Hit? {
  claim if result is none { ray.has_direction() and is_clear(@set, ray, limit) }
  claim if result is not none and ray.has_direction() { not is_clear(@set, ray, limit) }
  claim passes_nothing(@set, ray, result?.reach else limit)
  claim (result?.reach else limit).is_within(limit)
  claim result?.obstacle != some(:back_of_light)

  var nearest = @first_card_hit(ray, limit)
  for i, edge in bowl.edges {
    invariant (nearest is none)
      == (@first_card_hit(ray, limit) is none
        and every passed in bowl.edges[..i] { ray.reach_within(limit, passed) is none })
    invariant (nearest?.reach else limit).is_within(limit)
    invariant nearest?.obstacle != some(:back_of_light)
    invariant passes_no_card(@set, ray, nearest?.reach else limit)
    invariant every passed in bowl.edges[..i] { stops_by(ray, nearest?.reach else limit, passed) }

    nearest = nearer(nearest, hit(ray, limit, edge, :bowl))
  }

  nearest
}

// The same, as if the bowl weren't there.
pub fn Tracer.first_card_hit(self, ray: Ray, limit: Reach) -> Hit? {
  claim if result is none { misses_cards(@set, ray, limit) }
  claim passes_no_card(@set, ray, result?.reach else limit)

  nearer(hit(ray, limit, @white_face, :card(:white)), hit(ray, limit, @black_face, :card(:black)))
}

// The nearest thing that's in the way of the camera's line to a spot. That's the only kind of ray
// that the light itself stops.
pub fn Tracer.first_in_shot(self, view: Ray) -> Hit? {
  claim passes_nothing(@set, view, result?.reach else one_step)
  claim stops_by(view, result?.reach else one_step, @set.light.face())

  nearer(@first_hit(view, one_step), hit(view, one_step, @set.light.face(), :back_of_light))
}

fn hit(ray: Ray, limit: Reach, segment: Segment?, obstacle: Obstacle) -> Hit? {
  Hit { reach: try ray.reach_within(limit, try segment), obstacle }
}

fn nearer(first: Hit?, second: Hit?) -> Hit? {
  one = first else return second
  other = second else return first
  if one.reach.is_within(other.reach) { first } else { second }
}
