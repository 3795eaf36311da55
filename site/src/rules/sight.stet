// How much of the light a spot can see.
import ./geometry { Point, Ray, Reach, one_step }
import ./scene { Card, Scene, Shade, sample_count }
import ./tracer { Hit, Tracer, is_clear, passes_nothing }
import ./vector { Vector }

// The light that leaves one sample for one spot, and what becomes of it.
pub data Beam { sample: Point, spot: Point, fate: Fate }

pub type Fate =
  | arrives
  | blocked(Hit)
  | never_leaves  // The spot is behind the light, which shines only forward.

pub fn Beam.arrives(self) -> Bool { @fate is :arrives }

// How far it gets, where one step is all the way.
pub fn Beam.reach(self) -> Reach {
  match @fate {
    :arrives => one_step
    :blocked(hit) => hit.reach
    :never_leaves => Reach { top: 0, bottom: 1 }
  }
}

pub fn Beam.end(self) -> Vector { Vector.along(Ray.between(@sample, @spot), @reach()) }

pub type Sight {
  pub readonly beams: List<Beam>,
  pub readonly visible: Int,
  pub readonly blocked: Int,
  is_behind_light: Bool,
}
  // Every spot's counts add up to the same total, and each is the count of the beams that it names.
  claim @visible + @blocked == sample_count
  claim @visible == @beams.count(beam => beam.arrives())
  claim @blocked == @beams.count(beam => not beam.arrives())
  claim if @is_behind_light { @visible == 0 }

pub fn Sight.new(tracer: Tracer, spot: Point) -> Sight {
  // There's one beam from each of the light's samples.
  claim every i, beam in result.beams { beam.sample == tracer.samples[i] and beam.spot == spot }

  // A spot reads as being behind the light just when it is.
  claim (result.shading() == :behind_light) == not tracer.set.light.faces(spot)

  // Light that arrives has touched neither the bowl nor a card.
  claim every beam in result.beams {
    if beam.arrives() {
      is_clear(tracer.set, Ray.between(beam.sample, spot), one_step)
    }
  }

  // In front of the light, nothing else casts a shadow.
  claim every beam in result.beams {
    if not beam.arrives() and beam.sample != spot and tracer.set.light.faces(spot) {
      not is_clear(tracer.set, Ray.between(beam.sample, spot), one_step)
    }
  }

  // A beam that's stopped hasn't gone through anything first.
  claim every beam in result.beams {
    passes_nothing(tracer.set, Ray.between(beam.sample, spot), beam.reach())
  }

  // No light gets under a card that looks as if it stands on the table.
  claim every beam in result.beams {
    every shade: Shade {
      if tracer.set.card(shade) is some(card) and is_behind(card, beam.sample, spot) {
        not beam.arrives()
      }
    }
  } by {
    standing_card_blocks(tracer.set, shade, beam.sample, spot)
  }

  beams = tracer.samples.map(sample => Beam { sample, spot, fate: fate_of(tracer, sample, spot) })

  visible = beams.count(beam => beam.arrives())
  blocked = beams.count(beam => not beam.arrives())
  Sight { beams, visible, blocked, is_behind_light: not tracer.set.light.faces(spot) }
}

// The card's foot is within a centimeter of the table, and its top is no lower than the sample or
// the spot, which are on either side of it.
spec fn is_behind(card: Card, sample: Point, spot: Point) -> Bool {
  top = card.face().to.y
  card.foot_height() < 10
    and 0 <= sample.y <= top
    and 0 <= spot.y <= top
    and geometry.are_on_opposite_sides(card.face(), sample, spot)
}

proof fn standing_card_blocks(set: Scene, shade: Shade, sample: Point, spot: Point) {
  require set.card(shade) is some(card) and is_behind(card, sample, spot)
  claim not is_clear(set, Ray.between(sample, spot), one_step)

  if set.card(shade) is some(card) { geometry.a_wall_is_met(card.face(), sample, spot) }
}

fn fate_of(tracer: Tracer, sample: Point, spot: Point) -> Fate {
  if not tracer.set.light.faces(spot) { return :never_leaves }
  hit = tracer.first_hit(Ray.between(sample, spot), one_step) else return :arrives
  :blocked(hit)
}

// What's behind the light is dark, but it isn't in anything's shadow.
pub table Shading | label: Str {
  lit             | "Full light"
  soft_edge       | "Soft edge"
  shadow          | "Full shadow"
  behind_light    | "Behind the light"
}

pub fn Sight.shading(self) -> Shading {
  claim (result == :lit) == (every beam in @beams { beam.arrives() })
  claim (result is :shadow | :behind_light) == (every beam in @beams { not beam.arrives() })

  if @is_behind_light { return :behind_light }
  if @blocked == 0 { :lit } else if @visible == 0 { :shadow } else { :soft_edge }
}
