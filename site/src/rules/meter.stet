// How bright a surface is. The model is flat, so light fades with distance and not with its square.
import ./bowl
import ./geometry { Point, Ray, Segment, one_step }
import ./scene { Card }
import ./sight { Sight }
import ./tracer { Tracer, is_clear, misses_cards }
import ./vector { Vector }

const card_reflectance = 0.9
const patches_per_side = 16

// A patch stands this many millimeters off its card, or its own rays would touch the card.
const patch_lift = 2.0

pub data Surface { at: Point, facing: Vector = Vector(0.0, 1.0) }

// Each is a share of what a meter would read at the soup, facing the light with nothing in the way.
pub data Brightness { direct: F64, fill: F64 }

pub fn Brightness.total(self) -> F64 { @direct + @fill }

// A lit piece of the white card, which shines in its turn.
pub data Patch { surface: Surface, width: F64, glow: F64 }

pub type Meter {
  pub readonly tracer: Tracer,
  pub readonly patches: List<Patch>,
  aim: Vector,
  full_light: F64,
}

// Some sample of the light has a clear path to the point.
spec fn sees_light(tracer: Tracer, at: Point) -> Bool {
  any sample in tracer.samples { is_clear(tracer.set, Ray.between(sample, at), one_step) }
}

spec fn can_shine(tracer: Tracer, patch: Patch) -> Bool {
  patch.surface.at.y > 0 and sees_light(tracer, patch.surface.at)
}

pub fn Meter.new(take tracer: Tracer) -> Meter {
  claim result.tracer == tracer

  // Only a white card shines, and only where the light gets to it above the table.
  claim if tracer.set.white_card is none { result.patches.is_empty() }
  claim every patch in result.patches { can_shine(tracer, patch) }

  aim = Vector.between(tracer.set.light.center, bowl.middle).with_length(1.0)
  reference = Surface { at: bowl.middle, facing: aim * -1.0 }
  full_light = tracer.samples.sum(at => transfer(Surface { at, facing: aim }, reference))
  white_card = tracer.set.white_card
  var meter = Meter { tracer, patches: [], aim, full_light }
  if white_card is some(card) { meter.patches = meter.lit_patches(card) }
  meter
}

pub fn Meter.brightness(self, surface: Surface, sight: Sight) -> Brightness {
  proved require sight == Sight(@tracer, surface.at)

  seen = sight.beams.filter(beam => beam.arrives())
  Brightness {
    direct: seen.sum(beam => @share_from(beam.sample, surface)),
    fill: @patches.sum(patch => @fill_from(patch, surface)),
  }
}

pub fn Meter.read(self, surface: Surface) -> Brightness {
  claim result.direct == 0.0 or sees_light(@tracer, surface.at)
  claim result.fill == 0.0 or any patch in @patches {
    is_clear(@tracer.set, Ray.between(patch.surface.at, surface.at), one_step)
  }

  @brightness(surface, Sight(@tracer, surface.at))
}

// The direct light that a level spot would get if only the cards could shade it.
pub fn Meter.direct_beside_bowl(self, at: Point) -> F64 {
  // Where the cards hide every sample, there's no direct light.
  claim result == 0.0 or any sample in @tracer.samples {
    misses_cards(@tracer.set, Ray.between(sample, at), one_step)
  }

  @samples_past_cards(at).sum(sample => @share_from(sample, Surface { at }))
}

pub fn Meter.samples_past_cards(self, at: Point) -> List<Point> {
  @tracer.samples.filter(
    sample => @tracer.first_card_hit(Ray.between(sample, at), one_step) is none
  )
}

pub fn Meter.is_behind_cards(self, at: Point) -> Bool {
  @tracer.samples.all(
    sample => @tracer.first_card_hit(Ray.between(sample, at), one_step) is not none
  )
}

pub fn Meter.fill_from(self, patch: Patch, surface: Surface) -> F64 {
  claim result == 0.0 or is_clear(@tracer.set, Ray.between(patch.surface.at, surface.at), one_step)

  share = transfer(patch.surface, surface, nearest: patch.width / 2.0)
  if share == 0.0 { return 0.0 }
  if @tracer.first_hit(Ray.between(patch.surface.at, surface.at), one_step) is not none {
    return 0.0
  }

  // A matte surface spreads its light over a half circle, whose cosines add up to 2.
  patch.glow / 2.0 * patch.width * share
}

fn Meter.share_from(self, sample: Point, surface: Surface) -> F64 {
  transfer(Surface { at: sample, facing: @aim }, surface) / @full_light
}

fn Meter.lit_patches(self, card: Card) -> List<Patch> {
  claim every patch in result { can_shine(@tracer, patch) }

  face = card.face()
  front = Vector.between(face.from, face.to).turned_left().with_length(1.0)
  width = F64(card.length) / F64(patches_per_side)
  var patches = List<Patch>()
  for facing in [front, front * -1.0] {
    invariant every patch in patches { can_shine(@tracer, patch) }

    for middle in vector.spread(face, patches_per_side) {
      invariant every patch in patches { can_shine(@tracer, patch) }

      thickness = vector.span(middle, facing * patch_lift)

      // A patch that was lifted into the table could be lit from under a standing card.
      if thickness.to.y <= 0 or @is_under_black_card(thickness) { continue }
      surface = Surface { at: thickness.to, facing }
      glow = card_reflectance * @read(surface).direct
      if glow > 0.0 { patches.push(Patch { surface, width, glow }) }
    }
  }

  patches
}

// A black card that lies against the white one covers it, so a patch mustn't be lifted through it.
fn Meter.is_under_black_card(self, thickness: Segment) -> Bool {
  @tracer.set.black_card is some(card) and thickness.crosses(card.face())
}

// Light is weaker for leaving at a slant, for landing at a slant, and for going further.
fn transfer(from: Surface, to: Surface, nearest: F64 = 1.0) -> F64 {
  path = Vector.between(from.at, to.at)
  direction = path.with_length(1.0)
  leaving = max(direction.dot(from.facing), 0.0)
  landing = max(-direction.dot(to.facing), 0.0)
  leaving * landing / max(path.length(), nearest)
}

pub fn percent(share: F64) -> Int { vector.rounded(share * 100.0) }
