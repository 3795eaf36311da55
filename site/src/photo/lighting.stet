// The light on the dish, in grays that the dish's colors are multiplied by. The levels come from
// the meter. The side view has no width, so the shadows' outlines are a sketch, for a light that's
// square.
import browser
import ../painting { Pen }
import ../rules/bowl
import ../rules/geometry { Point }
import ../rules/meter { Meter, Surface }
import ../rules/scene { sample_count }
import ../rules/survey { Reading, Survey, spot_width }
import ../rules/vector { Vector, rounded }
import ./lens

pub fn paint(pen: Pen, survey: Survey) {
  paint_table(pen, survey)
  paint_bowl(pen, survey.meter)
  paint_soup(pen, survey)
}

// A sample of the light, at a place on the plane and a height above the table.
data Source { sample: Point, at: Vector, height: F64 }

fn sources(survey: Survey) -> List<Source> {
  List.filled_by(sample_count, i => {
    sample = survey.meter.tracer.samples[i]

    // Stepping by 7 gives each sample a column of its own.
    across =
      ((F64(i * 7 % sample_count) + 0.5) / F64(sample_count) - 0.5) * F64(survey.set().light.size)

    // A sample that's below the rim casts an endless shadow, for which a very long one will do.
    height = F64(max(sample.y, bowl.height + 5))
    Source { sample, at: Vector(across, F64(sample.x)), height }
  })
}

data Circle { center: Vector, radius: F64 }

// The circle that a ring of the bowl casts on the plane at the given height.
fn cast(ring: Point, source: Source, plane: Int) -> Circle {
  growth = (source.height - F64(plane)) / (source.height - F64(ring.y))
  Circle { center: source.at * (1.0 - growth), radius: F64(ring.x) * growth }
}

// Wraps the rings' circles in one outline, which is much quicker to fill than a heap of them.
fn bowl_shadow(source: Source) -> List<Vector> {
  circles = bowl.outside.map(ring => cast(ring, source, 0))
  List.filled_by(60, i => {
    angle = F64(i * 6).to_radians()
    outward = Vector(angle.cos(), angle.sin())
    furthest =
      circles.max_by(it => it.center.dot(outward) + it.radius) else panic("the bowl has rings")
    furthest.center + outward * furthest.radius
  })
}

fn paint_table(pen: Pen, survey: Survey) {
  lens.draw_at_height(pen, survey.set().camera, 0.0)
  rows = table_rows(survey)
  add_up_shadows(pen, survey, rows, source => {
    painting.add_polygon(pen, bowl_shadow(source))
    pen.fill()
  })

  light_around_shadows(pen, survey.meter, rows)
}

// A line of the table or the soup, which runs across the picture, and the fill that it gets.
data Row { at: Point, fill: F64 }

fn Row.of(reading: Reading) -> Row { Row { at: reading.spot, fill: reading.brightness.fill } }

// A gradient that runs down the picture, with room for a stop at each row.
fn row_gradient(pen: Pen) -> CanvasGradient { pen.create_linear_gradient(0, -1000, 0, 1000) }

fn Row.offset(self) -> F64 { F64(@at.x + 1000) / 2000.0 }

// The survey has no spots under the bowl, but the picture shows the table on either side of it, and
// a card's shadow can fall there.
fn table_rows(survey: Survey) -> List<Row> {
  left = survey.readings.filter(it => it.spot.x < -bowl.radius).map(it => Row.of(it))
  right = survey.readings.filter(it => it.spot.x > bowl.radius).map(it => Row.of(it))
  (first, last) = (left[left.size - 1], right[0])
  steps = (last.at.x - first.at.x) / spot_width
  beside = List.filled_by(steps - 1, i => Row {
    at: Point(first.at.x + (i + 1) * spot_width, 0),
    fill: mix(first.fill, last.fill, F64(i + 1) / F64(steps)),
  })

  left + beside + right
}

fn paint_soup(pen: Pen, survey: Survey) {
  lens.clip_to_soup(pen, survey.set().camera)
  pen.clear_rect(-200, -200, 400, 400)
  rows = survey.readings.filter(it => it.is_on_soup()).map(it => Row.of(it))
  add_up_shadows(pen, survey, rows, source => {
    pen.rect(-200, -200, 400, 400)
    opening = cast(bowl.inner_rim, source, bowl.soup_level)
    lens.add_circle(pen, opening.center, opening.radius)
    pen.fill(:evenodd)
  })

  light_around_shadows(pen, survey.meter, rows)
  pen.restore()
}

// Leaves each pixel as opaque as the share that the bowl hides of the samples that get past the
// cards. The others mustn't count, or one that only a card stops would let light through the bowl.
fn add_up_shadows(pen: Pen, survey: Survey, rows: [Row], fill_shadow: fn(Source)) {
  past_cards = rows.map(row => survey.meter.samples_past_cards(row.at))
  pen.save()
  pen.global_composite_operation = :lighter
  for source in sources(survey) {
    weight = row_gradient(pen)
    opacities = past_cards.map(samples => shadow_opacity(source, samples))
    for i, opacity in opacities {
      if painting.needs_stop(opacities, i) {
        weight.add_color_stop(rows[i].offset(), "rgb(0 0 0 / {opacity})")
      }
    }

    pen.fill_style = weight
    pen.begin_path()
    fill_shadow(source)
  }

  pen.restore()
}

// A row that no sample gets to is solid, so that its blend with the next one isn't see-through.
fn shadow_opacity(source: Source, past_cards: [Point]) -> F64 {
  if past_cards.is_empty() { return 1.0 }
  if past_cards.has(source.sample) { painting.layer_opacity(past_cards.size) } else { 0.0 }
}

// Direct light goes wherever the shadows have left the canvas clear, and the card's fill goes
// everywhere.
fn light_around_shadows(pen: Pen, meter: Meter, rows: [Row]) {
  (direct, fill) = (row_gradient(pen), row_gradient(pen))
  for row in rows {
    shaded = tone(row.fill)
    lit = tone(row.fill + meter.direct_beside_bowl(row.at))
    direct.add_color_stop(row.offset(), gray(lit - shaded))
    fill.add_color_stop(row.offset(), gray(shaded))
  }

  pen.fill_style = direct
  painting.flood(pen, :source_out)
  pen.fill_style = fill
  painting.flood(pen, :lighter)
}

fn paint_bowl(pen: Pen, meter: Meter) {
  camera = meter.tracer.set.camera
  for ring in lens.rings() {
    lens.begin_disk(pen, camera, ring.x, ring.y)
    facing = (ring - Vector(0.0, F64(bowl.soup_level))).with_length(1.0)
    shade_across(pen, meter, Surface { at: (ring + Vector(3.0, 0.0)).nearest_point(), facing })
  }

  // The last ring is the top of the rim.
  shade_across(pen, meter, Surface { at: Point(bowl.radius, bowl.height + 1) })
  lens.begin_opening(pen, camera)
  shade_across(pen, meter, Surface {
    at: Point(bowl.soup_radius, bowl.height - 8),
    facing: Vector(-0.96, 0.28),
  })
}

// Fills the path, blending from a surface on the right of the bowl to its twin on the left.
// Wherever a card's full shadow falls between them, only the fill is left.
fn shade_across(pen: Pen, meter: Meter, right: Surface) {
  left = Surface {
    at: Point(-right.at.x, right.at.y),
    facing: Vector(-right.facing.x, right.facing.y),
  }

  blend = pen.create_linear_gradient(0, left.at.x, 0, right.at.x)
  (first, last) = (meter.read(left), meter.read(right))
  steps = (right.at.x - left.at.x).ceil_div(spot_width)
  is_shaded = List.filled_by(steps + 1, step => {
    x = left.at.x + (right.at.x - left.at.x) * step / steps
    meter.is_behind_cards(Point(x, right.at.y))
  })

  for step, is_dark in is_shaded {
    if not painting.needs_stop(is_shaded, step) { continue }
    share = F64(step) / F64(steps)
    level = if is_dark {
      mix(tone(first.fill), tone(last.fill), share)
    } else {
      mix(tone(first.total()), tone(last.total()), share)
    }

    blend.add_color_stop(share, gray(level))
  }

  pen.fill_style = blend
  pen.fill()
}

fn mix(from: F64, to: F64, share: F64) -> F64 { from + (to - from) * share }

// Like film, this rolls off toward white, and leaves a little detail where there's no light.
fn tone(brightness: F64) -> F64 { (1.0 - (-3.4 * brightness - 0.07).exp()).sqrt() }

fn gray(level: F64) -> Text {
  byte = rounded(level * 255.0)
  "rgb({byte} {byte} {byte})"
}
