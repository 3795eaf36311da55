// The light in the air, behind the drawing. Each sample of the light casts a faint hard shadow, and
// the soft one is just what they add up to.
import browser
import ../painting { Pen }
import ../rules/bowl
import ../rules/geometry { Point }
import ../rules/meter { Meter }
import ../rules/scene { Scene }
import ../rules/shadows
import ../rules/vector { Vector }
import ./frame

pub view Glow(meter: Meter) {
  task repaint {
    restart on meter.tracer.set

    await next_draw()
    paint_direct(document.element("canvas#direct-glow"), meter)
    paint_fill(document.element("canvas#fill-glow"), meter)
  }

  <canvas id="direct-glow" width="930" height="537" aria-hidden="true"></canvas>
  <canvas id="fill-glow" width="310" height="179" aria-hidden="true"></canvas>
}

fn paint_direct(canvas: HTMLCanvasElement, meter: Meter) {
  pen = room_pen(canvas) else return
  center = meter.tracer.set.light.center
  add_shadows(pen, meter.tracer.samples, meter.tracer.set)
  pen.translate(center.x, center.y)
  pen.rotate(Vector.between(center, bowl.middle).degrees().to_radians())
  pen.scale(1.0, 0.62)
  beam = pen.create_radial_gradient(0, 0, 0, 620, 0, 900)
  for (offset, opacity) in [(0.0, 0.55), (0.2, 0.38), (0.55, 0.25), (1.0, 0.03)] {
    beam.add_color_stop(offset, "rgb(255 214 150 / {opacity})")
  }

  pen.fill_style = beam
  painting.flood(pen, :source_out)

  // The light shines only forward.
  pen.clear_rect(-3000, -3000, 3000, 6000)
}

fn paint_fill(canvas: HTMLCanvasElement, meter: Meter) {
  pen = room_pen(canvas) else return
  card = meter.tracer.set.white_card else return
  strength = meter.patches.sum(patch => patch.glow * patch.width) / F64(card.length)
  add_shadows(pen, meter.patches.map(patch => patch.surface.at), meter.tracer.set)
  pen.translate(card.center.x, card.center.y)

  // The halo leans out from whichever side is lit.
  var lean = Vector(0.0, 0.0)
  for patch in meter.patches {
    lean += patch.surface.facing * (200.0 / F64(meter.patches.size))
  }

  halo = pen.create_radial_gradient(0, 0, 0, lean.x, lean.y, 200 + card.length / 2)
  for (offset, opacity) in [(0.0, 0.7), (0.4, 0.3), (1.0, 0.0)] {
    halo.add_color_stop(offset, "rgb(225 255 240 / {(opacity * strength).to_fixed(3)})")
  }

  pen.fill_style = halo
  painting.flood(pen, :source_out)
}

// Leaves each pixel as opaque as the share of the sources that it can't see.
fn add_shadows(pen: Pen, sources: [Point], set: Scene) {
  painting.add_up(pen, sources, source => {
    for shape in shadows.cast_from(source, set) { painting.add_polygon(pen, shape) }
    pen.fill()
  })
}

fn room_pen(canvas: HTMLCanvasElement) -> Pen? {
  pen = try painting.blank(canvas)
  scale = F64(canvas.width) / frame.width
  pen.set_transform(scale, 0.0, 0.0, -scale, -frame.left * scale, frame.top * scale)
  pen
}
