// A sketch of the picture that the camera would take.
import browser
import ../painting { Pen }
import ../rules/bowl
import ../rules/glare { Trace }
import ../rules/survey { Survey, spot_width }
import ../rules/tracer { Obstacle }
import ../rules/vector { Vector }
import ../wording
import ./dish
import ./lens
import ./lighting

pub view Photo(survey: Survey, is_light_off: Bool) {
  task repaint {
    restart on survey.set(), is_light_off

    await next_draw()
    paint(survey, is_light_off)
  }

  <figure class="photo">
    <canvas
      id="photo"
      width="640"
      height="640"
      role="img"
      aria-label={describe(survey, is_light_off)}
    ></canvas>
    <canvas id="photo-light" width="400" height="400" hidden></canvas>
    <figcaption>"A sketch of what the camera sees"</figcaption>
  </figure>
}

fn describe(survey: Survey, is_light_off: Bool) -> Text {
  if survey.is_light_in_shot() { return wording.light_in_shot(survey.set()) }
  if is_light_off { return "A bowl of soup in the dark" }
  if survey.glare_width() > 0 {
    "A bowl of soup that shines"
  } else {
    "A bowl of soup with no shine"
  }
}

fn paint(survey: Survey, is_light_off: Bool) {
  pen = painting.blank(document.element("canvas#photo")) else return
  light_pen = painting.blank(document.element("canvas#photo-light")) else return
  if is_light_off {
    light_pen.fill_style = "#2c2c33"
    painting.flood(light_pen, :source_over)
  } else {
    lighting.paint(light_pen, survey)
  }

  dish.paint(pen, survey.set().camera)
  pen.reset_transform()
  pen.global_composite_operation = :multiply
  pen.draw_image(light_pen.canvas, 0, 0, pen.canvas.width, pen.canvas.height)
  pen.global_composite_operation = :source_over
  if not is_light_off { paint_glare(pen, survey) }
  paint_pieces_in_shot(pen, survey)
}

// The glare covers the same spots as in the side view, and is as wide as a square light's image
// would be.
fn paint_glare(pen: Pen, survey: Survey) {
  set = survey.set()
  to_camera = Vector.between(bowl.middle, set.camera).length()
  to_light = Vector.between(bowl.middle, set.light.center).length()
  width = F64(set.light.size) * to_camera / (to_camera + to_light)
  lens.clip_to_soup(pen, set.camera)
  pen.clip(Path2D("M-200 -200 h400 v400 h-400Z {dish.garnish}"), :evenodd)
  pen.begin_path()
  for (start, length) in stretches(survey.traces, it => it.is_glare()) {
    corner = if set.light.is_lamp() { width } else { 14.0 }
    pen.round_rect(-width / 2.0, start, width, length, corner)
  }

  pen.fill_style = if set.light.is_lamp() {
    "rgb(255 255 255 / 0.9)"
  } else {
    "rgb(250 250 255 / 0.38)"
  }

  pen.shadow_color = "white"
  pen.shadow_blur = 18
  pen.fill()
  pen.restore()
}

// A card, or the light's back, is a band across the picture where it hides the soup.
fn paint_pieces_in_shot(pen: Pen, survey: Survey) {
  lens.draw_at_height(pen, survey.set().camera, F64(bowl.soup_level))
  for (obstacle, color) in [
    (Obstacle.card(:white), "#d9d6cf"),
    (Obstacle.card(:black), "#0c0c0c"),
    (Obstacle.back_of_light, "#17130f"),
  ] {
    pen.fill_style = color
    for (start, length) in stretches(survey.traces, it => it.is_hidden_above_rim_by(obstacle)) {
      (top, bottom) = (past_soup(start), past_soup(start + length))
      pen.fill_rect(-300, top, 600, bottom - top)
    }
  }
}

// The spots stop just short of the soup's edge, so a band that takes in the last one goes on to the
// rim, or it would leave a sliver of soup.
fn past_soup(x: F64) -> F64 {
  if x.abs() < F64(bowl.soup_radius - spot_width) { return x }
  F64(if x < 0.0 { -bowl.inner_rim.x } else { bowl.inner_rim.x })
}

// Where each unbroken run of chosen spots starts, and how long it is.
fn stretches(traces: [Trace], is_chosen: fn(Trace) -> Bool) -> List<(F64, F64)> {
  var found = List<(F64, F64)>(), is_open = false
  for trace in traces {
    was_open = is_open
    is_open = is_chosen(trace)
    if not is_open { continue }
    if not was_open { found.push((F64(trace.spot.x) - F64(spot_width) / 2.0, 0.0)) }

    found[found.size - 1].1 += F64(spot_width)
  }

  found
}
