// Measures a whole scene, at a row of spots that runs along the table and over the soup.
import ./bowl
import ./geometry { Coordinate, Point, Ray, misses, one_step }
import ./glare { SoupX, Trace }
import ./meter { Brightness, Meter, Surface }
import ./placing { room_radius }
import ./scene { Scene }
import ./sight { Shading, Sight }
import ./tracer { Tracer, is_clear }

pub const spot_width = 5
pub const spots: List<Point> = lay_out_spots()

const soup_xs: List<SoupX> = spots.filter_map(spot => SoupX.of(spot.x))

fn lay_out_spots() -> List<Point> {
  var found = List<Point>()
  for x in -room_radius..=room_radius by spot_width {
    if x.abs() < bowl.soup_radius { found.push(Point(x, bowl.soup_level)) }
    if x.abs() > bowl.radius { found.push(Point(x, 0)) }
  }

  found
}

// The position in `spots` of the one that's nearest to x.
pub fn nearest_spot(x: Int) -> Int {
  List.filled_by(spots.size, i => i).min_by(i => (spots[i].x - x).abs())
    else panic("there are spots")
}

pub fn nearest_spot_x(x: Int) -> Coordinate { spots[nearest_spot(x)].x }

pub data Reading { spot: Point, sight: Sight, brightness: Brightness }

pub fn Reading.is_on_soup(self) -> Bool { @spot.y == bowl.soup_level }

pub type Survey {
  pub readonly meter: Meter,
  pub readonly readings: List<Reading>,
  pub readonly traces: List<Trace>,
}
  // Each spot has one reading, which was taken at that spot and in this scene.
  claim @readings.size == spots.size
  claim every i, reading in @readings {
    reading.spot == spots[i]
      and reading.sight == Sight(@meter.tracer, reading.spot)
      and identical(reading.brightness, @meter.read(Surface { at: reading.spot }))
  }
  // In the same way, each spot of soup has one trace.
  claim @traces.size == soup_xs.size
  claim every i, trace in @traces { trace == Trace(@meter.tracer, soup_xs[i]) }

pub fn Survey.new(set: Scene) -> Survey {
  claim result.set() == set

  // A sample is counted as visible only if, in the given scene, its path to the spot is clear.
  claim every reading in result.readings {
    every i, beam in reading.sight.beams {
      if beam.arrives() {
        is_clear(set, Ray.between(set.light.samples()[i], reading.spot), one_step)
      }
    }
  }

  // A spot is said to be in a shadow, or in its edge, only if the light is facing it.
  claim every reading in result.readings {
    if reading.sight.shading() is :shadow | :soft_edge { set.light.faces(reading.spot) }
  }

  // A spot glares only if it mirrors that scene's camera onto that scene's light.
  claim every trace in result.traces {
    if trace.outcome is :glare(reach) {
      trace.bounce.origin == trace.spot
        and glare.is_mirrored(set.camera, trace.bounce)
        and glare.joins_camera_to_light(set, trace.bounce, reach)
    }
  }

  meter = Meter(Tracer(set))
  readings = spots.map(spot => {
    sight = Sight(meter.tracer, spot)
    brightness = meter.brightness(Surface { at: spot }, sight)
    Reading { spot, sight, brightness }
  })

  traces = soup_xs.map(x => Trace(meter.tracer, x))
  Survey { meter, readings, traces }
}

pub fn Survey.set(self) -> Scene { @meter.tracer.set }

// The spots of the table that have this shading.
pub fn Survey.table_with(self, shading: Shading) -> List<Point> {
  claim every spot in result {
    any reading in @readings { reading.spot == spot and reading.sight.shading() == shading }
  }

  // No spot of the table reads one way and is marked another.
  claim every reading in @readings {
    if not reading.is_on_soup() and reading.sight.shading() == shading { result.has(reading.spot) }
  }

  @readings.filter_map(reading => {
    if reading.is_on_soup() { return none }
    if reading.sight.shading() == shading { some(reading.spot) } else { none }
  })
}

// How many millimeters of the table have this shading.
pub fn Survey.width_of(self, shading: Shading) -> Int { spot_width * @table_with(shading).size }

// Whether the table ends before this shading does. Where a full shadow runs off it, the soft edge
// lies further out still.
pub fn Survey.is_cut_short(self, shading: Shading) -> Bool {
  spec left = Sight(@meter.tracer, Point(-600, 0)).shading()
  spec right = Sight(@meter.tracer, Point(600, 0)).shading()
  claim if shading == :shadow { result == (left == :shadow or right == :shadow) }
  claim if shading == :soft_edge {
    result == (left is :soft_edge | :shadow or right is :soft_edge | :shadow)
  }

  ends = [@readings[0].sight.shading(), @readings[spots.size - 1].sight.shading()]
  ends.has(shading) or (shading == :soft_edge and ends.has(:shadow))
}

// How many millimeters of the soup glare.
pub fn Survey.glare_width(self) -> Int { spot_width * @traces.count(it => it.is_glare()) }

// How many millimeters of the soup the camera sees.
pub fn Survey.width_in_view(self) -> Int { spot_width * @traces.count(it => it.is_in_view()) }

// Whether the camera sees the light's back in place of any soup that the bowl leaves in view.
pub fn Survey.is_light_in_shot(self) -> Bool {
  claim if result {
    any trace in @traces {
      glare.clears_bowl(trace.view) and not misses(trace.view, one_step, @set().light.face())
    }
  }

  @traces.any(it => it.is_hidden_above_rim_by(:back_of_light))
}

pub fn Survey.soup_percent(self) -> Int { @average_percent(reading => reading.is_on_soup()) }

// The average brightness of the table that's in full shadow in another survey.
pub fn Survey.percent_in_shadow_of(self, other: Survey) -> Int {
  shadow = other.table_with(:shadow)
  @average_percent(reading => shadow.has(reading.spot))
}

// The average brightness of the chosen spots, or 0 if there are none.
fn Survey.average_percent(self, is_chosen: fn(Reading) -> Bool) -> Int {
  var total = 0.0, count = 0
  for reading in @readings {
    if not is_chosen(reading) { continue }
    total += reading.brightness.total()
    count += 1
  }

  if count == 0 { 0 } else { meter.percent(total / F64(count)) }
}
