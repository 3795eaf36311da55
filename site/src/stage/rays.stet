// The rays that are drawn over the set. Each one ends where the rules say that it stops.
import ../rules/edge_ray
import ../rules/glare { Trace }
import ../rules/geometry { Point }
import ../rules/meter { Meter, Surface }
import ../rules/survey { Survey, spot_width }
import ../rules/sight { Sight }
import ../rules/tracer { Tracer }
import ../rules/vector { Vector }
import ./frame

pub view Beams(sight: Sight) {
  <g class="rays">
    for i, beam in sight.beams key i {
      <polyline
        class="beam"
        class.stopped={not beam.arrives()}
        points={frame.through([Vector.to(beam.sample), beam.end()])}
      />
      <circle
        class="sample"
        class.stopped={not beam.arrives()}
        cx={beam.sample.x}
        cy={beam.sample.y}
        r="3.5"
      />
    }
  </g>
}

pub view EdgeRays(tracer: Tracer) {
  <g class="rays">
    for i, edge in edge_ray.from_light(tracer) key i {
      <polyline class="edge-ray" points={frame.through([Vector.to(edge.ray.origin), edge.end()])}/>
      if edge.lands {
        <circle class="landing" cx={edge.end().x.to_fixed(1)} cy="0" r="6"/>
      }
    }
  </g>
}

pub view FillRays(meter: Meter, spot: Point) {
  <g class="rays">
    for i, patch in meter.patches key i {
      if meter.fill_from(patch, Surface { at: spot }) > 0.0 {
        <polyline class="fill-ray" points={frame.through_points([patch.surface.at, spot])}/>
      }
    }
  </g>
}

// The traces from the camera, and the wedge that they sweep after the soup. A light in that wedge
// glares.
pub view Traces(traces: [Trace]) {
  <g class="rays">
    <path class="wedge" d={wedge(traces)}/>
    for i, trace in traces key i {
      <polyline
        class="trace"
        class.glaring={trace.is_glare()}
        points={frame.through(corners(trace))}
      />
    }
  </g>
}

pub view GlareMarks(traces: [Trace]) {
  <g class="rays glare-marks">
    for i, trace in traces key i {
      if not trace.is_glare() { continue }
      spot = trace.spot
      <rect x={F64(spot.x) - F64(spot_width) / 2.0} y={spot.y - 6} width={spot_width} height="8"/>
    }
  </g>
}

// Colors the edge of the table, to show which stretches the figures measure.
pub view ShadowMarks(survey: Survey) {
  <path class="mark-shadow" d={dashes(survey.table_with(:shadow))}/>
  <path class="mark-soft-edge" d={dashes(survey.table_with(:soft_edge))}/>
}

fn dashes(spots: [Point]) -> Text {
  spots.map(spot => "M{F64(spot.x) - F64(spot_width) / 2.0} -5h{spot_width}").join("")
}

fn corners(trace: Trace) -> List<Vector> {
  camera = Vector.to(trace.view.origin)
  if not trace.is_in_view() { return [camera, trace.end()] }
  [camera, Vector.to(trace.spot), trace.end()]
}

// Fills the gap between each two neighbors that end on the same thing. Between any others there's
// an edge, and the fill would spill past it.
fn wedge(traces: [Trace]) -> Text {
  var path = ""
  for i in 1..traces.size {
    (left, right) = (traces[i - 1], traces[i])
    if not end_alike(left.outcome, right.outcome) { continue }
    path.add(
      "M{frame.through([Vector.to(left.spot), left.end(), right.end(), Vector.to(right.spot)])}Z"
    )
  }

  path
}

fn end_alike(left: glare.Outcome, right: glare.Outcome) -> Bool {
  match (left, right) {
    (:room, :room) | (:glare(_), :glare(_)) => true
    (:blocked(one), :blocked(other)) => one.obstacle == other.obstacle
    else => false
  }
}
