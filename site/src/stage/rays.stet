// The rays that are drawn over the set. Each one ends where the rules say that it stops.
import ../rules/sight { Sight }
import ../rules/vector { Vector }
import ./frame

pub view Beams(sight: Sight) {
  <g class="rays">
    for i, beam in sight.beams key i {
      <polyline
        class="beam"
        class.stopped={not beam.arrives()}
        points={frame.through([Vector.to(beam.sample), beam.end()])}
      />
      <circle
        class="sample"
        class.stopped={not beam.arrives()}
        cx={beam.sample.x}
        cy={beam.sample.y}
        r="3.5"
      />
    }
  </g>
}
