// The brightness strip. It lines up with the stage, so each of its cells is right under its own
// spot.
import ../rules/bowl
import ../rules/geometry { Point }
import ../rules/meter { percent }
import ../rules/survey { Reading, spot_width }
import ../rules/vector { Vector, rounded }
import ./frame
import ./spot_picker { spot_picker }

const graph_height = 180.0

// Over the graph there's a row for the spot's percentage, and then one for the zones' names.
const top = -264
const cell_height = 56

pub view Strip(readings: [Reading], probed: Reading, to_fill: [Point]) {
  live picker = spot_picker()

  // The graph shrinks to fit a spot that's brighter than 100%.
  live scale = graph_height / max(readings.map(it => it.brightness.total()).max() else 1.0, 1.0)

  <figure class="strip">
    <svg
      id="strip"
      viewBox="{frame.left} {top} {frame.width} {cell_height + 6 - top}"
      role="img"
      aria-label="Brightness along the table and the soup"
      on.pointerdown={@picker.begin(event)}
      on.pointermove={@picker.follow(event)}
      on.pointerup={@picker.finish(event)}
      on.pointercancel={@picker.call_off()}
    >
      <Zone name="soup" left={-bowl.soup_radius} right={bowl.soup_radius}/>
      if to_fill is [first, .., last] { <Zone name="shadow" left={first.x} right={last.x}/> }
      for level in [50, 100] {
        y = -@scale * F64(level) / 100.0
        <line class="level" x1="-600" x2="600" y1={y} y2={y}/>
      }
      <polygon class="area-fill" points={area(readings, @scale, it => it.brightness.total())}/>
      <polygon class="area-direct" points={area(readings, @scale, it => it.brightness.direct)}/>
      <LevelNames scale={@scale} spot={probed.spot}/>
      <Cells readings={readings}/>
      <Cursor reading={probed} scale={@scale}/>
    </svg>
    <figcaption>
      <strong>"Brightness strip"</strong>
      <span class="key key-direct">"direct light"</span>
      <span class="key key-fill">"fill from the white card"</span>
      <span>"100% is a meter at the soup, facing the light."</span>
    </figcaption>
  </figure>
}

view Zone(name: Literal, left: Int, right: Int) {
  <rect class="zone-{name}" x={left} y={top} width={right - left} height={-top}/>
  <text class="note" x={(left + right) / 2} y={top + 29}>{name}</text>
}

// These keep clear of the spot's own percentage by going to the other end. Where the graph has
// shrunk too far to stack them, they're side by side.
view LevelNames(scale: F64, spot: Point) {
  end = if spot.x < -360 { 1 } else { -1 }

  for level in [50, 100] {
    indent = if level == 50 and scale < 76.0 { 95 } else { 0 }
    <text
      class="note level-name"
      class.at-right={end == 1}
      x={end * (600 - indent)}
      y={-scale * F64(level) / 100.0 - 6.0}
    >
      "{level}%"
    </text>
  }
}

view Cells(readings: [Reading]) {
  <g class="cells">
    for i, reading in readings key i {
      <rect
        x={F64(reading.spot.x) - F64(spot_width) / 2.0}
        y="6"
        width={spot_width}
        height={cell_height}
        fill="hsl(38 45% {lightness(reading)}%)"
      />
    }
  </g>
}

view Cursor(reading: Reading, scale: F64) {
  x = reading.spot.x
  y = -scale * reading.brightness.total()

  <g class="cursor">
    <line x1={x} x2={x} y1={y} y2={cell_height + 6}/>
    <circle cx={x} cy={y} r="6"/>
    <text x={x.clamp(-570, 570)} y={y - 13.0}>"{percent(reading.brightness.total())}%"</text>
  </g>
}

fn area(readings: [Reading], scale: F64, share_of: fn(Reading) -> F64) -> Text {
  curve = readings.map(reading => Vector(F64(reading.spot.x), -scale * share_of(reading)))
  "-600,0 {frame.through(curve)} 600,0"
}

// The eye is most sensitive in the dark, so a square root looks about right.
fn lightness(reading: Reading) -> Int {
  rounded(3.0 + 94.0 * min(reading.brightness.total(), 1.0).sqrt())
}
