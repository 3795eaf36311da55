// The drawings of everything on the set. They're in the room's own coordinates, where y points up.
import ../rules/bowl
import ../rules/geometry { Point }
import ../rules/scene { Card, Light, Shade }
import ../rules/vector { Vector }
import ./frame

pub view Table() {
  <rect
    class="table"
    x={frame.left}
    y={-frame.table_depth}
    width={frame.width}
    height={frame.table_depth}
  />
  for x in -600..=600 by 100 {
    <line class="tick" x1={x} x2={x} y1={-frame.table_depth} y2={9.0 - frame.table_depth}/>
  }
  <text class="scale" transform="translate(-550 -48) scale(1 -1)">"10 cm"</text>
}

pub view Bowl() {
  <g class="steam">
    <path d="M-44 122 q-13 18 0 36 t0 36"/>
    <path d="M0 128 q13 20 0 40 t0 40"/>
    <path d="M44 122 q-13 18 0 36 t0 36"/>
  </g>
  <polygon class="far-wall" points="-123,110 123,110 120,90 -120,90"/>
  <polygon class="soup" points={frame.through_points(bowl.soup_outline)}/>
  <g class="vegetables">
    <rect x="-72" y="54" width="15" height="13" rx="3" transform="rotate(-8)"/>
    <rect x="44" y="52" width="16" height="13" rx="3" transform="rotate(12)"/>
    <rect x="-12" y="32" width="14" height="12" rx="3" transform="rotate(20)"/>
    <path
      class="herb"
      d="M-28 72 q12 12 26 2 q-12 -12 -26 -2 M70 70 q6 11 20 7 q-6 -11 -20 -7 M24 40 q12 4 18 -7 q-12 -4 -18 7"
    />
  </g>
  <polygon class="bowl" points={frame.through_points(bowl.china_outline)}/>
}

// Puts a drawing that faces along the x axis at a point, facing the bowl.
fn aimed_from(at: Point) -> Text {
  upright = if at.x > 0 { -1 } else { 1 }
  "translate({at.x} {at.y}) rotate({Vector.between(at, bowl.middle).degrees()}) scale(1 {upright})"
}

pub view LightProp(light: Light) {
  live half = F64(light.size) / 2.0

  <g transform={aimed_from(light.center)}>
    <rect class="grab-area" x="-64" y={-@half - 24.0} width="100" height={light.size + 48} rx="20"/>
    if light.is_lamp() {
      <rect class="housing" x="-62" y="-9" width="24" height="18" rx="4"/>
      <path class="housing" d="M-2 {@half + 5.0} C-58 {@half} -58 {-@half} -2 {-@half - 5.0} Z"/>
      <rect class="pane" x="-8" y={-@half} width="8" height={light.size} rx="3"/>
    } else {
      <rect class="housing" x="-30" y={-@half - 7.0} width="28" height={light.size + 14} rx="4"/>
      for pane in 0..4 {
        <rect
          class="pane"
          x="-23"
          y={@half * (F64(pane) / 2.0 - 1.0) + 2.0}
          width="21"
          height={@half / 2.0 - 4.0}
        />
      }
    }
  </g>
}

pub view CameraProp(at: Point) {
  <g transform={aimed_from(at)}>
    <rect class="grab-area" x="-88" y="-56" width="112" height="112" rx="20"/>
    <path class="camera-body" d="M-58 24 l3 12 h17 l6 -12 Z"/>
    <rect class="camera-body" x="-62" y="-26" width="33" height="52" rx="6"/>
    <rect class="lens" x="-30" y="-17" width="27" height="34" rx="2"/>
    <path class="lens-rings" d="M-22 -17 v34 M-17 -17 v34 M-12 -17 v34"/>
    <rect class="glass" x="-5" y="-20" width="6" height="40" rx="3"/>
  </g>
}

pub view CardProp(card: Card, shade: Shade) {
  live half = F64(card.length) / 2.0

  <g transform="translate({card.center.x} {card.center.y}) rotate({-card.tilt})">
    <rect class="grab-area" x="-40" y={-@half} width="80" height={card.length} rx="20"/>
    <rect class="board board-{shade.name}" x="-4" y={-@half} width="8" height={card.length} rx="2"/>
  </g>
}
