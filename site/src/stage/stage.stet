// The side view of the set.
import ../rules/scene { Shade }
import ../studio
import ./frame
import ./props { Bowl, CameraProp, CardProp, LightProp, Table }
import ./rays { Beams }

pub view Stage() {
  <div class="stage">
    <svg
      id="stage"
      viewBox="{frame.left} {-frame.top} {frame.width} {frame.height}"
      role="group"
      aria-label="Side view of the set"
    >
      <g transform="scale(1 -1)">
        <Table/>
        <Bowl/>
        <LightProp light={studio.set.light}/>
        <CameraProp at={studio.set.camera}/>
        for shade in Shade.all {
          if studio.set.card(shade) is some(card) { <CardProp card={card} shade={shade}/> }
        }
        <Beams sight={studio.reading.sight}/>
      </g>
    </svg>
  </div>
}
