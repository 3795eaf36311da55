import ./lessons/book { Book }
import ./lessons/practice
import ./panels/controls { Controls }
import ./panels/readouts { SetPanel, SpotPanel }
import ./photo/photo { Photo }
import ./rules/geometry { Point }
import ./shoot/move_sheet { MoveSheet }
import ./stage/gestures
import ./stage/stage { Stage }
import ./stage/strip { Strip }
import ./steady
import ./studio

view Page() {
  live to_fill: List<Point> = if studio.current == :white_card {
    practice.bare.table_with(:shadow)
  } else {
    []
  }

  <main
    class="spread"
    style.min-height="max(100dvh, {steady.least_height}px)"
    on.pointerdown={steady.hold_height(event)}
    on.keydown.escape={gestures.cancel()}
  >
    <Book/>
    <div class="set dark">
      <Stage key={studio.current}/>
      if studio.is_light_off {
        <p class="nothing-to-measure">"The lamp is off, so there's nothing to measure yet."</p>
      } else {
        <Strip readings={studio.measured.readings} probed={studio.reading} to_fill={@to_fill}/>
        if studio.is_shooting { <MoveSheet/> }
        <Controls/>
      }
    </div>
    <aside class="instruments dark">
      <Photo survey={studio.measured} is_light_off={studio.is_light_off}/>
      if not studio.is_light_off {
        <SpotPanel reading={studio.reading}/>
        <SetPanel survey={studio.measured}/>
      }
    </aside>
  </main>
}
