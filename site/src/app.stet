import ./lessons/book { Book }
import ./panels/controls { Controls }
import ./panels/readouts { SetPanel, SpotPanel }
import ./photo/photo { Photo }
import ./rules/geometry { Point }
import ./shoot/move_sheet { MoveSheet }
import ./stage/gestures
import ./stage/stage { Stage }
import ./stage/strip { Strip }
import ./studio

view Page() {
  live to_fill: List<Point> = if studio.current == :white_card {
    studio.bare.table_with(:shadow)
  } else {
    []
  }

  <main class="spread" on.keydown.escape={gestures.cancel()}>
    <Book/>
    <div class="set dark">
      <Stage key={studio.current}/>
      if studio.is_light_off {
        <p class="nothing-to-measure">"The lamp is off, so there's nothing to measure yet."</p>
      } else {
        <Strip readings={studio.measured.readings} probed={studio.reading} to_fill={@to_fill}/>
        if studio.is_shooting { <MoveSheet/> }
        <Controls/>
      }
    </div>
    <aside class="instruments dark">
      <Photo survey={studio.measured} is_light_off={studio.is_light_off}/>
      if not studio.is_light_off {
        <SpotPanel reading={studio.reading}/>
        <SetPanel survey={studio.measured}/>
      }
    </aside>
  </main>
}
