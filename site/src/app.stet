import ./stage/gestures
import ./stage/stage { Stage }

view Page() {
  <main class="spread" on.keydown.escape={gestures.cancel()}>
    <article class="recipe light"><h1>"Lighting a Bowl of Soup"</h1></article>
    <div class="set dark">
      <Stage/>
    </div>
  </main>
}
