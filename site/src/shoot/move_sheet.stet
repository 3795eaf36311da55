// The move sheet and its buttons. They're under the stage, since on a phone a line that appeared
// above it would shift the stage in the middle of a drag.
import ../rules/geometry { Point }
import ../rules/scene { Card, Light, Shade }
import ../studio
import ./attempt
import ./sheet { Line }
import ./shoot { Shoot }

pub view MoveSheet() {
  lines = attempt.shoot.sheet()

  <section id="move-sheet" class="sheet panel" aria-label="Move sheet" tabindex="-1">
    <h2>"Move sheet"</h2>
    if lines.is_empty() {
      <p>"Nothing is planned."</p>
    } else {
      <ul id="sheet">
        for i, line in lines key i { <li>{line.words()}</li> }
      </ul>
    }
    <div class="room">
      for i, line in longest_sheet(attempt.shoot) key i { <div data-room-for={line.words()}></div> }
    </div>
    // Either button disables itself, and would drop the focus.
    <div class="sheet-buttons">
      <button
        class="primary"
        disabled={lines.is_empty()}
        on.click={
          studio.move_stands()
          Window.focus("move-sheet")
        }
      >
        "Move the stands"
      </button>
      <button
        disabled={lines.is_empty()}
        on.click={
          studio.discard_plan()
          Window.focus("move-sheet")
        }
      >
        "Discard the plan"
      </button>
    </div>
  </section>
}

// The most that drags and sliders can put on the sheet. It keeps room for that, or a new line would
// push down the slider that she's holding.
fn longest_sheet(shoot: Shoot) -> List<Line> {
  center = Point(588, 588)
  var lines = List<Line>()
  if shoot.allows(:body(:light)) { lines.push(:light(Light { center, size: 488 })) }
  for shade in Shade.all {
    if shoot.plan.card(shade) is none and shoot.standing.card(shade) is none { continue }
    lines.push(:card(shade, Card { center, tilt: -88, length: 388 }))
  }

  lines
}
