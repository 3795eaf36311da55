// The move sheet and its buttons. They're under the stage, since on a phone a line that appeared
// above it would shift the stage in the middle of a drag.
import ../steady { RoomForSheet }
import ../studio
import ./attempt

pub view MoveSheet() {
  lines = attempt.shoot.sheet()

  <section id="move-sheet" class="sheet panel" aria-label="Move sheet" tabindex="-1">
    <h2>"Move sheet"</h2>
    if lines.is_empty() {
      <p>"Nothing is planned."</p>
    } else {
      <ul id="sheet">
        for i, line in lines key i { <li>{line.words()}</li> }
      </ul>
    }
    <RoomForSheet shoot={attempt.shoot}/>
    // Either button disables itself, and would drop the focus.
    <div class="sheet-buttons">
      <button
        class="primary"
        disabled={lines.is_empty()}
        on.click={
          studio.move_stands()
          Window.focus("move-sheet")
        }
      >
        "Move the stands"
      </button>
      <button
        disabled={lines.is_empty()}
        on.click={
          studio.discard_plan()
          Window.focus("move-sheet")
        }
      >
        "Discard the plan"
      </button>
    </div>
  </section>
}
