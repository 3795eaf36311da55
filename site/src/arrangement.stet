// What the passages and the shoot have in common, so that the studio can treat them alike.
import json { Json }
import ./lessons/lesson
import ./rules/geometry { Coordinate }
import ./rules/placing
import ./rules/scene { Card, Scene, Shade }

// All that her hands change. This is also how her own set is saved.
pub data Arrangement {
  // Which of the passage's setups she began from, or which of the briefs.
  setup_number: Int,
  set: Scene,
  // A card that's switched off waits here, so that it comes back as she left it.
  put_away: Map<Shade, Card>,
  spot_x: Coordinate,
}

Arrangement is Json

pub fn Arrangement.use_card(edit self, shade: Shade, is_used: Bool) {
  if is_used {
    placing.put_card(edit @set, shade, @put_away.get(shade) else lesson.spare_card(shade))
  } else if @set.card(shade) is some(card) {
    @put_away[shade] = card
    @set.set_card(shade, none)
  }
}

// What a passage or the shoot puts on the stage.
pub data Staging {
  arrangement: Arrangement,
  // The set that the light is worked out for, which leaves out whatever is only a plan or a guess.
  standing: Scene,
  is_guessing: Bool = false,
  example: Scene? = none,
}

// What she can do to an arrangement.
pub type Change =
  | pieces(Arrangement)  // This differs only in its set and its put-away cards.
  | spot(Coordinate)
  | start_over
  | start_next  // She goes on to the next setup, or the next brief.
