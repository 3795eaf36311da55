// The passage that's open, what's on its stage, and how that measures up. Passages 1 to 8 keep
// their state in lessons/practice.stet, and the shoot keeps its own in shoot/attempt.stet. This
// gives the views one way to read and change either.
import ./arrangement { Arrangement, Change }
import ./lessons/feedback { Feedback }
import ./lessons/lesson { Lesson }
import ./lessons/own_set
import ./lessons/practice
import ./rules/dragging { Grip }
import ./rules/placing
import ./rules/scene { Scene, Shade }
import ./rules/survey { Survey, nearest_spot, nearest_spot_x }
import ./shoot/attempt
import ./shoot/bests
import ./shoot/figures { Figures }

pub var current = Lesson.spot

// This goes up whenever the set or the plan is laid out afresh, which ends any drag that's under
// way.
pub var layout_count = 0

pub live is_shooting = @current == :shoot

live staging = if @is_shooting { attempt.staging } else { practice.staging }

// Her hands change `set`, and the light is of `standing`. They differ only by a plan in the shoot,
// or by a white card that's still a guess.
pub live set = @staging.arrangement.set
pub live standing = @staging.standing

// `probe` is the spot's position in the survey's spots.
live spot_x = @staging.arrangement.spot_x
pub live probe = nearest_spot(@spot_x)

pub live example = @staging.example
pub live is_guessing = @staging.is_guessing
pub live is_light_off = @is_guessing and @current == :lamp

pub live measured = Survey(@standing)
pub live reading = @measured.readings[@probe]

// The figures are of the set that's on the stage.
tested claim if @is_shooting { @measured.set() == attempt.shoot.standing }

tested claim if not @is_shooting {
  Scene { ..@measured.set(), white_card: @set.white_card } == @set
}

tested claim if not @is_shooting {
  @measured.set().white_card == if @is_guessing { none } else { @set.white_card }
}

pub live verdict: Feedback? = match @current {
  _ if @is_guessing => none
  :spot => feedback.on_spot(@reading)
  :size => feedback.on_size(@measured)
  :distance =>
    feedback.on_distance(practice.answer, @measured, practice.bare, practice.as_in_example)
  :shine => feedback.on_shine(@measured)
  :lamp => feedback.on_lamp(practice.as_guessed, @measured)
  :black_card => feedback.on_black_card(@measured, practice.bare)
  :white_card =>
    feedback.on_white_card(practice.as_guessed, @measured, practice.bare, practice.as_in_example)
  :free => none
  :shoot => feedback.on_shoot(attempt.shoot.brief, attempt.now, attempt.shoot.moves)
}

pub live is_done = @verdict?.is_done else false

// A brief is judged on the set whose light is on show.
tested claim if @is_shooting {
  @is_done == attempt.shoot.brief.is_met_by(Figures(@measured.set()))
}

pub fn allows(grip: Grip) -> Bool {
  if @is_shooting { attempt.shoot.allows(grip) } else { practice.allows(grip) }
}

// Opening a passage saves nothing. The shoot is as she left it, and so is her own set.
pub fn open(chosen: Lesson) {
  @current = chosen
  if chosen != :shoot { practice.open(chosen) }
  if chosen == :free and own_set.saved is some(own) { practice.bring_back(own) }
  @layout_count += 1
}

// This is what's saved of an arrangement, and when:
// - The shoot lives in the browser's storage, so every change to it is saved.
// - Her own set is saved when it has changed or started afresh, and passages 1 to 7 never are.
// - In both, choosing a spot saves only the spot. Anything else replaces what another tab has
//   saved.
fn make(change: Change) {
  if @is_shooting {
    attempt.make(change)
  } else if practice.make(change) and @current == :free {
    if change is :spot(_) {
      own_set.save_spot(practice.arranged)
    } else {
      own_set.save(practice.arranged)
    }
  }

  if change is :start_over | :start_next { @layout_count += 1 }
}

pub fn start_over() { make(:start_over) }
pub fn start_next() { make(:start_next) }
pub fn probe_near(x: Int) { make(:spot(nearest_spot_x(x))) }

fn rearrange(make_change: fn(edit Arrangement)) {
  var changed = copy @staging.arrangement
  make_change(edit changed)
  make(:pieces(changed))
}

pub fn arrange(set: Scene) { rearrange(it => it.set = set) }
pub fn resize_light(size: Int) { rearrange(it => placing.resize_light(edit it.set, size)) }
pub fn use_card(shade: Shade, is_used: Bool) { rearrange(it => it.use_card(shade, is_used)) }

pub fn reshape_card(shade: Shade, tilt: Int, length: Int) {
  rearrange(it => placing.reshape_card(edit it.set, shade, tilt, length))
}

// Only the shoot has these two. They save it too, and a move that meets the brief saves her best.
pub fn move_stands() {
  attempt.move_stands()
  if @is_done { bests.record(attempt.shoot.brief, attempt.shoot.moves) }
  @layout_count += 1
}

pub fn discard_plan() {
  attempt.discard_plan()
  @layout_count += 1
}
