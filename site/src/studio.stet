// The passage that's open, the set as it stands now, and the spot that's being measured.
import ./lessons/feedback { Feedback }
import ./lessons/lesson { Answer, Lesson }
import ./lessons/own_set { OwnSet }
import ./rules/dragging { Grip }
import ./rules/placing
import ./rules/scene { Card, Scene, Shade }
import ./rules/survey { Survey, nearest_spot }
import ./shoot/attempt
import ./shoot/bests
import ./shoot/figures { Figures }

const first_setup = Lesson.spot.setups()[0]

pub var current = Lesson.spot
var setup_number = 0
var arranged = first_setup.set

// A card that's switched off waits here, so that it comes back as she left it.
var put_away = Map<Shade, Card>()

var spot_x = first_setup.spot_x

// The set as it stood when she made her guess, and her answer if there was a question.
var guessed_set: Scene? = none
var answer = Answer.same

// This goes up whenever the set or the plan is laid out afresh, which ends any drag that's under
// way.
pub var layout_count = 0

pub live is_shooting = @current == :shoot

// Her hands change `set`, and the light is of `standing`. They differ only in the shoot, where
// `set` is her plan.
pub live set = if @is_shooting { attempt.shoot.plan } else { @arranged }
pub live standing = if @is_shooting { attempt.shoot.standing } else { @arranged }

// This is a position in the survey's spots.
pub live probe = nearest_spot(if @is_shooting { attempt.spot_x } else { @spot_x })

pub live setup = @current.setups()[@setup_number]
pub live is_guessing = @current.asks_for_guess and @guessed_set is none
pub live is_light_off = @is_guessing and @current == :lamp
pub live example = if @is_guessing { none } else { @setup.example }

// Until the guess is made, the white card is only a plan, and has no effect on the light.
live real_set = if @is_guessing { Scene { ..@standing, white_card: none } } else { @standing }

pub live measured = Survey(@real_set)
pub live reading = @measured.readings[@probe]

// The figures are of the set that's on the stage.
tested claim Scene { ..@measured.set(), white_card: @standing.white_card } == @standing
tested claim @measured.set().white_card == if @is_guessing { none } else { @standing.white_card }

tested claim if @is_shooting {
  @measured.set() == attempt.shoot.standing
} else {
  @standing == @set
}

// The setup with no cards, which is what a result is compared with.
pub live bare = Survey(Scene { light: @setup.set.light, camera: @setup.set.camera })
live as_guessed = Survey(@guessed_set else @setup.set)
live as_in_example = Survey(@setup.example else @setup.set)

pub live verdict: Feedback? = match @current {
  _ if @is_guessing => none
  :spot => feedback.on_spot(@reading)
  :size => feedback.on_size(@measured)
  :distance => feedback.on_distance(@answer, @measured, @bare, @as_in_example)
  :shine => feedback.on_shine(@measured)
  :lamp => feedback.on_lamp(@as_guessed, @measured)
  :black_card => feedback.on_black_card(@measured, @bare)
  :white_card => feedback.on_white_card(@as_guessed, @measured, @bare, @as_in_example)
  :free => none
  :shoot => feedback.on_shoot(attempt.shoot.brief, attempt.now, attempt.shoot.moves)
}

pub live is_done = @verdict?.is_done else false

// A brief is judged on the set whose light is on show.
tested claim if @is_shooting {
  @is_done == attempt.shoot.brief.is_met_by(Figures(@measured.set()))
}

live as_arranged = OwnSet {
  setup_number: @setup_number,
  set: @arranged,
  put_away: @put_away,
  spot_x: survey.spots[@probe].x,
}

// This replaces whatever another tab has saved, so it's only for a change to the pieces.
fn keep_own_set() {
  if @current == :free { own_set.save(@as_arranged) }
}

pub fn open(chosen: Lesson) {
  @current = chosen
  @setup_number = 0
  lay_out()
  if chosen == :free and own_set.saved is some(own) { bring_back(own) }
}

// What's saved may have been written by another version of the page, or by hand.
fn bring_back(own: OwnSet) {
  @setup_number = own.setup_number.floor_mod(@current.setups().size)
  @arranged = placing.settled(own.set)
  @put_away = own.put_away
  @spot_x = own.spot_x
}

pub fn next_setup() {
  @setup_number = (@setup_number + 1) % @current.setups().size
  lay_out()
  keep_own_set()
}

pub fn next_brief() {
  attempt.start(attempt.shoot.brief.next())
  @layout_count += 1
}

pub fn start_over() {
  if @is_shooting { attempt.start(attempt.shoot.brief) }
  lay_out()
  keep_own_set()
}

fn lay_out() {
  @arranged = @setup.set
  @spot_x = @setup.spot_x
  @put_away.clear()
  @guessed_set = none
  @layout_count += 1
}

pub fn make_guess() { @guessed_set = @set }

pub fn give_answer(answer: Answer) {
  @answer = answer
  make_guess()
}

pub fn move_stands() {
  attempt.move_stands()
  if @is_done { bests.record(attempt.shoot.brief, attempt.shoot.moves) }
  @layout_count += 1
}

pub fn discard_plan() {
  attempt.discard_plan()
  @layout_count += 1
}

pub fn allows(grip: Grip) -> Bool {
  if @is_shooting { return attempt.shoot.allows(grip) }
  lesson.allows(@current, grip) and not (@is_guessing and @current == :distance)
}

pub fn probe_near(x: Int) {
  near = survey.spots[nearest_spot(x)].x
  if @is_shooting {
    attempt.probe_at(near)
  } else if near != @spot_x {
    @spot_x = near
    if @current == :free { own_set.save_spot(@as_arranged) }
  }
}

pub fn arrange(set: Scene) {
  if @is_shooting {
    attempt.replan(set)
  } else if set != @arranged {
    @arranged = set
    keep_own_set()
  }
}

fn rearrange(make_change: fn(edit Scene)) {
  var changed = copy @set
  make_change(edit changed)
  arrange(changed)
}

pub fn resize_light(size: Int) { rearrange(it => placing.resize_light(edit it, size)) }

pub fn reshape_card(shade: Shade, tilt: Int, length: Int) {
  rearrange(it => placing.reshape_card(edit it, shade, tilt, length))
}

pub fn use_card(shade: Shade, is_used: Bool) {
  if is_used {
    waiting = if @is_shooting { attempt.put_away } else { @put_away }
    card = waiting.get(shade) else lesson.spare_card(shade)
    rearrange(it => placing.put_card(edit it, shade, card))
  } else if @set.card(shade) is some(card) {
    if @is_shooting { attempt.set_aside(shade, card) } else { @put_away[shade] = card }
    rearrange(it => it.set_card(shade, none))
  }
}
