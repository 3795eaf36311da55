// The passage that's open, the set as it stands now, and the spot that's being measured.
import ./lessons/feedback { Feedback }
import ./lessons/lesson { Lesson }
import ./rules/dragging { Grip }
import ./rules/placing
import ./rules/scene { Scene, Shade }
import ./rules/survey { Survey, nearest_spot }

const first_setup = Lesson.spot.setups()[0]

pub var current = Lesson.spot
var setup_number = 0
pub var set = first_setup.set

// This is a position in the survey's spots.
pub var probe = nearest_spot(first_setup.spot_x)

// This goes up whenever the set is laid out afresh, which ends any drag that's under way.
pub var layout_count = 0

pub live setup = @current.setups()[@setup_number]
pub live measured = Survey(@set)
pub live reading = @measured.readings[@probe]

// The setup with no cards, which is what a result is compared with.
pub live bare = Survey(Scene { light: @setup.set.light, camera: @setup.set.camera })

pub live verdict: Feedback? = match @current {
  :spot => feedback.on_spot(@reading)
  :size => feedback.on_size(@measured)
  :shine => feedback.on_shine(@measured)
  :black_card => feedback.on_black_card(@measured, @bare)
  :free => none
}

pub live is_done = @verdict?.is_done else false

pub fn open(chosen: Lesson, setup_number: Int = 0) {
  @current = chosen
  @setup_number = setup_number
  start_over()
}

pub fn next_setup() {
  open(@current, setup_number: (@setup_number + 1) % @current.setups().size)
}

pub fn start_over() {
  @set = @setup.set
  @probe = nearest_spot(@setup.spot_x)
  @layout_count += 1
}

pub fn allows(grip: Grip) -> Bool { lesson.allows(@current, grip) }

pub fn probe_near(x: Int) { @probe = nearest_spot(x) }
pub fn arrange(set: Scene) { @set = set }
pub fn resize_light(size: Int) { placing.resize_light(edit @set, size) }

pub fn reshape_card(shade: Shade, tilt: Int, length: Int) {
  placing.reshape_card(edit @set, shade, tilt, length)
}

pub fn use_card(shade: Shade, is_used: Bool) {
  @set.set_card(shade, if is_used { lesson.spare_card(shade) } else { none })
}
