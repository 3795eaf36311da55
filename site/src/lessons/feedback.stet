// Whether each passage's task is done, and which reply it gives. Each claim writes out its task's
// mark, so that it doesn't move along with a slip in a constant.
import ../rules/scene { sample_count }
import ../rules/survey { Reading, Survey }
import ../rules/vector { Vector }
import ../shoot/brief { Brief }
import ../shoot/figures { Figures }
import ./lesson { Answer }
import ./reply { Edge, Fill, Reply }

pub const wanted_soft_edge = 250
pub const wanted_glare = 50
pub const wanted_soup_percent = 45
pub const wanted_fill_percent = 12

// A light that's within this many millimeters of its outline counts as being on it.
const near_enough = 40.0

pub data Feedback { is_done: Bool, words: Text }

fn done(said: Reply) -> Feedback { Feedback { is_done: true, words: said.words() } }
fn not_yet(said: Reply) -> Feedback { Feedback { is_done: false, words: said.words() } }

fn soft_edge(survey: Survey) -> Edge {
  Edge { width: survey.width_of(:soft_edge), is_cut_short: survey.is_cut_short(:soft_edge) }
}

pub fn on_spot(reading: Reading) -> Feedback {
  claim result.is_done == (11 <= reading.sight.visible <= 13)

  visible = reading.sight.visible
  if reading.sight.shading() == :behind_light { return not_yet(:spot_behind_light) }
  if visible == 0 { return not_yet(:spot_sees_none) }
  if visible == sample_count { return not_yet(:spot_sees_all) }
  if visible < sample_count / 2 - 1 { return not_yet(:spot_sees_too_few(visible)) }
  if visible > sample_count / 2 + 1 { return not_yet(:spot_sees_too_many(visible)) }
  done(:spot_sees_half(visible))
}

pub fn on_size(now: Survey) -> Feedback {
  claim result.is_done == (now.width_of(:soft_edge) >= 250)

  edge = soft_edge(now)
  if edge.width < wanted_soft_edge { return not_yet(:edge_too_narrow(edge)) }
  done(:edge_wide_enough(edge))
}

pub fn on_distance(answer: Answer, now: Survey, near: Survey, far: Survey) -> Feedback {
  claim result.is_done
    == (Vector.between(now.set().light.center, far.set().light.center).length() <= 40.0)

  gap = Vector.between(now.set().light.center, far.set().light.center).length()
  if gap > near_enough { return not_yet(:window_off_outline) }
  done(:edge_hardened(answer == :harder, soft_edge(near), soft_edge(now)))
}

pub fn on_shine(now: Survey) -> Feedback {
  claim result.is_done == (now.glare_width() >= 50 and not now.is_light_in_shot())

  if now.is_light_in_shot() { return not_yet(:window_in_shot(now.set())) }
  width = now.glare_width()
  if width == 0 { return not_yet(:no_shine) }
  if width < wanted_glare { return not_yet(:too_little_shine(width)) }
  done(:enough_shine(width))
}

pub fn on_lamp(guess: Survey, now: Survey) -> Feedback {
  claim result.is_done == (now.traces.any(it => it.is_glare()) and not now.is_light_in_shot())

  was_right = guess.glare_width() > 0 and not guess.is_light_in_shot()
  if now.is_light_in_shot() { return not_yet(:lamp_in_shot(was_right, now.set())) }
  if now.glare_width() == 0 { return not_yet(:lamp_off_wedge(was_right)) }
  done(:lamp_glares(was_right, now.glare_width()))
}

pub fn on_black_card(now: Survey, bare: Survey) -> Feedback {
  claim result.is_done
    == (now.traces.all(it => not it.is_glare())
      and now.soup_percent() >= 45
      and now.width_in_view() >= bare.width_in_view())

  if now.width_in_view() < bare.width_in_view() { return not_yet(:black_card_in_shot) }
  if now.glare_width() > 0 { return not_yet(:still_glares(now.glare_width())) }
  light = now.soup_percent()
  if light < wanted_soup_percent { return not_yet(:soup_too_dark(light)) }
  done(:glare_gone(light))
}

pub fn on_white_card(guess: Survey, now: Survey, bare: Survey, example: Survey) -> Feedback {
  claim result.is_done
    == (now.percent_in_shadow_of(bare) >= 12
      and now.soup_percent() >= bare.soup_percent()
      and now.width_in_view() >= bare.width_in_view())

  filled = now.percent_in_shadow_of(bare)
  has_moved = now.set() != guess.set()
  fill = Fill {
    guessed: guess.percent_in_shadow_of(bare),
    now: if has_moved { filled } else { none },
  }

  if now.width_in_view() < bare.width_in_view() { return not_yet(:white_card_in_shot(fill)) }
  if now.soup_percent() < bare.soup_percent() { return not_yet(:white_card_darkens_soup(fill)) }
  compared = Reply.fill_beside_ours(fill, example.percent_in_shadow_of(bare))
  if filled < wanted_fill_percent { not_yet(compared) } else { done(compared) }
}

pub fn on_shoot(brief: Brief, now: Figures, moves: Int) -> Feedback {
  claim result.is_done == brief.is_met_by(now)

  if brief.is_met_by(now) { return done(:brief_met(moves, brief.our_moves)) }
  met = brief.marks().count(mark => mark.is_met_by(now))
  not_yet(:brief_not_met(moves, met, brief.marks().size))
}
