// What each passage says about the set as it stands, and whether its task is done. Each claim
// writes out its task's mark, so that it doesn't move along with a slip in a constant.
import ../rules/scene { sample_count }
import ../rules/survey { Reading, Survey }
import ../rules/vector { Vector }
import ../shoot/brief { Brief }
import ../shoot/figures { Figures }
import ../wording { centimeters, light_in_shot }
import ./lesson { Answer, Lesson }

pub const wanted_soft_edge = 250
pub const wanted_glare = 50
pub const wanted_soup_percent = 45
pub const wanted_fill_percent = 12

// A light that's within this many millimeters of its outline counts as being on it.
const near_enough = 40.0

const card_in_shot = "The card is between the camera and the soup."

pub data Feedback { is_done: Bool, words: Text }

fn done(words: Str) -> Feedback { Feedback { is_done: true, words } }
fn not_yet(words: Str) -> Feedback { Feedback { is_done: false, words } }

fn soft_edge(survey: Survey) -> Text {
  wording.width(survey.width_of(:soft_edge), survey.is_cut_short(:soft_edge))
}

// The longest things that a passage can say, with their widest figures. Its task keeps room for
// them, so that the stage stays put as the words change.
pub fn wordiest(lesson: Lesson) -> List<Text> {
  match lesson {
    :spot => [spot_found(spot_sees(12))]
    :size => [edge_softened(edge_is("88.5 cm or more"))]
    :distance => [true, false].map(was_right => edge_hardened(was_right, "88.5 cm", "88.5 cm"))
    :shine => [shine_found(235)]
    :lamp => [true, false].map(was_right => lamp_placed(guess_was(was_right), 235))
    :black_card => [glare_cut(100)]
    :white_card => [card_in_shot, ours_gets(88)].map(last => "{shadow_lit(100, 100)} {last}")
    :free => []
    :shoot => [marks_met(88, 4, 5)]
  }
}

pub fn on_spot(reading: Reading) -> Feedback {
  claim result.is_done == (11 <= reading.sight.visible <= 13)

  if reading.sight.shading() == :behind_light {
    return not_yet("This spot is behind the light, which shines only forward.")
  }

  visible = reading.sight.visible
  if visible == 0 {
    return not_yet("This spot sees none of the light, so it's in full shadow.")
  }

  if visible == sample_count {
    return not_yet("This spot sees all of the light, so it's outside the shadow.")
  }

  seen = spot_sees(visible)
  if visible < sample_count / 2 - 1 { return not_yet("{seen}. Come further out of the shadow.") }
  if visible > sample_count / 2 + 1 { return not_yet("{seen}. Go deeper into the shadow.") }
  done(spot_found(seen))
}

fn spot_sees(visible: Int) -> Text { "This spot sees {visible} of {sample_count}" }

fn spot_found(seen: Str) -> Text {
  "{seen}. A soft edge is just a row of spots that each see a little more than the last."
}

pub fn on_size(now: Survey) -> Feedback {
  claim result.is_done == (now.width_of(:soft_edge) >= 250)

  edge = edge_is(soft_edge(now))
  if now.width_of(:soft_edge) < wanted_soft_edge { return not_yet(edge) }
  done(edge_softened(edge))
}

fn edge_is(width: Str) -> Text { "The soft edge is {width} wide." }

fn edge_softened(edge: Str) -> Text {
  "{edge} That's why we hang a big white sheet in front of a small lamp."
}

pub fn on_distance(answer: Answer, now: Survey, near: Survey, far: Survey) -> Feedback {
  claim result.is_done
    == (Vector.between(now.set().light.center, far.set().light.center).length() <= 40.0)

  gap = Vector.between(now.set().light.center, far.set().light.center).length()
  if gap > near_enough {
    return not_yet("Now find out. Drag the window back to the dashed outline.")
  }

  done(edge_hardened(answer == :harder, soft_edge(near), soft_edge(now)))
}

fn edge_hardened(was_right: Bool, from: Str, to: Str) -> Text {
  change = "The soft edge went from {from} to {to}."
  opening = if was_right { "Harder, as you said." } else { "In fact it's harder." }
  "{opening} {change} From further away, the same window looks smaller."
}

pub fn on_shine(now: Survey) -> Feedback {
  claim result.is_done == (now.glare_width() >= 50 and not now.is_light_in_shot())

  if now.is_light_in_shot() { return not_yet(light_in_shot(now.set())) }
  width = now.glare_width()
  if width == 0 {
    return not_yet("No trace reaches the window, so the soup looks matte.")
  }

  if width < wanted_glare {
    return not_yet("{centimeters(width)} of soup shines. Keep going.")
  }

  done(shine_found(width))
}

fn shine_found(width: Int) -> Text {
  "{centimeters(width)} of soup shines. You never touched the light: shine depends on where you look from."
}

pub fn on_lamp(guess: Survey, now: Survey) -> Feedback {
  claim result.is_done == (now.reflections.any(it => it.is_glare()) and not now.is_light_in_shot())

  opening = guess_was(guess.glare_width() > 0 and not guess.is_light_in_shot())
  if now.is_light_in_shot() { return not_yet("{opening} {light_in_shot(now.set())}") }
  if now.glare_width() == 0 {
    return not_yet("{opening} Move the lamp into the blue wedge that comes up off the soup.")
  }

  done(lamp_placed(opening, now.glare_width()))
}

fn guess_was(right: Bool) -> Text {
  if right { "You guessed right." } else { "Your guess missed." }
}

fn lamp_placed(opening: Str, width: Int) -> Text {
  "{opening} From here it glares on {centimeters(width)} of soup. For a matte shot, keep your lights out of that wedge."
}

pub fn on_black_card(now: Survey, bare: Survey) -> Feedback {
  claim result.is_done
    == (now.reflections.all(it => not it.is_glare())
      and now.soup_percent() >= 45
      and now.width_in_view() >= bare.width_in_view())

  if now.width_in_view() < bare.width_in_view() { return not_yet(card_in_shot) }
  if now.glare_width() > 0 {
    return not_yet("{centimeters(now.glare_width())} of soup still glares. Cover the pink traces.")
  }

  light = now.soup_percent()
  if light < wanted_soup_percent {
    return not_yet("The glare is gone, but the soup is down to {light}%. Hide less of the window.")
  }

  done(glare_cut(light))
}

fn glare_cut(light: Int) -> Text {
  "The glare is gone, and the soup still reads {light}%. The card hides only the part of the window that was mirrored."
}

pub fn on_white_card(guess: Survey, now: Survey, bare: Survey, example: Survey) -> Feedback {
  claim result.is_done
    == (now.percent_in_shadow_of(bare) >= 12
      and now.soup_percent() >= bare.soup_percent()
      and now.width_in_view() >= bare.width_in_view())

  filled = now.percent_in_shadow_of(bare)
  has_moved = now.set() != guess.set()
  words = shadow_lit(guess.percent_in_shadow_of(bare), if has_moved { filled } else { none })
  if now.width_in_view() < bare.width_in_view() { return not_yet("{words} {card_in_shot}") }
  if now.soup_percent() < bare.soup_percent() {
    return not_yet("{words} The card is darkening the soup.")
  }

  ours = ours_gets(example.percent_in_shadow_of(bare))
  Feedback { is_done: filled >= wanted_fill_percent, words: "{words} {ours}" }
}

fn shadow_lit(guessed: Int, now: Int?) -> Text {
  opening = "Your guess lit the shadow to {guessed}%"
  if now is some(filled) { "{opening}, and now it's at {filled}%." } else { "{opening}." }
}

fn ours_gets(filled: Int) -> Text { "Ours, at the dashed outline, gets {filled}%." }

pub fn on_shoot(brief: Brief, now: Figures, moves: Int) -> Feedback {
  claim result.is_done == brief.is_met_by(now)

  if brief.is_met_by(now) {
    return done("Done in {moves.with_noun("move", "moves")}. Ours took {brief.our_moves}.")
  }

  not_yet(marks_met(moves, brief.marks().count(mark => mark.is_met_by(now)), brief.marks().size))
}

fn marks_met(moves: Int, met: Int, marks: Int) -> Text {
  "{moves.with_noun("move", "moves")} so far, with {met} of {marks} marks met."
}
