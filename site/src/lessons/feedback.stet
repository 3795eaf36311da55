// What each passage says about the set as it stands, and whether its task is done. Each claim
// writes out its task's mark, so that it doesn't move along with a slip in a constant.
import ../rules/scene { sample_count }
import ../rules/survey { Reading, Survey }
import ../rules/vector { Vector }
import ../shoot/brief { Brief }
import ../shoot/figures { Figures }
import ../wording { centimeters, light_in_shot }
import ./lesson { Answer }

pub const wanted_soft_edge = 250
pub const wanted_glare = 50
pub const wanted_soup_percent = 45
pub const wanted_fill_percent = 12

// A light that's within this many millimeters of its outline counts as being on it.
const near_enough = 40.0

const card_in_shot = "The card is between the camera and the soup."

pub data Feedback { is_done: Bool, words: Text }

fn done(words: Str) -> Feedback { Feedback { is_done: true, words } }
fn not_yet(words: Str) -> Feedback { Feedback { is_done: false, words } }

fn soft_edge(survey: Survey) -> Text {
  wording.width(survey.width_of(:soft_edge), survey.is_cut_short(:soft_edge))
}

pub fn on_spot(reading: Reading) -> Feedback {
  claim result.is_done == (11 <= reading.sight.visible <= 13)

  if reading.sight.shading() == :behind_light {
    return not_yet("This spot is behind the light, which shines only forward.")
  }

  visible = reading.sight.visible
  if visible == 0 {
    return not_yet("This spot sees none of the light, so it's in full shadow.")
  }

  if visible == sample_count {
    return not_yet("This spot sees all of the light, so it's outside the shadow.")
  }

  seen = "This spot sees {visible} of {sample_count}"
  if visible < sample_count / 2 - 1 { return not_yet("{seen}. Come further out of the shadow.") }
  if visible > sample_count / 2 + 1 { return not_yet("{seen}. Go deeper into the shadow.") }
  done("{seen}. A soft edge is just a row of spots that each see a little more than the last.")
}

pub fn on_size(now: Survey) -> Feedback {
  claim result.is_done == (now.width_of(:soft_edge) >= 250)

  edge = "The soft edge is {soft_edge(now)} wide."
  if now.width_of(:soft_edge) < wanted_soft_edge { return not_yet(edge) }
  done("{edge} That's why we hang a big white sheet in front of a small lamp.")
}

pub fn on_distance(answer: Answer, now: Survey, near: Survey, far: Survey) -> Feedback {
  claim result.is_done
    == (Vector.between(now.set().light.center, far.set().light.center).length() <= 40.0)

  gap = Vector.between(now.set().light.center, far.set().light.center).length()
  if gap > near_enough {
    return not_yet("Now find out. Drag the window back to the dashed outline.")
  }

  change = "The soft edge went from {soft_edge(near)} to {soft_edge(now)}."
  opening = if answer == :harder { "Harder, as you said." } else { "In fact it's harder." }
  done("{opening} {change} From further away, the same window looks smaller.")
}

pub fn on_shine(now: Survey) -> Feedback {
  claim result.is_done == (now.glare_width() >= 50 and not now.is_light_in_shot())

  if now.is_light_in_shot() { return not_yet(light_in_shot(now.set())) }
  width = now.glare_width()
  if width == 0 {
    return not_yet("No trace reaches the window, so the soup looks matte.")
  }

  if width < wanted_glare {
    return not_yet("{centimeters(width)} of soup shines. Keep going.")
  }

  done(
    "{centimeters(width)} of soup shines. You never touched the light: shine depends on where you look from."
  )
}

pub fn on_lamp(guess: Survey, now: Survey) -> Feedback {
  claim result.is_done == (now.reflections.any(it => it.is_glare()) and not now.is_light_in_shot())

  was_right = guess.glare_width() > 0 and not guess.is_light_in_shot()
  opening = if was_right { "You guessed right." } else { "Your guess missed." }
  if now.is_light_in_shot() { return not_yet("{opening} {light_in_shot(now.set())}") }
  if now.glare_width() == 0 {
    return not_yet("{opening} Move the lamp into the blue wedge that comes up off the soup.")
  }

  done(
    "{opening} From here it glares on {centimeters(now.glare_width())} of soup. For a matte shot, keep your lights out of that wedge."
  )
}

pub fn on_black_card(now: Survey, bare: Survey) -> Feedback {
  claim result.is_done
    == (now.reflections.all(it => not it.is_glare())
      and now.soup_percent() >= 45
      and now.width_in_view() >= bare.width_in_view())

  if now.width_in_view() < bare.width_in_view() { return not_yet(card_in_shot) }
  if now.glare_width() > 0 {
    return not_yet("{centimeters(now.glare_width())} of soup still glares. Cover the pink traces.")
  }

  light = now.soup_percent()
  if light < wanted_soup_percent {
    return not_yet("The glare is gone, but the soup is down to {light}%. Hide less of the window.")
  }

  done(
    "The glare is gone, and the soup still reads {light}%. The card hides only the part of the window that was mirrored."
  )
}

pub fn on_white_card(guess: Survey, now: Survey, bare: Survey, example: Survey) -> Feedback {
  claim result.is_done
    == (now.percent_in_shadow_of(bare) >= 12
      and now.soup_percent() >= bare.soup_percent()
      and now.width_in_view() >= bare.width_in_view())

  filled = now.percent_in_shadow_of(bare)
  var words = "Your guess lit the shadow to {guess.percent_in_shadow_of(bare)}%"
  words.add(if now.set() == guess.set() { "." } else { ", and now it's at {filled}%." })
  if now.width_in_view() < bare.width_in_view() { return not_yet("{words} {card_in_shot}") }
  if now.soup_percent() < bare.soup_percent() {
    return not_yet("{words} The card is darkening the soup.")
  }

  words.add(" Ours, at the dashed outline, gets {example.percent_in_shadow_of(bare)}%.")
  Feedback { is_done: filled >= wanted_fill_percent, words }
}

pub fn on_shoot(brief: Brief, now: Figures, moves: Int) -> Feedback {
  claim result.is_done == brief.is_met_by(now)

  made = moves.with_noun("move", "moves")
  if brief.is_met_by(now) { return done("Done in {made}. Ours took {brief.our_moves}.") }
  met = brief.marks().count(mark => mark.is_met_by(now))
  not_yet("{made} so far, with {met} of {brief.marks().size} marks met.")
}
