// The words of all that a task can say about the set. feedback.stet decides which to say. If you
// add a reply that's longer than the rest of its passage's, list it in steady.stet.
import ../rules/scene { Scene, sample_count }
import ../wording { centimeters }

pub data Edge { width: Int, is_cut_short: Bool }

// How far a white card lights the shadow, in percent. `now` is none until she has moved it on.
pub data Fill { guessed: Int, now: Int? }

// Widths are in millimeters, and light is in percent.
pub type Reply =
  | spot_behind_light
  | spot_sees_none
  | spot_sees_all
  | spot_sees_too_few(visible: Int)
  | spot_sees_too_many(visible: Int)
  | spot_sees_half(visible: Int)
  | edge_too_narrow(Edge)
  | edge_wide_enough(Edge)
  | window_off_outline
  | edge_hardened(was_right: Bool, from: Edge, to: Edge)
  | window_in_shot(Scene)
  | no_shine
  | too_little_shine(width: Int)
  | enough_shine(width: Int)
  | lamp_in_shot(was_right: Bool, set: Scene)
  | lamp_off_wedge(was_right: Bool)
  | lamp_glares(was_right: Bool, width: Int)
  | black_card_in_shot
  | still_glares(width: Int)
  | soup_too_dark(light: Int)
  | glare_gone(light: Int)
  | white_card_in_shot(Fill)
  | white_card_darkens_soup(Fill)
  | fill_beside_ours(fill: Fill, ours: Int)
  | brief_not_met(moves: Int, met: Int, marks: Int)
  | brief_met(moves: Int, ours: Int)

pub fn Reply.words(self) -> Text {
  match self {
    // Passage 1
    :spot_behind_light => "This spot is behind the light, which shines only forward."
    :spot_sees_none => "This spot sees none of the light, so it's in full shadow."
    :spot_sees_all => "This spot sees all of the light, so it's outside the shadow."
    :spot_sees_too_few(visible) =>
      "This spot sees {visible} of {sample_count}. Come further out of the shadow."
    :spot_sees_too_many(visible) =>
      "This spot sees {visible} of {sample_count}. Go deeper into the shadow."
    :spot_sees_half(visible) => "This spot sees {visible} of {sample_count}. A soft edge is just a row of spots that each see a little more than the last."

    // Passage 2
    :edge_too_narrow(edge) => "The soft edge is {edge.words()} wide."
    :edge_wide_enough(edge) => "The soft edge is {edge.words()} wide. That's why we hang a big white sheet in front of a small lamp."

    // Passage 3
    :window_off_outline => "Now find out. Drag the window back to the dashed outline."
    :edge_hardened(was_right, from, to) => "{about_answer(was_right)} The soft edge went from {from.words()} to {to.words()}. From further away, the same window looks smaller."

    // Passage 4
    :window_in_shot(set) => wording.light_in_shot(set)
    :no_shine => "No trace reaches the window, so the soup looks matte."
    :too_little_shine(width) => "{centimeters(width)} of soup shines. Keep going."
    :enough_shine(width) => "{centimeters(width)} of soup shines. You never touched the light: shine depends on where you look from."

    // Passage 5
    :lamp_in_shot(was_right, set) => "{about_guess(was_right)} {wording.light_in_shot(set)}"
    :lamp_off_wedge(was_right) =>
      "{about_guess(was_right)} Move the lamp into the blue wedge that comes up off the soup."
    :lamp_glares(was_right, width) => "{about_guess(was_right)} From here it glares on {centimeters(width)} of soup. For a matte shot, keep your lights out of that wedge."

    // Passage 6
    :black_card_in_shot => card_in_shot
    :still_glares(width) => "{centimeters(width)} of soup still glares. Cover the pink traces."
    :soup_too_dark(light) =>
      "The glare is gone, but the soup is down to {light}%. Hide less of the window."
    :glare_gone(light) => "The glare is gone, and the soup still reads {light}%. The card hides only the part of the window that was mirrored."

    // Passage 7
    :white_card_in_shot(fill) => "{about_fill(fill)} {card_in_shot}"
    :white_card_darkens_soup(fill) => "{about_fill(fill)} The card is darkening the soup."
    :fill_beside_ours(fill, ours) => "{about_fill(fill)} Ours, at the dashed outline, gets {ours}%."

    // The shoot
    :brief_not_met(moves, met, marks) =>
      "{moves.with_noun("move", "moves")} so far, with {met} of {marks} marks met."
    :brief_met(moves, ours) => "Done in {moves.with_noun("move", "moves")}. Ours took {ours}."
  }
}

fn Edge.words(self) -> Text { wording.width(@width, @is_cut_short) }

const card_in_shot = "The card is between the camera and the soup."

// A passage that asks for a guess begins its replies with one of these sentences.

fn about_answer(was_right: Bool) -> Text {
  if was_right { "Harder, as you said." } else { "In fact it's harder." }
}

fn about_guess(was_right: Bool) -> Text {
  if was_right { "You guessed right." } else { "Your guess missed." }
}

fn about_fill(fill: Fill) -> Text {
  match fill.now {
    none => "Your guess lit the shadow to {fill.guessed}%."
    some(now) => "Your guess lit the shadow to {fill.guessed}%, and now it's at {now}%."
  }
}
