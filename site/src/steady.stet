// Keeps the page from shifting under her finger. Words that change as she drags lie over an unseen
// copy of their longest form, so they always take up the same room. styles/steady.css does the
// overlaying.
import ./lessons/lesson { Lesson }
import ./lessons/reply { Edge, Fill, Reply }
import ./rules/geometry { Point }
import ./rules/scene { Card, Light, Shade }
import ./shoot/sheet { Line }
import ./shoot/shoot { Shoot }

// All digits are equally wide here, so a made-up figure only needs as many of them as a real one
// can have. Lengths are in millimeters, and all are under a meter, so the longest is like "88.5
// cm".
const longest_edge = 885
const all_of_the_soup = 235
const full_percent = 100

// Our own cards light the shadow to under 100%. After 99 moves the task can take another line, but
// only at a move, when she holds nothing.
const two_digits = 88

// These are as long to write as any, and are within what a light and a card allow.
const longest_place = Point(588, 588)
const longest_light = Light { center: longest_place, size: 488 }
const longest_card = Card { center: longest_place, tilt: -88, length: 388 }

pub view RoomForReply(lesson: Lesson) {
  for words in longest_replies(lesson).map(it => it.words()) { <div data-room-for={words}></div> }
}

// Where there are two, either may wrap onto more lines.
pub fn longest_replies(lesson: Lesson) -> List<Reply> {
  edge = Edge { width: longest_edge, is_cut_short: false }
  fill = Fill { guessed: full_percent, now: full_percent }
  match lesson {
    :spot => [:spot_sees_half(12)]
    :size => [:edge_wide_enough(Edge { ..edge, is_cut_short: true })]
    :distance => [:edge_hardened(true, edge, edge), :edge_hardened(false, edge, edge)]
    :shine => [:enough_shine(all_of_the_soup)]
    :lamp => [:lamp_glares(true, all_of_the_soup), :lamp_glares(false, all_of_the_soup)]
    :black_card => [:glare_gone(full_percent)]
    :white_card => [:white_card_in_shot(fill), :fill_beside_ours(fill, two_digits)]
    :free => []
    :shoot => [:brief_not_met(two_digits, 4, 5)]
  }
}

// Without this, a new line on the move sheet would push down the slider that she's holding.
pub view RoomForSheet(shoot: Shoot) {
  <div class="room">
    for i, line in longest_sheet(shoot) key i { <div data-room-for={line.words()}></div> }
  </div>
}

// The most that drags and sliders can put on the sheet.
fn longest_sheet(shoot: Shoot) -> List<Line> {
  var lines = List<Line>()
  if shoot.allows(:body(:light)) { lines.push(:light(longest_light)) }
  for shade in Shade.all {
    if shoot.plan.card(shade) is none and shoot.standing.card(shade) is none { continue }
    lines.push(:card(shade, longest_card))
  }

  lines
}

// The page stays long enough to fill the window as it was at her last press. If it got any shorter,
// as it can when the figures change, the browser would scroll it under her finger.
pub var least_height = 0.0

// The event has to be heard by the whole page, since it gives that element's position and height.
pub fn hold_height(press: PointerEvent) {
  scrolled = press.y - press.client_y
  window_foot = scrolled + F64(Window.size().1)
  @least_height = min(window_foot, press.height)
}
