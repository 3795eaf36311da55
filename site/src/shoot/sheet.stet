// The move sheet, which lists what has to be done to turn the standing set into her plan.
import ../rules/scene { Card, Light, Piece, Scene, Shade }
import ../wording { centimeters, place_of }

pub type Line = light(Light) | card(Shade, Card) | take_away(Shade)

pub fn Line.piece(self) -> Piece {
  match self {
    :light(_) => :light
    :card(shade, _) | :take_away(shade) => :card(shade)
  }
}

spec fn is_true_of(line: Line, set: Scene) -> Bool {
  match line {
    :light(light) => set.light == light
    :card(shade, card) => set.card(shade) == card
    :take_away(shade) => set.card(shade) is none
  }
}

// Each line has come true, and the sheet named just those of the light and the cards that changed.
pub spec fn tells_the_change(lines: [Line], before: Scene, after: Scene) -> Bool {
  (every line in lines { is_true_of(line, after) })
    and (any line in lines { line.piece() == :light }) == (after.light != before.light)
    and every shade: Shade {
      (any line in lines { line.piece() == :card(shade) })
        == (after.card(shade) != before.card(shade))
    }
}

spec fn turn_of(line: Line) -> Int {
  if line.piece() == :light { 1 } else if line.piece() == :card(:white) { 2 } else { 3 }
}

pub fn between(standing: Scene, plan: Scene) -> List<Line> {
  claim tells_the_change(result, standing, plan)

  // The order is light, white card, black card, so no piece is listed twice.
  claim every i in 1..result.size { turn_of(result[i - 1]) < turn_of(result[i]) }

  var lines = List<Line>()
  if plan.light != standing.light { lines.push(:light(plan.light)) }
  if plan.white_card != standing.white_card { lines.push(card_line(:white, plan.white_card)) }
  if plan.black_card != standing.black_card { lines.push(card_line(:black, plan.black_card)) }
  lines
}

fn card_line(shade: Shade, planned: Card?) -> Line {
  if planned is some(card) { :card(shade, card) } else { :take_away(shade) }
}

pub fn Line.words(self) -> Text {
  match self {
    :light(light) =>
      "{wording.name_of_light(light)}: {place_of(light.center)}, {centimeters(light.size)} across"
    :card(shade, card) =>
      "{shade.label}: {place_of(card.center)}, {centimeters(card.length)} long, tilt {card.tilt}°"
    :take_away(shade) => "{shade.label}: take it away"
  }
}
