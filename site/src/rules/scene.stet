// What stands around the bowl: one light, a camera, and perhaps a card of each color.
import json { Json }
import ./bowl
import ./geometry { Point, Segment }
import ./vector { Vector }

// The light is treated as this many equal points, spread along its face.
pub const sample_count = 24

pub const smallest_light = 40
pub const largest_light = 500
pub const shortest_card = 80
pub const longest_card = 400

// A card that was any nearer to the table would seem to stand on it, and yet let light under.
pub const smallest_gap = 10

const largest_lamp = 120

pub type LightSize = Int where smallest_light <= it <= largest_light
pub type CardLength = Int where shortest_card <= it <= longest_card

// This is in degrees from upright, and a positive tilt leans the top to the right.
pub type Tilt = Int where -90 <= it <= 90

pub data Light is Json { center: Point, size: LightSize }
pub data Card is Json { center: Point, tilt: Tilt = 0, length: CardLength }

// A card on the set either meets the table, or is plainly off it.
pub type PlacedCard = Card where it.is_standing() or it.foot_height() >= smallest_gap

pub data Scene is Json {
  light: Light,
  camera: Point,
  white_card: PlacedCard? = none,
  black_card: PlacedCard? = none,
}

pub table Shade | label: Str {
  white         | "White card"
  black         | "Black card"
}

Shade is Json

pub type Piece = light | camera | card(Shade)

pub fn Light.face(self) -> Segment {
  across = Vector.between(@center, bowl.middle).turned_left()
  vector.span(@center, across.with_length(F64(@size) / 2.0))
}

pub fn Light.samples(self) -> List<Point> { vector.spread(@face(), sample_count) }

// A light shines only forward.
pub fn Light.faces(self, point: Point) -> Bool {
  (point.x - @center.x) * (bowl.middle.x - @center.x)
      + (point.y - @center.y) * (bowl.middle.y - @center.y)
    > 0
}

// A lamp differs from a window only in its size.
pub fn Light.is_lamp(self) -> Bool { @size <= largest_lamp }

// The step from a card's center to its top. It's rounded before it's added to the center, or the
// foot of a card with an odd length could round to either side of the table, and never onto it.
pub fn Card.half(self) -> Point {
  (angle, reach) = (F64(@tilt).to_radians(), F64(@length) / 2.0)
  Point(
    (angle.sin() * reach).round().to_int_clamped(-longest_card / 2, longest_card / 2),
    (angle.cos() * reach).round().to_int_clamped(0, longest_card / 2),
  )
}

// This runs from the card's foot to its top.
pub fn Card.face(self) -> Segment {
  half = @half()
  Segment { from: @center.shifted(-half.x, -half.y), to: @center.shifted(half.x, half.y) }
}

pub fn Card.foot_height(self) -> Int { @face().from.y }
pub fn Card.is_standing(self) -> Bool { @foot_height() == 0 }

pub fn Scene.card(self, shade: Shade) -> Card? {
  match shade {
    :white => @white_card
    :black => @black_card
  }
}

pub fn Scene.set_card(edit self, shade: Shade, card: PlacedCard?) {
  match shade {
    :white => @white_card = card
    :black => @black_card = card
  }
}

// Returns none for a card that isn't on the set.
pub fn Scene.position(self, piece: Piece) -> Point? {
  match piece {
    :light => @light.center
    :camera => @camera
    :card(shade) => @card(shade)?.center
  }
}

test "a light that's straight overhead lies level" {
  light = Light { center: Point(0, 400), size: 240 }
  expect light.face() == Segment { from: Point(-120, 400), to: Point(120, 400) }
  expect light.samples() == List.filled_by(24, i => Point(-115 + 10 * i, 400))
}

test "a card with a positive tilt leans to the right" {
  card = Card { center: Point(300, 200), tilt: 30, length: 200 }
  expect card.face() == Segment { from: Point(250, 113), to: Point(350, 287) }
}
