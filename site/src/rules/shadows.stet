// The shapes that are painted to show light and shadow in the air.
import ./bowl
import ./geometry { Point, Segment }
import ./scene { Scene, Shade }
import ./vector { Vector }

// This is far enough that a shadow's far side is always out of the room.
const far = 4000.0

pub type Shape = List<Vector>

const whole_room: Shape = [
  Vector(-far, -far),
  Vector(far, -far),
  Vector(far, far),
  Vector(-far, far),
]

// Together these cover all that the source can't see. They all wind the same way, so where they
// overlap in one path they don't cancel out.
pub fn cast_from(source: Point, set: Scene) -> List<Shape> {
  cards = Shade.all.filter_map(shade => set.card(shade)).map(card => card.face())

  // A ray that starts on a card is stopped at once, whichever way it goes.
  if cards.any(face => face.crosses(Segment { from: source, to: source })) { return [whole_room] }

  // The bowl is closed, so the edges that face the source cast its whole shadow. A card has two
  // faces.
  edges = cards + (cards + bowl.edges).map(face => Segment { from: face.to, to: face.from })
  edges.filter_map(edge => behind(edge, source))
}

fn behind(edge: Segment, source: Point) -> Shape? {
  first = Vector.between(source, edge.from).with_length(far)
  last = Vector.between(source, edge.to).with_length(far)
  if first.turned_left().dot(last) <= 0.0 { return none }
  middle = (first + last).with_length(far)
  origin = Vector.to(source)
  shape: Shape = [
    Vector.to(edge.from),
    origin + first,
    origin + middle,
    origin + last,
    Vector.to(edge.to),
  ]
  shape
}
