// Moving the pieces. Each goes as near as it can to where it's asked, while staying in the room,
// on or above the table, and out of the dish.
import ./bowl
import ./geometry { Point, Segment }
import ./scene { Card, Light, Piece, Scene, Shade, smallest_gap }
import ./vector { Vector }

pub const room_radius = 600
pub const room_height = 640

// The light and the camera come no nearer than this to the middle of the soup.
const working_distance = 240.0

const camera_radius = 40
const lowest_camera = 180
const card_clearance = 6

pub fn move(edit set: Scene, piece: Piece, to: Point) {
  claim if piece is :card(shade) and set.card(shade) is some(card) { fits(card.face()) }

  match piece {
    :light => set.light = settled_light(Light { ..set.light, center: to })
    :camera => set.camera = settled_camera(to)
    :card(shade) => {
      card = set.card(shade) else return
      put_card(edit set, shade, Card { ..card, center: to })
    }
  }
}

// A set that comes from outside may have a piece anywhere. One that already fits isn't changed.
pub fn settled(wanted: Scene) -> Scene {
  var set = wanted
  for piece in [Piece.light, :camera, :card(:white), :card(:black)] {
    if set.position(piece) is some(at) { move(edit set, piece, at) }
  }

  set
}

pub fn resize_light(edit set: Scene, size: Int) {
  allowed = size.clamp(scene.smallest_light, scene.largest_light)
  set.light = settled_light(Light { ..set.light, size: allowed })
}

// A card changes around its center, except that one that's standing keeps its foot on the table.
pub fn reshape_card(edit set: Scene, shade: Shade, tilt: Int, length: Int) {
  claim if set.card(shade) is some(placed) { fits(placed.face()) }

  card = set.card(shade) else return
  reshaped = Card {
    center: if card.is_standing() { Point(card.center.x, 0) } else { card.center },
    tilt: tilt.clamp(-90, 90),
    length: length.clamp(scene.shortest_card, scene.longest_card),
  }

  put_card(edit set, shade, reshaped)
}

pub fn put_card(edit set: Scene, shade: Shade, card: Card) {
  claim set.card(shade) is some(placed)
    and fits(placed.face())
    and placed.tilt == card.tilt
    and placed.length == card.length
  claim if fits(card.face()) { set.card(shade) == card }

  set.set_card(shade, settled_card(card))
}

fn settled_light(light: Light) -> Light {
  center = settle(light.center, at => Light { ..light, center: at }.face())
  Light { ..light, center }
}

// The card is in the room and out of the dish, and either meets the table or is a centimeter or
// more above it.
spec fn fits(face: Segment) -> Bool {
  lowest = min(face.from.y, face.to.y)
  (lowest == 0 or lowest >= 10)
    and max(face.from.y, face.to.y) <= room_height
    and max(face.from.x.abs(), face.to.x.abs()) <= room_radius
    and not touches_dish(face)
}

// A card that's nearly on the table drops onto it, and one that's in the dish rides over it.
fn settled_card(card: Card) -> Card {
  claim fits(result.face())
  claim result.tilt == card.tilt and result.length == card.length

  // A card that's put down stands on the table, unless it's over the dish.
  claim if card.foot_height() < 10 and is_beside_dish(result.face()) { result.is_standing() }

  // One that already fits stays where it is.
  claim if fits(card.face()) { result == card }

  half = card.half()
  x = card.center.x.clamp(half.x.abs() - room_radius, room_radius - half.x.abs())
  var foot = min(card.center.y - half.y, room_height - 2 * half.y)
  if foot < smallest_gap { foot = 0 }
  while touches_dish(Card { ..card, center: Point(x, foot + half.y) }.face()) {
    invariant foot == 0 or foot >= smallest_gap
    invariant foot + 2 * half.y <= room_height
    invariant if card.foot_height() < smallest_gap
        and x.abs() - half.x.abs() > bowl.radius + card_clearance {
      foot == 0
    }

    foot = max(foot + 1, smallest_gap)
  }

  Card { ..card, center: Point(x, foot + half.y) }
}

fn settled_camera(wanted: Point) -> Point {
  corner = Vector(F64(camera_radius), F64(camera_radius))
  start = Point(wanted.x, max(wanted.y, lowest_camera))
  settle(start, at => vector.span(at, corner))
}

// Nudges the light or the camera until it fits, so that it slides along the walls and rides over
// the dish. It goes a millimeter at a time because the light turns as it moves, which changes the
// room that it needs.
fn settle(wanted: Point, extent_at: fn(Point) -> Segment) -> Point {
  var at = Point(wanted.x.clamp(-room_radius, room_radius), wanted.y.clamp(0, room_height))
  for _ in 0..room_radius + room_height {
    Segment { from, to } = extent_at(at)
    if min(from.y, to.y) <= 0 or is_too_near_soup(at) {
      at.y += 1
    } else if max(from.y, to.y) > room_height {
      at.y -= 1
    } else if min(from.x, to.x) < -room_radius {
      at.x += 1
    } else if max(from.x, to.x) > room_radius {
      at.x -= 1
    } else {
      break
    }
  }

  at
}

fn is_too_near_soup(at: Point) -> Bool {
  Vector.between(at, bowl.middle).length() < working_distance
}

// Whether a card enters the box around the bowl. One that only passes through has to cross a side.
fn touches_dish(face: Segment) -> Bool {
  (right, top) = (bowl.radius + card_clearance, bowl.height + card_clearance)
  if is_beside_dish(face) or min(face.from.y, face.to.y) > top { return false }
  [face.from, face.to].any(end => end.x.abs() <= right and end.y <= top)
    or [-right, right].any(x => face.crosses(Segment { from: Point(x, 0), to: Point(x, top) }))
}

fn is_beside_dish(face: Segment) -> Bool {
  right = bowl.radius + card_clearance
  min(face.from.x, face.to.x) > right or max(face.from.x, face.to.x) < -right
}
