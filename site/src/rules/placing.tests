const full_set = Scene {
  light: Light { center: Point(-350, 350), size: 300 },
  camera: Point(350, 400),
  white_card: Card { center: Point(300, 100), length: 200 },
  black_card: Card { center: Point(-200, 300), length: 100 },
}

type Change = move(Piece, Point) | resize(i16) | reshape(Shade, i8, i16)

test "a piece goes just where it's put, if there's room" {
  var set = full_set
  for piece in [Piece.light, :camera, :card(:white), :card(:black)] {
    move(edit set, piece, Point(222, 333))
    expect set.position(piece) == Point(222, 333)
  }
}

test "a card stands on the table, and rides over the bowl" {
  var set = full_set
  move(edit set, :card(:white), Point(400, -50))
  expect set.white_card?.center == Point(400, 100)
  move(edit set, :card(:white), Point(0, 50))
  expect set.white_card?.center == Point(0, 217)
}

test "a card that's put down meets the table, whatever its length and tilt" {
  for tilt in -90..=90 {
    for length in 80..=400 {
      face = settled_card(Card { center: Point(400, 0), tilt, length }).face()
      expect min(face.from.y, face.to.y) == 0
    }
  }
}

test "a card that's less than a centimeter off the table drops onto it" {
  var set = full_set
  move(edit set, :card(:white), Point(400, 109))
  expect set.white_card?.center == Point(400, 100)
  move(edit set, :card(:white), Point(400, 110))
  expect set.white_card?.center == Point(400, 110)
}

test "a reshaped card stays standing if it was, and otherwise keeps its center" {
  var set = full_set
  reshape_card(edit set, :white, 60, 120)
  reshape_card(edit set, :black, 60, 120)
  expect set.white_card == Card { center: Point(300, 30), tilt: 60, length: 120 }
  expect set.black_card == Card { center: Point(-200, 300), tilt: 60, length: 120 }
}

test "a light that's dropped in the soup ends up above it" {
  var set = full_set
  move(edit set, :light, bowl.middle)
  expect set.light.center == Point(0, 330)
}

test "moving a card that isn't there doesn't bring it in" {
  var set = Scene { ..full_set, white_card: none }
  move(edit set, :card(:white), Point(300, 300))
  reshape_card(edit set, :white, 10, 100)
  expect set.white_card is none
}

test "nothing leaves the room or enters the dish" (changes: List<Change>) {
  var set = full_set
  for change in changes {
    match change {
      :move(piece, to) => move(edit set, piece, to)
      :resize(size) => resize_light(edit set, size)
      :reshape(shade, tilt, length) => reshape_card(edit set, shade, tilt, length)
    }

    expect settled(set) == set
    cards = Shade.all.filter_map(shade => set.card(shade)).map(card => card.face())
    for face in cards + [set.light.face()] {
      expect [face.from, face.to].all(end => end.x.abs() <= 600 and 0 <= end.y <= 640)
      expect not bowl.edges.any(edge => face.crosses(edge))
    }

    expect cards.all(face => min(face.from.y, face.to.y) is not 1..=9)
    expect set.light.face().from.y > 0 and set.light.face().to.y > 0
    expect set.camera.x.abs() <= 560 and 180 <= set.camera.y <= 600
    expect not is_too_near_soup(set.camera) and not is_too_near_soup(set.light.center)

    // Otherwise the soup could mirror the back of the light, and that would count as glare.
    expect set.light.faces(Point(-120, 90)) and set.light.faces(Point(120, 90))
  }
}

// A saved shoot is refused unless this holds of it.
test "a light that has been settled stays where it is" {
  for size in [40, 121, 305, 499, 500] {
    for x in -620..=620 by 31 {
      for y in -20..=660 by 17 {
        once = settled_light(Light { center: Point(x, y), size })
        expect settled_light(once) == once
      }
    }
  }
}
