const full_set = Scene {
  light: Light { center: Point(-350, 350), size: 300 },
  camera: Point(350, 400),
  white_card: Card { center: Point(300, 101), length: 200 },
  black_card: Card { center: Point(-200, 300), length: 100 },
}

type Change = move(Piece, Point) | resize(i16) | reshape(Shade, i8, i16)

test "a piece goes just where it's put, if there's room" {
  var set = full_set
  for piece in [Piece.light, :camera, :card(:white), :card(:black)] {
    move(edit set, piece, Point(222, 333))
    expect set.position(piece) == Point(222, 333)
  }
}

test "a card stands on the table, and rides over the bowl" {
  var set = full_set
  move(edit set, :card(:white), Point(400, -50))
  expect set.white_card?.center == Point(400, 101)
  move(edit set, :card(:white), Point(0, 50))
  expect set.white_card?.center == Point(0, 217)
}

test "a light that's dropped in the soup ends up above it" {
  var set = full_set
  move(edit set, :light, bowl.middle)
  expect set.light.center == Point(0, 330)
}

test "moving a card that isn't there doesn't bring it in" {
  var set = Scene { ..full_set, white_card: none }
  move(edit set, :card(:white), Point(300, 300))
  reshape_card(edit set, :white, 10, 100)
  expect set.white_card is none
}

test "nothing leaves the room or enters the dish" (changes: List<Change>) {
  var set = full_set
  for change in changes {
    match change {
      :move(piece, to) => move(edit set, piece, to)
      :resize(size) => resize_light(edit set, size)
      :reshape(shade, tilt, length) => reshape_card(edit set, shade, tilt, length)
    }

    cards = Shade.all.filter_map(shade => set.card(shade)).map(card => card.face())
    for face in cards + [set.light.face()] {
      expect [face.from, face.to].all(end => end.x.abs() <= 600 and 0 < end.y <= 640)
      expect not bowl.edges.any(edge => face.crosses(edge))
    }

    expect set.camera.x.abs() <= 560 and 180 <= set.camera.y <= 600
    expect not is_too_near(set.camera) and not is_too_near(set.light.center)
  }
}
