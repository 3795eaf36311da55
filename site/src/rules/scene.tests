// The proofs take these shapes as they're given, so a slip in one would leave every claim true.

// Nothing that's centered here can reach the limit of a Coordinate.
type InRoom = Point where it.x.abs() <= 600 and 0 <= it.y <= 640

fn distance(point: Point, to: Vector) -> F64 { (Vector.to(point) - to).length() }

test "a light is square on to the soup, and its samples are spread evenly along it" (
  center: InRoom,
  size: LightSize,
) {
  if center == bowl.middle { return }
  light = Light { center, size }
  bearing = F64(90 - center.y).atan2(F64(-center.x))
  along = Vector(-bearing.sin(), bearing.cos()) * F64(size)
  expect distance(light.face().from, Vector.to(center) - along * 0.5) < 0.71
  expect distance(light.face().to, Vector.to(center) + along * 0.5) < 0.71

  // A sample is rounded twice.
  for i, sample in light.samples() {
    expect distance(sample, Vector.to(center) + along * ((F64(i) - 11.5) / 24.0)) < 1.42
  }
}

test "a light faces all that's on the soup's side of it, and nothing else" {
  // Its face runs through (-390, 300) and (-100, 590).
  light = Light { center: Point(-300, 390), size: 100 }
  expect [Point(-389, 300), Point(-100, 589), bowl.middle].all(at => light.faces(at))
  expect not [Point(-390, 300), Point(-100, 590), Point(-400, 490)].any(at => light.faces(at))
}

test "a card's ends are where its center, tilt and length put them" (
  center: InRoom,
  tilt: Tilt,
  length: CardLength,
) {
  face = Card { center, tilt, length }.face()
  elevation = F64(90 - tilt).to_radians()
  half = Vector(elevation.cos(), elevation.sin()) * (F64(length) / 2.0)
  expect distance(face.from, Vector.to(center) - half) < 0.71
  expect distance(face.to, Vector.to(center) + half) < 0.71
}
