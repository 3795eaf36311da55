const rightward = Ray { origin: Point(0, 0), dx: 10, dy: 0 }

fn steps_to(from: Point, to: Point) -> F64? {
  rightward.reach_to(Segment { from, to }).map(reach => F64(reach.top) / F64(reach.bottom))
}

test "a ray reaches a segment across its path, whichever way that runs" {
  expect steps_to(Point(20, -5), Point(30, 5)) == 2.5
  expect steps_to(Point(30, 5), Point(20, -5)) == 2.5
}

test "a ray misses a segment that's behind it or beside it" {
  expect steps_to(Point(-20, -5), Point(-20, 5)) is none
  expect steps_to(Point(20, 1), Point(20, 9)) is none
  expect steps_to(Point(20, 1), Point(40, 1)) is none
}

test "grazing the end of a segment counts" { expect steps_to(Point(20, 0), Point(20, 9)) == 2.0 }

test "a segment that's seen edge on is met at its nearer end" {
  expect steps_to(Point(50, 0), Point(30, 0)) == 3.0
  expect steps_to(Point(-50, 0), Point(30, 0)) == 0.0
  expect steps_to(Point(-50, 0), Point(-30, 0)) is none
}
