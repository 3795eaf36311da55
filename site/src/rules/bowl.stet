// The bowl, cut through its middle.
import ./geometry { Point, Segment }

pub const radius = 130
pub const height = 110
pub const soup_radius = 120
pub const soup_level = 90

// The light and the camera always point here.
pub const middle = Point(0, soup_level)

// The outside of the right half, from the foot up to the rim.
pub const outside: List<Point> = [
  Point(50, 0),
  Point(50, 9),
  Point(71, 17),
  Point(90, 29),
  Point(106, 45),
  Point(118, 64),
  Point(126, 86),
  Point(radius, height),
]

// The inside of the right half, from the soup's edge down.
const under_soup: List<Point> = [
  Point(soup_radius, soup_level),
  Point(112, 67),
  Point(101, 49),
  Point(86, 35),
  Point(68, 23),
  Point(42, 15),
]

pub const inner_rim = Point(123, height)

pub const china_outline: List<Point> = with_left_half(outside + [inner_rim] + under_soup)
pub const soup_outline: List<Point> = with_left_half(under_soup)

// The bowl and its soup stop light as one solid. Its top is a millimeter under the soup's surface,
// so that a ray to a spot on that surface doesn't count as touching it.
pub const outline: List<Point> =
  with_left_half(outside + [inner_rim, Point(soup_radius, soup_level - 1)])

pub const edges: List<Segment> = List.filled_by(outline.size, i => Segment {
  from: outline[i],
  to: outline[(i + 1) % outline.size],
})

fn with_left_half(right_half: List<Point>) -> List<Point> {
  right_half + right_half.reversed().map(point => Point(-point.x, point.y))
}

test "the edges go all the way round, with no gap" {
  for i, edge in edges { expect edge.to == edges[(i + 1) % edges.size].from }
  expect edges.map(edge => edge.from) == outline
}

test "the outline that stops light goes round the china that's drawn, and stands on the table" {
  for corner in china_outline {
    is_under_soup = under_soup.has(Point(corner.x.abs(), corner.y))
    expect outline.has(corner) != is_under_soup
  }

  expect outline.map(corner => corner.y).min() == 0
}
