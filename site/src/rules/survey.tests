import ./scene { Light }

// The camera is just in front of the light, which would hide the soup from any further back.
fn overhead(size: scene.LightSize) -> Survey {
  Survey(Scene { light: Light { center: Point(0, 440), size }, camera: Point(0, 439) })
}

test "the nearest spot is never on the rim or off the table" {
  expect [-9999, 2, 122, 128, 9999].map(x => spots[nearest_spot(x)])
    == [Point(-600, 0), Point(0, 90), Point(115, 90), Point(135, 0), Point(600, 0)]
}

test "the soft edge runs to where the light's far end clears the rim" {
  // The line from (-120, 440) past (130, 110) lands at 213, so the spots from 135 to 210 are in it,
  // on each side.
  survey = overhead(250)
  expect survey.width_of(:soft_edge) == 2 * 80
  expect survey.width_of(:shadow) == 0
}

test "a small light leaves a full shadow" {
  // The end samples are at -19 and 19, and their lines past the rim land at 180 and 167.
  survey = overhead(40)
  expect survey.width_of(:shadow) == 2 * 35
  expect survey.width_of(:soft_edge) == 2 * 10
}

test "from the light's own height, the glare is half as wide as the light" {
  expect overhead(250).glare_width() == 125
  expect overhead(250).width_in_view() == 235
}

fn hidden_by_light(light: Light, camera: Point) -> List<Int> {
  traces = Survey(Scene { light, camera }).traces
  traces.filter(it => it.first_meets(:back_of_light)).map(it => it.spot.x)
}

test "the light hides the spots that are behind it, as the camera sees them" {
  expect hidden_by_light(Light { center: Point(0, 440), size: 250 }, Point(0, 440)).size == 47
  expect hidden_by_light(Light { center: Point(0, 400), size: 60 }, Point(0, 590))
    == List.filled_by(31, i => -75 + 5 * i)
  expect hidden_by_light(Light { center: Point(-60, 400), size: 60 }, Point(-150, 580))
    == List.filled_by(21, i => 15 + 5 * i)
}

test "the table behind the light isn't counted as shadow" {
  // A lamp that's under the rim's height shades all 94 spots from 135 to 600.
  low = Scene { light: Light { center: Point(-400, 90), size: 40 }, camera: Point(0, 440) }
  expect Survey(low).width_of(:shadow) == 470
}

test "the spots run along the table and the soup, and each on the soup has a trace" {
  left = List.filled_by(94, i => Point(-600 + 5 * i, 0))
  soup = List.filled_by(47, i => Point(-115 + 5 * i, 90))
  right = List.filled_by(94, i => Point(135 + 5 * i, 0))
  survey = overhead(250)
  expect survey.readings.map(reading => reading.spot) == left + soup + right
  expect survey.traces.map(trace => trace.spot) == soup
}
