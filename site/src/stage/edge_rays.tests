import test_tabs { BrowserTab, css, open_tab }
import ../lessons/lesson { Lesson }
import ../rules/geometry { Point }
import ../rules/scene { Card, Light, Scene }
import ../rules/vector { Vector, rounded }
import ../shoot/planning { do_real_window, open_brief, plan_card, plan_lamp }
import ../snapshots { light_drawn }
import ../steps { choose_spot, drag, open_passage, open_with, shown, status, turn_to }

with test_tabs

fn attributes(tab: BrowserTab, selector: Str, name: Str) -> List<Text> {
  List.filled_by(tab.count(css(selector)), i => {
    tab.attribute(css(":nth-child({i + 1} of {selector})"), name) else panic("it's drawn")
  })
}

fn number(text: Str) -> F64 { text.to_float() else panic("it's a number") }

// Where each ray starts and ends, to the nearest millimeter. Each has to be on its rim's line.
fn rays_of(tab: BrowserTab) -> List<(Int, Int, Int, Int)> {
  attributes(tab, ".edge-ray", "points").map(points => {
    [x, y, end_x, end_y] = points.replace(" ", ",").split(',').list().map(it => number(it))
      else panic("a ray has two ends")
    corner = if x <= 0.0 { 130.0 } else { -130.0 }
    to_rim = Vector(corner - x, 110.0 - y).with_length(1.0)
    expect to_rim.turned_left().dot(Vector(end_x - x, end_y - y)).abs() < 0.1
    (rounded(x), rounded(y), rounded(end_x), rounded(end_y))
  })
}

fn dots_of(tab: BrowserTab) -> List<Int> {
  expect attributes(tab, ".landing", "cy").all(it => it == "0")
  attributes(tab, ".landing", "cx").map(it => rounded(number(it)))
}

test "the switch is on when passage 2 or 3 opens and off in the rest, however she left it" {
  set_time_limit(120s)
  tab = open_tab("/")
  for passage in Lesson.all[..] + [Lesson.size, :spot] {
    turn_to(tab, passage)
    is_on = Int(passage) + 1 is 2 | 3
    expect tab.is_checked("Edge rays") == is_on and rays_of(tab).size == if is_on { 2 } else { 0 }
    tab.click("Edge rays")
  }
}

test "the rays land on either side of the soft edge, and follow only the light" {
  set_time_limit(120s)
  tab = open_passage(:size)
  expect shown(tab, "[role=tabpanel] em.direct") == "edge rays"
  expect rays_of(tab) == [(-314, 408, 294, 0), (-286, 432, 272, 0)] and dots_of(tab) == [294, 272]
  expect attributes(tab, ".mark-soft-edge", "d") == ["M272.5 -5h5M277.5 -5h5M282.5 -5h5M287.5 -5h5"]
  expect shown(tab, "#soft-edge") == "2 cm"

  tab.type("Size of the light", "300")
  for step in 0..4 {
    if step == 1 { choose_spot(tab, -200) }
    if step == 2 { tab.click("Rays to the spot") }
    if step == 3 { tab.click("Traces from the camera") }
    expect rays_of(tab) == [(-406, 323, 407, 0), (-194, 517, 218, 0)] and dots_of(tab) == [407, 218]
    expect shown(tab, "#soft-edge") == "19 cm"
  }

  tab.click("Edge rays")
  expect rays_of(tab) == [] and dots_of(tab) == [] and shown(tab, "#soft-edge") == "19 cm"
}

test "the rays close up as the window is pulled back" {
  tab = open_passage(:distance)
  expect dots_of(tab) == [488, 223]
  tab.click("Harder")
  drag(tab, (-190, 310), (-380, 530))
  expect dots_of(tab) == [320, 224]
}

test "a ray that would land past the table's end runs off the stage" {
  tab = open_tab("/")
  expect rays_of(tab) == [] and dots_of(tab) == []
  tab.click("Edge rays")
  [(-414, 214, far, _), (-246, 446, 253, 0)] = rays_of(tab) else panic("{rays_of(tab)}")
  expect far > 620 and dots_of(tab) == [253]
}

test "each ray takes the corner that's on the far side from its own point" {
  tab = open_passage(:free)
  tab.click("New setup")
  tab.click("Edge rays")
  expect dots_of(tab) == [-230, -251]
  tab.type("Size of the light", "300")
  drag(tab, (300, 540), (0, 500))
  expect rays_of(tab) == [(-144, 500, 207, 0), (144, 500, -207, 0)] and dots_of(tab) == [207, -207]
  tab.type("Size of the light", "150")
  drag(tab, (0, 500), (70, 400))
  expect rays_of(tab) == [(0, 416, 177, 0), (140, 384, -238, 0)] and dots_of(tab) == [177, -238]
}

test "a ray is drawn only as far as a black card or the bowl, and has no dot" {
  set_time_limit(120s)
  tab = open_with(Scene {
    light: Light { center: Point(0, 500), size: 300 },
    camera: Point(400, 400),
    black_card: Card { center: Point(100, 305), tilt: 90, length: 220 },
  })

  tab.click("Edge rays")
  expect rays_of(tab) == [(-144, 500, -7, 305), (144, 500, 7, 305)] and dots_of(tab) == []
  tab.click("Use the black card")
  tab.type("Size of the light", "120")
  drag(tab, (0, 500), (-400, 90))

  // The lower ray meets the bowl's side between (-118, 64) and (-126, 86).
  expect rays_of(tab).map(it => (it.1, it.2)) == [(33, -121), (148, 2250)] and dots_of(tab) == []
}

test "there are no rays until the lamp is on, and a card that's only a guess stops none" {
  set_time_limit(120s)
  tab = open_passage(:lamp)
  tab.click("Edge rays")
  expect rays_of(tab) == [] and dots_of(tab) == []
  tab.click("Switch it on")
  expect dots_of(tab).size == 2

  turn_to(tab, :white_card)
  tab.click("Edge rays")
  unblocked = rays_of(tab)
  drag(tab, (550, 480), (200, 120))
  expect rays_of(tab) == unblocked
  tab.click("Put the card there")
  expect rays_of(tab).map(it => it.2) == [200, 200] and dots_of(tab) == []
}

test "in the shoot, the rays are of the standing set" {
  tab = open_brief(:noon_sun)
  tab.click("Edge rays")
  plan_lamp(tab, (-200, 350))
  plan_card(tab, :black, (170, 120))
  expect rays_of(tab) == [(-144, 500, 207, 0), (144, 500, -207, 0)] and dots_of(tab) == [207, -207]
  tab.click("Move the stands")
  expect rays_of(tab).map(it => it.2) == [170, 170] and dots_of(tab) == []
}

fn words_but_for_switch(tab: BrowserTab) -> Text {
  tab.screen().replace("[Edge rays, on]", "[Edge rays]")
}

test "the switch changes no figure, mark, picture, verdict or count of moves" {
  set_time_limit(120s)
  passage = each(Lesson.size, Lesson.shoot)
  tab = if passage == :shoot { open_brief(:real_window) } else { open_passage(passage) }
  if passage == :shoot { do_real_window(tab) } else { tab.type("Size of the light", "400") }
  expect status(tab) == "Done"
  before = (words_but_for_switch(tab), light_drawn(tab))
  for _ in 0..2 {
    tab.click("Edge rays")
    expect (words_but_for_switch(tab), light_drawn(tab)) == before
  }
}

test "all three switches fit a phone, above the stage" {
  tab = open_passage(:size)
  tab.resize(360, 740)
  boxes = tab.bounding_boxes(css(".ray-switches label"))
  expect boxes.size == 3 and not tab.overflows_horizontally(css(".ray-switches"))
  for i, box in boxes {
    expect box.x >= 0.0 and box.x + box.width <= 360.0
    expect box.y + box.height <= tab.bounding_box(css("#stage")).y
    expect not boxes[..i].any(other => other.overlaps(box))
  }
}
