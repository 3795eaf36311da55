// A swipe that scrolls should only scroll.
import test_tabs { BrowserTab, css }
import ./lessons/lesson { Lesson }
import ./rules/dragging { Grip }
import ./rules/geometry { Point }
import ./rules/scene { Scene }
import ./shoot/planning { sheet_of }
import ./snapshots { pieces_drawn, words_and_storage }
import ./steps {
  open_phone, pixel_in, place, scroll_to, shown, slide, spot_of, status, swipe, tap_at, touch,
  turn_to, verdict,
}

with test_tabs

const sliders: List<Text> = [
  "Spot",
  "Size of the light",
  "White card's tilt",
  "White card's length",
]

test "a swipe from a slider only scrolls, but a slide or a tap sets it" {
  set_time_limit(120s)
  tab = open_phone(:free)
  for slider in sliders {
    scroll_to(tab, ".controls", top: 600.0)
    expect swipe(tab, slider, 165.0, 12.0, -120.0) > 50.0
  }

  for _ in 0..2 {
    expect shown(tab, ".slider b") == "20 cm right | 30 cm | 0° | 24 cm"
    expect sliders.map(slider => tab.value(slider)) == ["154", "300", "0", "240"]
    tab.reload()
    turn_to(tab, :free)
  }

  size = "Size of the light"
  tab.finger_down(size, 97.0, 12.0)
  tab.finger_move(size, 172.0, 12.0)
  expect tab.attribute(size, "aria-valuetext") == "50 cm"
  tab.finger_up()
  expect tab.attribute(size, "aria-valuetext") == "50 cm" and tab.value(size) == "500"
  tap_at(tab, size, 2.0, 12.0)
  expect tab.attribute(size, "aria-valuetext") == "4 cm" and tab.value(size) == "40"
}

test "a swipe from the strip neither does passage 1's task nor undoes it" {
  set_time_limit(120s)
  tab = open_phone(:spot)
  strip = css("#strip")
  scroll_to(tab, "#strip", top: 400.0)
  expect swipe(tab, strip, 360.0, -100.0, 120.0) < -50.0
  expect status(tab) == "Try it" and shown(tab, ".slider b") == "32 cm right | 30 cm"
  expect tab.count(css(".finished")) == 0
  tap_at(tab, strip, 360.0, -100.0)
  expect verdict(tab).starts_with("Done | This spot sees 12 of 24.")
  expect swipe(tab, strip, -315.0, -100.0, 120.0) < -50.0
  expect status(tab) == "Done" and tab.count(css(".finished")) == 1
}

test "on a phone on its side, the window drags, and the rest of the stage scrolls" {
  set_time_limit(120s)
  tab = open_phone(:shoot, width: 667, height: 375)
  stage = css("#stage")
  scroll_to(tab, "#stage")
  filling = tab.bounding_box(stage)
  expect filling.y.abs() < 1.0 and filling.height >= 375.0
  touch(tab, (0, 500))
  slide(tab, (0, 350))
  tab.finger_up()
  expect tab.bounding_box(stage) == filling
  expect swipe(tab, stage, -400.0, -150.0, -150.0) > 100.0
  scroll_to(tab, "#stage")
  expect swipe(tab, stage, 400.0, -460.0, 150.0) < -100.0
  expect sheet_of(tab) == ["Window: center, 35 cm up, 30 cm across"]
  expect spot_of(tab) == "16 cm right"
}

// A thumb seldom goes straight. These are its corners, in pixels right and down from its start.
const swipes: List<List<(F64, F64)>> = [
  [(0.0, 80.0)],
  [(-50.0, -70.0)],
  [(-10.0, 0.0), (-10.0, 80.0)],
  [(0.0, -60.0), (-120.0, -20.0)],
]

// Checks at each corner too, since a task that was done for a moment would be ticked for good.
fn expect_only_scrolls(tab: BrowserTab, selector: Str, x: F64, y: F64) {
  (target, before) = (css(selector), words_and_storage(tab))
  pixel = pixel_in(tab, target)
  for corners in swipes {
    scroll_to(tab, selector, top: 150.0)
    top = tab.bounding_box(target).y
    tab.finger_down(target, x, y)
    expect words_and_storage(tab) == before
    for (right, down) in corners {
      tab.finger_move(target, x + right * pixel, y + down * pixel)
      expect words_and_storage(tab) == before
    }

    tab.finger_up()
    expect tab.bounding_box(target).y != top
    expect words_and_storage(tab) == before
  }
}

test "however crooked it is, a scroll from any slider or the strip changes nothing at all" {
  set_time_limit(120s)
  tab = open_phone(each(Lesson.spot, Lesson.free, Lesson.shoot), height: 600)
  expect_only_scrolls(tab, "#strip", 360.0, -100.0)
  for number in 1..=tab.count(css(".slider")) {
    expect_only_scrolls(tab, ".slider:nth-child({number}) input", 145.0, 12.0)
  }
}

test "after a scroll from a slider, the keyboard and the mouse still set it" {
  tab = open_phone(:free)
  size = "Size of the light"
  scroll_to(tab, ".controls", top: 600.0)
  expect swipe(tab, size, 165.0, 12.0, -120.0) > 50.0
  tab.press_in(size, "right")
  expect tab.attribute(size, "aria-valuetext") == "30.5 cm"
  tab.point_at(size, 2.0, 12.0)
  tab.pointer_down()
  expect tab.attribute(size, "aria-valuetext") == "4 cm"
  tab.point_at(size, 172.0, 60.0)
  expect tab.attribute(size, "aria-valuetext") == "50 cm"
}

test "the spot follows a finger that slides along the strip, even if it then strays" {
  tab = open_phone(:spot)
  scroll_to(tab, "#strip", top: 400.0)
  strip = tab.bounding_box(css("#strip"))
  tab.finger_down(css("#strip"), 500.0, -100.0)
  for (x, y, spot) in [(300.0, -100.0, "30 cm right"), (490.0, 200.0, "49 cm right")] {
    tab.finger_move(css("#strip"), x, y)
    expect spot_of(tab) == spot
  }

  tab.finger_up()
  expect tab.bounding_box(css("#strip")) == strip
}

// A place to take hold of each piece, and of one of its handles. None is near another piece, since
// the browser gives a finger to a piece that it misses by a few pixels.
fn grips_in(set: Scene) -> List<(Grip, Point)> {
  var found: List<(Grip, Point)> = [
    (:body(:light), set.light.center),
    (:light_end(:second), set.light.face().to),
    (:body(:camera), set.camera),
  ]

  for shade in scene.Shade.all {
    card = set.card(shade) else continue
    found.extend([(:body(:card(shade)), card.center), (:card_end(shade, :second), card.face().to)])
  }

  found
}

test "on the stage, what she can move drags and never scrolls, and all else only scrolls" {
  set_time_limit(120s)
  passage = each(Lesson.spot, Lesson.shine, Lesson.black_card, Lesson.free)
  tab = open_phone(passage, height: 500)
  setup = passage.setups()[0]
  for (grip, at) in grips_in(setup.set) {
    (x, y) = (F64(at.x), -F64(at.y))
    for down in [50.0, -50.0] {
      scroll_to(tab, "#stage", top: 100.0)
      before = (words_and_storage(tab), pieces_drawn(tab))
      scrolled = swipe(tab, css("#stage"), x, y, down)
      has_changed = (words_and_storage(tab), pieces_drawn(tab)) != before
      can_move = lesson.allows(passage, grip)
      is_on_table = grip is :body(:card(_)) and down > 0.0
      expect (scrolled == 0.0) == can_move and has_changed == (can_move and not is_on_table)
      if can_move { tab.click("Reset") }
    }
  }

  // These are the empty air, and the table where passage 1 would be done.
  if passage == :spot {
    expect_only_scrolls(tab, "#stage", 360.0, -350.0)
    expect_only_scrolls(tab, "#stage", 360.0, 20.0)
  }
}

test "a tap or a sideways slide on the stage chooses the spot" {
  tab = open_phone(:spot)
  scroll_to(tab, "#stage", top: 300.0)
  tap_at(tab, css("#stage"), 450.0, -300.0)
  expect spot_of(tab) == "45 cm right"
  touch(tab, (450, -28))
  slide(tab, (-200, 0))
  expect spot_of(tab) == "20 cm left"

  // This is too short to be told from a scroll until she lifts her finger.
  tab.finger_up()
  touch(tab, (-200, -28))
  slide(tab, (-230, -28))
  tab.finger_up()
  expect spot_of(tab) == "23 cm left"
}

test "while she holds a piece, her other hand doesn't scroll the page or take the piece away" {
  tab = open_phone(:spot)
  scroll_to(tab, "#stage", top: 300.0)
  stage = tab.bounding_box(css("#stage"))

  // This is on a pane of the window, which goes when it becomes a lamp.
  touch(tab, (-330, 345))
  tab.type("Size of the light", "60")
  slide(tab, (-330, 445))
  tab.finger_down(css(".strip figcaption"), 100.0, 10.0, finger: 2)
  tab.finger_move(css(".strip figcaption"), 100.0, -100.0, finger: 2)
  tab.finger_up(finger: 2)
  slide(tab, (-330, 545))
  tab.finger_up()
  expect tab.bounding_box(css("#stage")) == stage
  expect place(tab, "Lamp") == "33 cm left, 53 cm up"
}

test "while she holds a piece, her other hand can tap the strip to choose the spot" {
  tab = open_phone(:spot, width: 768, height: 1024)
  touch(tab, (-330, 330))
  slide(tab, (-230, 430))
  tab.finger_down(css("#strip"), -200.0, -100.0, finger: 2)
  tab.finger_up(finger: 2)
  expect spot_of(tab) == "20 cm left"
  slide(tab, (-130, 430))
  tab.finger_up()
  expect place(tab, "Window") == "13 cm left, 43 cm up" and spot_of(tab) == "20 cm left"
}

// A page doesn't coast in a test, so here another finger is still scrolling it.
test "a finger that lands on a moving page isn't a tap" {
  set_time_limit(120s)
  tab = open_phone(:spot)
  for (target, x, y) in [
    (css("#stage"), 360.0, -300.0),
    (css("#strip"), -360.0, -100.0),
    (css(".slider:last-child input"), 165.0, 12.0),
  ] {
    scroll_to(tab, "#stage", top: 200.0)
    before = words_and_storage(tab)
    tab.finger_down(css("#photo"), 100.0, 50.0, finger: 2)
    tab.finger_move(css("#photo"), 100.0, 10.0, finger: 2)
    tap_at(tab, target, x, y)
    tab.finger_up(finger: 2)
    expect words_and_storage(tab) == before
    tap_at(tab, target, x, y)
    expect words_and_storage(tab) != before
  }
}
