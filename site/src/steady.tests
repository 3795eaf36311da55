// The page mustn't shift under her finger.
import test_tabs { BrowserTab, css }
import ./lessons/lesson { Lesson }
import ./rules/scene { Piece }
import ./shoot/brief { Brief }
import ./steps {
  drag, open_phone, place, point, reply, scroll_to, shown, slide, status, touch, turn_to, verdict,
}

with test_tabs

test "a black card that's wiggled stays at its height, and the task stays done" {
  set_time_limit(120s)
  tab = open_phone(:black_card)
  scroll_to(tab, ".task", top: 100.0)
  stage = tab.bounding_box(css("#stage"))
  touch(tab, (-520, 120))

  // A pixel is about 3 mm.
  for x in [-240, -237, -240, -237, -240, -237, -240] {
    slide(tab, (x, 180))
    expect tab.bounding_box(css("#stage")) == stage
    expect place(tab, "Black card").ends_with(", 18 cm up") and status(tab) == "Done"
  }

  tab.finger_up()
  expect tab.bounding_box(css("#stage")) == stage
  expect place(tab, "Black card") == "24 cm left, 18 cm up"
  expect verdict(tab).starts_with("Done | The glare is gone, and the soup still reads 52%.")
}

test "a camera that's dragged level stays level" {
  set_time_limit(120s)
  tab = open_phone(:shine, width: 360, height: 740)
  scroll_to(tab, ".task", top: 100.0)
  stage = tab.bounding_box(css("#stage"))
  touch(tab, (120, 560))
  for x in 130..=360 by 10 {
    slide(tab, (x, 560))
    expect tab.bounding_box(css("#stage")) == stage
    expect place(tab, "Camera").ends_with(", 56 cm up")
  }

  tab.finger_up()
  expect tab.bounding_box(css("#stage")) == stage
  expect verdict(tab).starts_with("Done | 5 cm of soup shines.")
}

// These give each of the page's layouts, with one, two or three columns.
const screens = [(320, 568), (390, 844), (667, 375), (900, 600), (1280, 600)]

// How far down the page everything that she can hold is, and how tall.
fn layout(tab: BrowserTab) -> List<(F64, F64)> {
  boxes = tab.bounding_boxes(css("main, #stage, #strip, .slider input"))
  boxes[1..].map(box => ((box.y - boxes[0].y).round(), box.height.round()))
}

fn expect_steady_and_readable(tab: BrowserTab, opening: [(F64, F64)]) {
  expect layout(tab) == opening
  if reply(tab).is_empty() { return }
  [card, words] = tab.bounding_boxes(css(".task, #feedback")) else panic("the task has words")
  expect words.y + words.height <= card.y + card.height
}

// Between them, these bring out each passage's shortest words and its longest.
const tour = [(-550, 450), (300, 220), (-380, 520), (-240, 180), (-150, 220), (420, 365), (0, 500)]

test "in every passage and layout, nothing shifts wherever a piece or the spot is dragged" {
  set_time_limit(120s)
  (width, height) = screens[each(0..screens.size)]
  tab = open_phone(:spot, width: width, height: height)
  for passage in Lesson.all {
    turn_to(tab, passage)
    if passage.asks_for_guess { tab.click(css(".guesses button:last-child")) }
    set = if passage == :shoot { Brief.noon_sun.opening() } else { passage.setups()[0].set }
    held = [Piece.light, :camera, :card(:white), :card(:black)]
        .filter(piece => lesson.allows(passage, :body(piece)))
        .filter_map(piece => set.position(piece))
        .first()
      else set.light.center

    opening = layout(tab)
    point(tab, if passage == :spot { (320, -20) } else { (held.x, held.y) })
    tab.pointer_down()
    for place in tour {
      point(tab, place)
      expect_steady_and_readable(tab, opening)
    }

    tab.pointer_up()
    expect_steady_and_readable(tab, opening)
  }
}

test "in every layout, nothing shifts whatever a slider is set to" {
  set_time_limit(120s)
  (width, height) = screens[each(0..screens.size)]
  tab = open_phone(:spot, width: width, height: height)
  for passage in [Lesson.size, :shoot] {
    turn_to(tab, passage)
    var settings = [("Spot", [0, 117, 233]), ("Size of the light", [40, 495, 300])].list()
    if passage == :shoot {
      for shade in ["white", "black"] { tab.click("Use the {shade} card") }
      tab.click("Move the stands")
      settings.push(("White card's tilt", [-88, 90, 45]))
      settings.push(("Black card's length", [80, 395, 240]))
    }

    opening = layout(tab)
    for (slider, values) in settings {
      for value in values {
        tab.type(slider, "{value}")
        expect_steady_and_readable(tab, opening)
      }
    }
  }
}

fn expect_size_slider_stays(tab: BrowserTab) {
  slider = tab.bounding_box("Size of the light")
  tab.finger_down("Size of the light", 20.0, 12.0)
  for share in [0.4, 0.95, 0.02] {
    tab.finger_move("Size of the light", slider.width * share, 12.0)
    expect tab.bounding_box("Size of the light") == slider
  }

  tab.finger_up()
  expect tab.bounding_box("Size of the light") == slider
}

// A browser scrolls to keep whatever is at the window's top in its place.
test "the page doesn't follow the strip's labels as a slider moves them" {
  tab = open_phone(:size, height: 500)
  drag(tab, (-300, 420), (-560, 100))
  scroll_to(tab, "#strip", top: -20.0)
  expect_size_slider_stays(tab)
}

test "the page doesn't follow a line of the sheet as a slider pushes it down" {
  tab = open_phone(:shoot, height: 500)
  tab.click("Use the white card")
  scroll_to(tab, "#sheet", top: -2.0)
  expect_size_slider_stays(tab)
}

test "at its foot, the page doesn't shift when the figures take up less room" {
  set_time_limit(120s)
  tab = open_phone(:size, width: each(320, 600, 900), height: 900)
  drag(tab, (-300, 420), (-330, 330))
  tab.type("Size of the light", "300")
  expect shown(tab, "#soft-edge").ends_with("or more")
  scroll_to(tab, ".figures")
  expect_size_slider_stays(tab)
  expect not shown(tab, ".figures").contains("or more")
}
