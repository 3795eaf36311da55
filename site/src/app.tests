import test_tabs { css, open_tab }
import ./lessons/lesson { Lesson }
import ./shoot/planning { move_piece, open_brief, plan_card, sheet_of }
import ./steps { drag, turn_to }

with test_tabs

test "every passage fits a phone" {
  tab = open_tab("/")
  tab.resize(360, 740)
  for passage in Lesson.all {
    turn_to(tab, passage)
    expect not tab.overflows_horizontally(css("html"))
  }
}

test "the page numbers, a full checklist and a full sheet fit a phone" {
  tab = open_brief(:soft_and_matte)
  move_piece(tab, (-330, 330), (-500, 200))
  drag(tab, (-500, 200), (333, 447))
  plan_card(tab, :white, (-413, 237))
  plan_card(tab, :black, (-213, 337))
  tab.type("Black card's tilt", "-37")
  tab.resize(360, 740)
  expect not tab.overflows_horizontally(css("html"))
  for (selector, count) in [
    ("[role=tab]", 9),
    ("#checklist li > *", 20),
    ("#sheet li, .sheet button", 5),
  ] {
    boxes = tab.bounding_boxes(css(selector))
    expect boxes.size == count
    for i, box in boxes {
      expect box.x >= 0.0 and box.x + box.width <= 360.0
      expect not boxes[..i].any(other => other.overlaps(box))
    }
  }

  expect tab.bounding_boxes(css("[role=tab]")).all(box => box.width >= 24.0)
  expect not tab.overflows_horizontally(css("#checklist"))
    and not tab.overflows_horizontally(css("#sheet"))
}

test "on a phone, a finger keeps hold of a piece as it joins the sheet, and the stage stays put" {
  tab = open_brief(:noon_sun)
  tab.resize(360, 1500)
  stage = tab.bounding_box(css("#stage"))
  tab.finger_down(css("#stage"), 0.0, -500.0)
  for x in [-50.0, -100.0, -200.0] { tab.finger_move(css("#stage"), x, -400.0) }
  expect tab.bounding_box(css("#stage")) == stage
  tab.finger_up()
  expect sheet_of(tab) == ["Window: 20 cm left, 40 cm up, 30 cm across"]
}

test "clicking about in the shoot breaks nothing" {
  set_time_limit(120s)
  tab = open_brief(:soft_and_matte)
  plan_card(tab, :white, (-400, 120))
  move_piece(tab, (-330, 330), (400, 400))
  tab.run_random_steps(40)
}

test "clicking about at random breaks nothing" {
  set_time_limit(120s)
  tab = open_tab("/")
  tab.run_random_steps(80)
}
