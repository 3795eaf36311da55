// The page mustn't shift under her finger.
import test_tabs { css }
import ./steps { open_phone, place, scroll_to, shown, slide, touch }

with test_tabs

test "case 1: a black card that's wiggled stays at its height, and the task stays done" {
  set_time_limit(120s)
  tab = open_phone(:black_card)
  scroll_to(tab, ".task", top: 100.0)
  stage = tab.bounding_box(css("#stage"))
  touch(tab, (-520, 120))

  // A pixel is about 3 mm.
  for x in [-240, -237, -240, -237, -240, -237, -240] {
    slide(tab, (x, 180))
    expect tab.bounding_box(css("#stage")) == stage
    expect place(tab, "Black card").ends_with(", 18 cm up") and shown(tab, ".task h3") == "Done"
  }

  tab.finger_up()
  expect tab.bounding_box(css("#stage")) == stage
  expect place(tab, "Black card") == "24 cm left, 18 cm up"
  expect shown(tab, ".task h3, #feedback")
    .starts_with("Done | The glare is gone, and the soup still reads 52%.")
}

test "case 2: a camera that's dragged level stays level" {
  set_time_limit(120s)
  tab = open_phone(:shine, width: 360, height: 740)
  scroll_to(tab, ".task", top: 100.0)
  stage = tab.bounding_box(css("#stage"))
  touch(tab, (120, 560))
  for x in 130..=360 by 10 {
    slide(tab, (x, 560))
    expect tab.bounding_box(css("#stage")) == stage
    expect place(tab, "Camera").ends_with(", 56 cm up")
  }

  tab.finger_up()
  expect tab.bounding_box(css("#stage")) == stage
  expect shown(tab, ".task h3, #feedback").starts_with("Done | 5 cm of soup shines.")
}
