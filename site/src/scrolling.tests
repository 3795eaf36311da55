// A swipe that scrolls should only scroll.
import test_tabs { css }
import ./steps { open_phone, scroll_to, shown, swipe, tap_at, turn_to }

with test_tabs

const sliders: List<Text> = [
  "Spot",
  "Size of the light",
  "White card's tilt",
  "White card's length",
]

test "case 3: a swipe from a slider only scrolls, but a slide or a tap sets it" {
  set_time_limit(120s)
  tab = open_phone(:free)
  for slider in sliders {
    scroll_to(tab, ".controls", top: 600.0)
    expect swipe(tab, slider, 165.0, 12.0, -120.0) > 50.0
  }

  for _ in 0..2 {
    expect shown(tab, ".slider b") == "20 cm right | 30 cm | 0° | 24 cm"
    expect sliders.map(slider => tab.value(slider)) == ["154", "300", "0", "240"]
    tab.reload()
    turn_to(tab, :free)
  }

  size = "Size of the light"
  tab.finger_down(size, 97.0, 12.0)
  tab.finger_move(size, 172.0, 12.0)
  expect tab.attribute(size, "aria-valuetext") == "50 cm"
  tab.finger_up()
  expect tab.attribute(size, "aria-valuetext") == "50 cm" and tab.value(size) == "500"
  tap_at(tab, size, 2.0, 12.0)
  expect tab.attribute(size, "aria-valuetext") == "4 cm" and tab.value(size) == "40"
}

test "case 4: a swipe from the strip neither does passage 1's task nor undoes it" {
  set_time_limit(120s)
  tab = open_phone(:spot)
  strip = css("#strip")
  scroll_to(tab, "#strip", top: 400.0)
  expect swipe(tab, strip, 360.0, -100.0, 120.0) < -50.0
  expect shown(tab, ".task h3, .slider b") == "Try it | 32 cm right | 30 cm"
  expect tab.count(css(".finished")) == 0
  tap_at(tab, strip, 360.0, -100.0)
  expect shown(tab, ".task h3, #feedback").starts_with("Done | This spot sees 12 of 24.")
  expect swipe(tab, strip, -315.0, -100.0, 120.0) < -50.0
  expect shown(tab, ".task h3") == "Done" and tab.count(css(".finished")) == 1
}
