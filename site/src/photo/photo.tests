import test_tabs { BrowserTab, TestColor, css, open_tab, role }
import ../steps { drag, turn_to }

with test_tabs

// Opens the last passage, with the camera straight overhead.
fn from_overhead() -> BrowserTab {
  tab = open_tab("/")
  turn_to(tab, :free)
  drag(tab, (250, 490), (0, 590))
  tab
}

// From overhead, the picture is a map that's 490 mm square, with the side view's x running down it.
fn color_at(tab: BrowserTab, x: F64) -> TestColor {
  size = tab.bounding_box(css("#photo")).width
  tab.color_at(css("#photo"), size / 2.0, size * (0.43 + x / 490.0))
}

test "the shadow falls away from the window, and the white card lifts it" {
  tab = from_overhead()
  expect color_at(tab, -180.0).g > 200
  expect 100 < color_at(tab, 190.0).g < 160
  tab.click("Use the white card")
  expect color_at(tab, 190.0).g < 70
}

test "the soup turns pale where glare is marked, and stays red elsewhere" {
  tab = from_overhead()
  expect color_at(tab, -105.0).b < 70 and tab.is_visible(role(:img, "A bowl of soup with no shine"))

  // The window's ends are at about (-338, 500) and (-62, 618), so it's mirrored left of x = -30.
  drag(tab, (-330, 330), (-200, 560))
  expect color_at(tab, -105.0).b > 120 and tab.is_visible(role(:img, "A bowl of soup that shines"))
  expect color_at(tab, 105.0).b < 70
}

test "a card in front of the lens covers the part of the soup that it hides" {
  tab = from_overhead()
  drag(tab, (380, 120), (120, 400))
  tab.type("White card's tilt", "90")
  expect color_at(tab, 105.0).b == 207 and color_at(tab, -105.0).b < 70
}

test "the picture is dark until the lamp is switched on" {
  tab = open_tab("/")
  turn_to(tab, :lamp)
  expect color_at(tab, 200.0).r < 50
  tab.click("Switch it on")
  expect color_at(tab, 200.0).r > 150
}
