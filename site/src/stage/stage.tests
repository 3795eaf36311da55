import test_tabs { css, open_tab }
import ../steps { drag, drag_spot, place, point, spot_of }

with test_tabs

test "each beam is drawn to the spot, or else stops at the bowl" {
  tab = open_tab("/")
  expect tab.count(css(".beam")) == 24

  // The line from the spot at x = 320 past the rim meets the window 40 mm above its middle.
  expect tab.count(css(".beam.stopped")) == 15
  expect tab.count(css(`.beam[points$=" 320.0,0.0"]`)) == 9
}

test "a piece moves as far as the pointer does, and stays when it's let go" {
  tab = open_tab("/")
  drag(tab, (-340, 335), (-240, 435))
  point(tab, (0, 600))
  expect place(tab, "Window") == "23 cm left, 43 cm up"
}

test "pressing the table moves the spot there" {
  tab = open_tab("/")
  drag_spot(tab, 200, -200)
  expect tab.count(css(`.beam[points$=" -200.0,0.0"]`)) == 24
}

test "shrinking the window by its end makes a lamp of it" {
  tab = open_tab("/")
  drag(tab, (-238, 457), (-320, 345))
  expect place(tab, "Lamp") == "33 cm left, 33 cm up"
}

test "Escape puts back what's being dragged, and ends the drag" {
  tab = open_tab("/")
  point(tab, (-330, 330))
  tab.pointer_down()
  point(tab, (0, 500))
  expect place(tab, "Window") == "center, 50 cm up"
  tab.press("escape")
  point(tab, (100, 500))
  expect place(tab, "Window") == "33 cm left, 33 cm up"
}

test "a second finger doesn't take over a drag, or end it" {
  tab = open_tab("/")
  tab.finger_down(css("#stage"), -330.0, -330.0)
  tab.finger_down(css("#stage"), 200.0, 20.0, finger: 2)
  tab.finger_move(css("#stage"), 250.0, 20.0, finger: 2)
  tab.finger_up(finger: 2)
  tab.finger_move(css("#stage"), -130.0, -430.0)
  tab.finger_up()
  expect place(tab, "Window") == "13 cm left, 43 cm up"
}

test "the arrow keys move the piece that has the focus" {
  tab = open_tab("/")
  tab.press_in("Window", "up")
  tab.press_in("Window", "shift+right")
  expect place(tab, "Window") == "28 cm left, 34 cm up"
}

// A test can press the right button, but can't drag with it. Any other press on the table or the
// strip would move the spot at once.
test "the right button moves nothing, and nor does an arrow with Ctrl, Alt or Meta" {
  set_time_limit(120s)
  tab = open_tab("/")
  for target in [css(".movable .grab-area"), css(".table"), css("#strip")] {
    tab.right_click(target)
  }

  for modifier in ["ctrl", "alt", "meta"] { tab.press_in("Window", "{modifier}+up") }
  expect place(tab, "Window") == "33 cm left, 33 cm up" and spot_of(tab) == "32 cm right"
  tab.press_in("Window", "up")
  expect place(tab, "Window") == "33 cm left, 34 cm up"
}

test "a size that's set with the other hand isn't undone by a drag of the light" {
  tab = open_tab("/")
  tab.finger_down(css("#stage"), -330.0, -330.0)
  tab.finger_move(css("#stage"), -300.0, -330.0)
  tab.type("Size of the light", "200")
  tab.finger_move(css("#stage"), -250.0, -330.0)
  tab.finger_up()
  expect tab.value("Size of the light") == "200"
  expect place(tab, "Window") == "25 cm left, 33 cm up"
}

test "a touch that the device calls off puts back its own drag, and no other" {
  tab = open_tab("/")
  tab.finger_down(css("#stage"), -330.0, -330.0)
  tab.finger_move(css("#stage"), -130.0, -430.0)

  // This one isn't from the finger, as when a tablet rejects a palm.
  tab.fire_event(css("#stage"), "pointercancel")
  expect place(tab, "Window") == "13 cm left, 43 cm up"
  tab.cancel_touch()
  expect place(tab, "Window") == "33 cm left, 33 cm up"
}
