import test_tabs { BrowserTab, css, open_blank_tab, open_tab }
import ../steps { drag, place, push, shown, turn_to }

with test_tabs

fn open_with_saved(text: Str) -> BrowserTab {
  tab = open_blank_tab()
  tab.store(:local, "own-set", text)
  tab.visit("/")
  turn_to(tab, :free)
  tab
}

// The lamp is in the soup, the camera is under the table, and the card goes through the bowl.
const misplaced = """
  \{
    "setup_number": -7,
    "set": \{
      "light": \{"center": \{"x": 0, "y": 90}, "size": 40},
      "camera": \{"x": 400, "y": -900},
      "black_card": \{"center": \{"x": 0, "y": 50}, "tilt": 0, "length": 100}
    },
    "put_away": [],
    "spot_x": 1000
  }
  """

test "a saved set whose pieces don't fit the room is put right" {
  tab = open_with_saved(misplaced)
  expect ["Lamp", "Camera", "Black card"].map(piece => place(tab, piece))
    == ["center, 33 cm up", "40 cm right, 18 cm up", "center, 16.7 cm up"]
  tab.click("Reset")
  expect place(tab, "Window") == "34 cm left, 26 cm up"
}

test "a saved set that can't be read gives way to the first setup" {
  tab = open_with_saved(each("nonsense", misplaced.replace(`"y": 50`, `"y": 55`)))
  expect place(tab, "Window") == "33 cm left, 33 cm up"
}

test "with no room to save, her set still lasts while the page is open" {
  tab = open_with_saved("null")
  tab.set_storage_full(true)
  push(tab, "Window", "up", 2)
  turn_to(tab, :spot)
  turn_to(tab, :free)
  expect place(tab, "Window") == "33 cm left, 43 cm up"
}

fn open_own_set() -> BrowserTab {
  tab = open_tab("/")
  turn_to(tab, :free)
  tab
}

fn after_reload(tab: BrowserTab) -> List<Text> {
  tab.reload()
  turn_to(tab, :free)
  ["Window", "Camera", "White card"].map(piece => place(tab, piece))
}

fn press_strip(tab: BrowserTab, x: F64) {
  tab.point_at(css("#strip"), x, -100.0)
  tab.pointer_down()
  tab.pointer_up()
}

test "case 5: choosing a spot in a second tab keeps her set, but moving a piece there is saved" {
  set_time_limit(120s)
  (first, second) = (open_own_set(), open_own_set())
  drag(first, (-330, 330), (-400, 450))
  drag(first, (250, 490), (400, 300))
  drag(second, (300, -20), (300, -20))
  press_strip(second, -300.0)
  second.type("Spot", "10")
  expect after_reload(first)
    == ["40 cm left, 45 cm up", "40 cm right, 30 cm up", "38 cm right, 12 cm up"]
  drag(second, (380, 120), (450, 120))
  expect after_reload(first)[2] == "45 cm right, 12 cm up"
}
