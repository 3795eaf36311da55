import test_tabs { BrowserTab, open_blank_tab, open_tab }
import ../steps {
  choose_spot, drag, drag_spot, open_passage, place, press_strip, push, spot_of, turn_to,
}
import ./lesson { Lesson }

with test_tabs

fn open_with_saved(text: Str) -> BrowserTab {
  tab = open_blank_tab()
  tab.store(:local, "own-set", text)
  tab.visit("/")
  turn_to(tab, :free)
  tab
}

// The lamp is in the soup, the camera is under the table, and the card goes through the bowl.
const misplaced = """
  \{
    "setup_number": -7,
    "set": \{
      "light": \{"center": \{"x": 0, "y": 90}, "size": 40},
      "camera": \{"x": 400, "y": -900},
      "black_card": \{"center": \{"x": 0, "y": 50}, "tilt": 0, "length": 100}
    },
    "put_away": [],
    "spot_x": 1000
  }
  """

test "a saved set whose pieces don't fit the room is put right" {
  tab = open_with_saved(misplaced)
  expect ["Lamp", "Camera", "Black card"].map(piece => place(tab, piece))
    == ["center, 33 cm up", "40 cm right, 18 cm up", "center, 16.7 cm up"]
  expect spot_of(tab) == "60 cm right"
  tab.click("Reset")
  expect place(tab, "Window") == "34 cm left, 26 cm up"
}

test "a saved set that can't be read gives way to the first setup" {
  tab = open_with_saved(each("nonsense", misplaced.replace(`"y": 50`, `"y": 55`)))
  expect place(tab, "Window") == "33 cm left, 33 cm up"
}

test "with no room to save, her set still lasts while the page is open" {
  tab = open_with_saved("null")
  tab.set_storage_full(true)
  push(tab, "Window", "up", 2)
  turn_to(tab, :spot)
  turn_to(tab, :free)
  expect place(tab, "Window") == "33 cm left, 43 cm up"
}

fn after_reload(tab: BrowserTab) -> List<Text> {
  tab.reload()
  turn_to(tab, :free)
  ["Window", "Camera", "White card"].map(piece => place(tab, piece))
}

test "choosing a spot in a second tab keeps her set, but moving a piece there is saved" {
  set_time_limit(120s)
  (first, second) = (open_passage(:free), open_passage(:free))
  drag(first, (-330, 330), (-400, 450))
  drag(first, (250, 490), (400, 300))
  choose_spot(second, 300)
  press_strip(second, -300)
  second.type("Spot", "10")
  expect after_reload(first)
    == ["40 cm left, 45 cm up", "40 cm right, 30 cm up", "38 cm right, 12 cm up"]
  drag(second, (380, 120), (450, 120))
  expect after_reload(first)[2] == "45 cm right, 12 cm up"
}

// What's saved under a key, up to the spot, which comes last.
fn saved_pieces(tab: BrowserTab, key: Str) -> Text {
  text = tab.stored(:local, key) else panic("a set is saved")
  expect text.contains(`"put_away"`) and text.contains(`"spot_x"`)
  text.cut_text(`"spot_x"`).0
}

// A tab that's frozen, or in the back/forward cache, doesn't hear what another has saved.
test "nothing that leaves the pieces alone changes the saved ones, however stale the tab is" {
  set_time_limit(120s)
  (passage, key) = each((Lesson.free, "own-set"), (Lesson.shoot, "shoot"))
  elsewhere = open_tab("/", browser: "other")
  turn_to(elsewhere, passage)
  for _ in 0..2 { elsewhere.click("Use the black card") }

  tab = open_passage(passage)
  is_heard = each(true, false)
  for step in 0..6 {
    push(elsewhere, "Window", "right", 1)
    tab.store(:local, key, elsewhere.stored(:local, key), is_heard: is_heard)
    match step {
      0 => drag_spot(tab, 300, -300)
      1 => press_strip(tab, 250)
      2 => tab.type("Spot", "10")
      3 => tab.press_in("Spot", "right")
      4 => tab.click("Edge rays")
      else => for turned in [Lesson.spot, passage] { turn_to(tab, turned) }
    }

    expect saved_pieces(tab, key) == saved_pieces(elsewhere, key)
  }
}

test "the spot is saved too, even if it's all that she has changed" {
  tab = open_passage(:free)
  press_strip(tab, -250)
  expect after_reload(tab)[0] == "33 cm left, 33 cm up"
  expect spot_of(tab) == "25 cm left"
}

test "Reset and New setup start her set afresh, even from a second tab that has moved no piece" {
  (first, second) = (open_passage(:free), open_passage(:free))
  push(first, "Camera", "up", 2)
  press_strip(second, -250)
  (button, camera) =
    each(("Reset", "25 cm right, 49 cm up"), ("New setup", "43 cm right, 40 cm up"))
  second.click(button)
  first.reload()
  turn_to(first, :free)
  expect place(first, "Camera") == camera
}

test "with no room to save, choosing a spot keeps the pieces that she has moved" {
  passage = each(Lesson.free, Lesson.shoot)
  tab = open_passage(passage)
  push(tab, "Window", "left", 1)
  tab.set_storage_full(true)
  push(tab, "Window", "left", 1)
  moved = place(tab, "Window")
  press_strip(tab, -250)
  turn_to(tab, :spot)
  turn_to(tab, passage)
  expect place(tab, "Window") == moved and spot_of(tab) == "25 cm left"
}
