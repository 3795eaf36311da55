import test_tabs { BrowserTab, css }
import ../snapshots { light_described, light_drawn }
import ../steps { choose_spot, drag, place, point, shown }
import ./planning { open_brief, plan_card, plan_lamp, sheet_of }

with test_tabs

fn is_sheet_empty(tab: BrowserTab) -> Bool {
  is_empty = sheet_of(tab).is_empty()
  expect tab.is_disabled("Move the stands") == is_empty
  expect tab.is_disabled("Discard the plan") == is_empty
  is_empty
}

test "a plan gives nothing away, until she moves the stands" {
  set_time_limit(120s)
  tab = open_brief(:noon_sun)
  tab.click("Traces from the camera")
  opening = (light_described(tab), light_drawn(tab))
  expect is_sheet_empty(tab)
  plan_lamp(tab, (-200, 350))
  expect sheet_of(tab) == ["Lamp: 20 cm left, 35 cm up, 6 cm across"]
  expect (light_described(tab), light_drawn(tab)) == opening

  // These cards would fill the shadow and hide the soup.
  plan_card(tab, :white, (300, 120))
  plan_card(tab, :black, (200, 260))
  expect (light_described(tab), light_drawn(tab)) == opening
  tab.click("Move the stands")
  moved = (light_described(tab), light_drawn(tab))
  expect is_sheet_empty(tab) and moved != opening

  // Nor does taking them away, or putting the light in the shot.
  tab.click("Use the white card")
  tab.click("Use the black card")
  drag(tab, (-200, 350), (300, 360))
  expect sheet_of(tab).size == 3 and (light_described(tab), light_drawn(tab)) == moved
}

test "a planned piece is an outline that she drags, and the real one stays" {
  tab = open_brief(:noon_sun)
  real = tab.bounding_boxes(css(".pane"))
  plan_lamp(tab, (-200, 350))
  expect tab.count(css(".planned")) == 1 and tab.bounding_boxes(css(".standing .pane")) == real
  expect tab.name_of(css(".standing")) == "Window, still standing at center, 50 cm up"
  drag(tab, (0, 500), (100, 500))
  expect place(tab, "Lamp") == "20 cm left, 35 cm up"
  drag(tab, (-200, 350), (-300, 400))
  tab.click("Move the stands")
  expect tab.count(css(".planned, .standing")) == 0 and place(tab, "Lamp") == "30 cm left, 40 cm up"
}

test "the spot moves freely, and isn't on the sheet" {
  tab = open_brief(:soft_and_matte)
  choose_spot(tab, -200)
  expect shown(tab, "#shading") == "Full light" and is_sheet_empty(tab)
}

test "handles and sliders change the plan, and Escape takes a drag off the sheet" {
  tab = open_brief(:noon_sun)
  drag(tab, (160, 500), (130, 500))
  plan_card(tab, :black, (-300, 300))
  tab.type("Black card's tilt", "-20")
  tab.type("Black card's length", "105")
  planned: List<Text> = [
    "Window: center, 50 cm up, 24 cm across",
    "Black card: 30 cm left, 30 cm up, 10.5 cm long, tilt -20°",
  ]
  expect sheet_of(tab) == planned
  point(tab, (0, 500))
  tab.pointer_down()
  point(tab, (100, 500))
  expect sheet_of(tab) != planned
  tab.press("escape")
  expect sheet_of(tab) == planned
}

test "the sheet calls the light a lamp up to 12 cm, and a window after that" {
  tab = open_brief(:noon_sun)
  tab.type("Size of the light", "120")
  expect sheet_of(tab) == ["Lamp: center, 50 cm up, 12 cm across"]
  tab.type("Size of the light", "125")
  expect sheet_of(tab) == ["Window: center, 50 cm up, 12.5 cm across"]
}

test "the keys go on moving a piece that has become an outline, and bring it back" {
  tab = open_brief(:noon_sun)
  tab.press_in("Window", "left")
  tab.press("left")
  expect sheet_of(tab) == ["Window: 2 cm left, 50 cm up, 30 cm across"]
  tab.press("right")
  tab.press("right")
  expect is_sheet_empty(tab) and tab.is_focused("Window")
}

test "moving the stands or discarding the plan ends a drag, and keeps the focus at the sheet" {
  tab = open_brief(:noon_sun)
  button = each("Move the stands", "Discard the plan")
  point(tab, (0, 500))
  tab.pointer_down()
  point(tab, (100, 500))
  tab.press_in(button, "enter")
  point(tab, (200, 500))
  expect tab.count(css(".sheet:focus-within")) == 1
  tab.press("escape")
  expect is_sheet_empty(tab)
}

test "the camera is locked in every brief, and the window in the third" {
  tab = open_brief(:noon_sun)
  for camera in [(400, 455), (265, 510), (-480, 375)] {
    drag(tab, camera, (0, 600))
    expect is_sheet_empty(tab) and not tab.is_visible("Camera")
    is_free = camera != (-480, 375)
    expect tab.is_visible("Window") == is_free and tab.is_visible("Size of the light") == is_free
    expect tab.count(css(".handle")) == if is_free { 2 } else { 0 }
    if is_free { tab.click("Next brief") }
  }

  drag(tab, (300, 400), (100, 500))
  expect is_sheet_empty(tab) and tab.count(css(".movable")) == 0
}

test "a card that was taken away comes back where it was, even after a discarded plan" {
  tab = open_brief(:real_window)
  plan_card(tab, :black, (240, 160))
  tab.click("Move the stands")
  tab.click("Use the black card")
  tab.click("Move the stands")
  expect tab.count(css(".board")) == 0
  tab.click("Use the black card")
  tab.click("Discard the plan")
  expect not tab.is_checked("Use the black card")
  tab.click("Use the black card")
  expect sheet_of(tab) == ["Black card: 24 cm right, 16 cm up, 24 cm long, tilt 0°"]
}
