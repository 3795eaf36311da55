// Steps that the page tests share. Positions are the room's millimeters, with y pointing up.
import test_tabs { BrowserTab, css, open_blank_tab, open_tab }
import ./lessons/lesson { Lesson }
import ./rules/geometry { Point }
import ./rules/scene { Scene, Shade }
import ./stage/frame
import ./wording

pub fn point(tab: BrowserTab, at: (Int, Int)) { tab.point_at(css("#stage"), F64(at.0), -F64(at.1)) }

pub fn drag(tab: BrowserTab, from: (Int, Int), to: (Int, Int)) {
  point(tab, from)
  tab.pointer_down()
  point(tab, to)
  tab.pointer_up()
}

// This is halfway down the table's edge, under the pin.
const table_y = -20

// Presses the table.
pub fn choose_spot(tab: BrowserTab, x: Int) { drag_spot(tab, x, x) }

pub fn drag_spot(tab: BrowserTab, from: Int, to: Int) { drag(tab, (from, table_y), (to, table_y)) }

pub fn press_strip(tab: BrowserTab, x: Int) {
  tab.point_at(css("#strip"), F64(x), -100.0)
  tab.pointer_down()
  tab.pointer_up()
}

pub fn spot_of(tab: BrowserTab) -> Text {
  tab.attribute("Spot", "aria-valuetext") else panic("the slider says where the spot is")
}

pub fn place(tab: BrowserTab, piece: Str) -> Text {
  description = tab.attribute(piece, "aria-description") else panic("a piece says where it is")
  description.cut_text(". ").0
}

// The text of whatever a selector matches.
pub fn shown(tab: BrowserTab, selector: Str) -> Text { tab.texts(css(selector)).join(" | ") }

// "Guess first", "Try it" or "Done".
pub fn status(tab: BrowserTab) -> Text { shown(tab, ".task > h3") }

// What the task says about the set.
pub fn reply(tab: BrowserTab) -> Text { shown(tab, "#feedback") }

pub fn verdict(tab: BrowserTab) -> Text { "{status(tab)} | {reply(tab)}" }

pub fn turn_to(tab: BrowserTab, passage: Lesson) {
  tab.click(css("[data-tip=\"{passage.title}\"]"))
}

pub fn open_passage(passage: Lesson) -> BrowserTab {
  tab = open_tab("/")
  turn_to(tab, passage)
  tab
}

pub fn open_phone(passage: Lesson, width: Int = 390, height: Int = 844) -> BrowserTab {
  tab = open_blank_tab()
  tab.add_touch_screen()
  tab.resize(width, height)
  tab.visit("/")
  turn_to(tab, passage)
  tab
}

pub fn touch(tab: BrowserTab, at: (Int, Int)) {
  tab.finger_down(css("#stage"), F64(at.0), -F64(at.1))
}

pub fn slide(tab: BrowserTab, to: (Int, Int)) {
  tab.finger_move(css("#stage"), F64(to.0), -F64(to.1))
}

// Swipes this many pixels down from a point of an element, as `finger_down` counts it, and returns
// how far down the page that scrolled.
pub fn swipe(tab: BrowserTab, target: Str, x: F64, y: F64, down: F64) -> F64 {
  top = tab.bounding_box(target).y
  tab.finger_down(target, x, y)
  tab.finger_move(target, x, y + down * pixel_in(tab, target))
  tab.finger_up()
  top - tab.bounding_box(target).y
}

// A pixel's size in the units of `finger_down`, which in a drawing are millimeters.
pub fn pixel_in(tab: BrowserTab, target: Str) -> F64 {
  if tab.attribute(target, "viewBox") is none { return 1.0 }
  frame.width / tab.bounding_box(target).width
}

pub fn tap_at(tab: BrowserTab, target: Str, x: F64, y: F64) {
  tab.finger_down(target, x, y)
  tab.finger_up()
}

// Scrolls until an element's top is this many pixels down the window, or as near as the page goes.
pub fn scroll_to(tab: BrowserTab, selector: Str, top: F64 = 0.0) {
  tab.hover(css(selector))
  tab.scroll_by(css(selector), 0.0, tab.bounding_box(css(selector)).y - top)
}

// Moves a piece by the keyboard, 50 mm at a time.
pub fn push(tab: BrowserTab, piece: Str, direction: Str, times: Int) {
  for _ in 0..times { tab.press_in(piece, "shift+{direction}") }
}

// Opens passage 8, and arranges a scene there by hand.
pub fn open_with(set: Scene) -> BrowserTab {
  tab = open_passage(:free)
  tab.click("New setup")
  start = Lesson.free.setups()[1].set

  // A piece is shaped in midair, where it has room.
  midair = Point(0, 400)
  carry(tab, "Lamp", start.light.center, midair)
  tab.type("Size of the light", "{set.light.size}")
  carry(tab, wording.name_of(:light, set), midair, set.light.center)
  carry(tab, "Camera", start.camera, set.camera)
  for shade in Shade.all {
    card = set.card(shade) else continue
    tab.click("Use the {shade.name} card")
    carry(tab, shade.label, lesson.spare_card(shade).center, midair)
    tab.type("{shade.label}'s tilt", "{card.tilt}")
    tab.type("{shade.label}'s length", "{card.length}")
    carry(tab, shade.label, midair, card.center)
  }

  tab
}

fn carry(tab: BrowserTab, piece: Str, from: Point, to: Point) {
  drag(tab, (from.x, from.y), (to.x, to.y))
  expect place(tab, piece) == wording.place_of(to)
}
