// Steps that the page tests share. Positions are the room's millimeters, with y pointing up.
import test_tabs { BrowserTab, css }
import ./lessons/lesson { Lesson }

pub fn point(tab: BrowserTab, at: (Int, Int)) { tab.point_at(css("#stage"), F64(at.0), -F64(at.1)) }

pub fn drag(tab: BrowserTab, from: (Int, Int), to: (Int, Int)) {
  point(tab, from)
  tab.pointer_down()
  point(tab, to)
  tab.pointer_up()
}

pub fn place(tab: BrowserTab, piece: Str) -> Text {
  description = tab.attribute(piece, "aria-description") else panic("a piece says where it is")
  description.cut_text(". ").0
}

// The text of whatever a selector matches.
pub fn shown(tab: BrowserTab, selector: Str) -> Text { tab.texts(css(selector)).join(" | ") }

pub fn turn_to(tab: BrowserTab, passage: Lesson) {
  tab.click(css("[data-tip=\"{passage.title}\"]"))
}

// Moves a piece by the keyboard, 50 mm at a time.
pub fn push(tab: BrowserTab, piece: Str, direction: Str, times: Int) {
  for _ in 0..times { tab.press_in(piece, "shift+{direction}") }
}
