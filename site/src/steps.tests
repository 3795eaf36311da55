// Steps that the page tests share. Positions are the room's millimeters, with y pointing up.
import test_tabs { BrowserTab, css }

pub fn point(tab: BrowserTab, at: (Int, Int)) { tab.point_at(css("#stage"), F64(at.0), -F64(at.1)) }

pub fn drag(tab: BrowserTab, from: (Int, Int), to: (Int, Int)) {
  point(tab, from)
  tab.pointer_down()
  point(tab, to)
  tab.pointer_up()
}

pub fn place(tab: BrowserTab, piece: Str) -> Text {
  description = tab.attribute(piece, "aria-description") else panic("a piece says where it is")
  description.cut_text(". ").0
}

// The text of whatever a selector matches.
pub fn shown(tab: BrowserTab, selector: Str) -> Text { tab.texts(css(selector)).join(" | ") }
