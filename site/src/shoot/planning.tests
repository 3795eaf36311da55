// Steps that the shoot's page tests share.
import test_tabs { BrowserTab, css, open_tab }
import ../rules/scene { Shade }
import ../steps { drag, turn_to }
import ./brief { Brief }

pub fn open_brief(brief: Brief) -> BrowserTab {
  tab = open_tab("/")
  turn_to(tab, :shoot)
  for _ in 0..Int(brief) { tab.click("Next brief") }
  tab
}

pub fn sheet_of(tab: BrowserTab) -> List<Text> { tab.texts(css("#sheet li")) }

// Plans a 6 cm light, from the opening of "Noon sun".
pub fn plan_lamp(tab: BrowserTab, to: (Int, Int)) {
  tab.type("Size of the light", "60")
  drag(tab, (0, 500), to)
}

// Plans a card that hasn't been used yet.
pub fn plan_card(tab: BrowserTab, shade: Shade, to: (Int, Int)) {
  tab.click("Use the {shade.name} card")
  drag(tab, if shade == :white { (380, 120) } else { (-210, 120) }, to)
}
