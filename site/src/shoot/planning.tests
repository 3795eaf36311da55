// Steps that the shoot's page tests share.
import test_tabs { BrowserTab, css }
import ../rules/scene { Shade }
import ../steps { drag, open_passage }
import ./brief { Brief }

pub fn open_brief(brief: Brief) -> BrowserTab {
  tab = open_passage(:shoot)
  for _ in 0..Int(brief) { tab.click("Next brief") }
  tab
}

pub fn sheet_of(tab: BrowserTab) -> List<Text> { tab.texts(css("#sheet li")) }

// Plans a 6 cm light, from the opening of "Noon sun".
pub fn plan_lamp(tab: BrowserTab, to: (Int, Int)) {
  tab.type("Size of the light", "60")
  drag(tab, (0, 500), to)
}

// Plans a card that hasn't been used yet.
pub fn plan_card(tab: BrowserTab, shade: Shade, to: (Int, Int)) {
  tab.click("Use the {shade.name} card")
  drag(tab, if shade == :white { (380, 120) } else { (-210, 120) }, to)
}

pub fn move_piece(tab: BrowserTab, from: (Int, Int), to: (Int, Int)) {
  drag(tab, from, to)
  tab.click("Move the stands")
}

// Each figure of the checklist, with a ✗ if its mark isn't met.
pub fn checked(tab: BrowserTab) -> List<Text> {
  outcomes = tab.texts(css("#checklist .outcome"))
  expect outcomes.all(it => it == "Met" or it == "Not met")
  expect outcomes.count(it => it == "Met") == tab.count(css("#checklist .met"))
  figures = tab.texts(css("#checklist .figure"))
  List.filled_by(figures.size, i => if outcomes[i] == "Met" {
    figures[i]
  } else {
    "✗ {figures[i]}"
  })
}

pub fn do_noon_sun(tab: BrowserTab) {
  plan_lamp(tab, (-200, 350))
  tab.click("Move the stands")
}

pub fn do_real_window(tab: BrowserTab) {
  plan_card(tab, :black, (240, 160))
  plan_card(tab, :white, (-300, 120))
  tab.click("Move the stands")
}
