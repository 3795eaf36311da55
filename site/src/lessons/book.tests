import test_tabs { BrowserTab, css, open_tab }
import ../rules/geometry { Point }
import ../rules/scene { Card, Light, Scene }
import ../steps {
  choose_spot, drag, open_passage, open_with, place, point, push, reply, shown, status, turn_to,
  verdict,
}

with test_tabs

test "the first task is done at a spot that sees half of the window" {
  tab = open_tab("/")
  expect verdict(tab) == "Try it | This spot sees 9 of 24. Come further out of the shadow."

  // The line from the window's middle at (-330, 330) past the rim at (130, 110) lands at 360.
  choose_spot(tab, 360)
  expect verdict(tab).starts_with("Done | This spot sees 12 of 24.")
  choose_spot(tab, 500)
  expect reply(tab).ends_with("Go deeper into the shadow.")
}

test "growing the lamp into a window softens the shadow" {
  tab = open_tab("/")
  tab.click("Next")
  expect verdict(tab) == "Try it | The soft edge is 2 cm wide."
  tab.type("Size of the light", "400")
  expect status(tab) == "Done" and tab.is_visible("Window")
}

test "the soup shines when the camera faces the window across it" {
  tab = open_passage(:shine)
  expect status(tab) == "Try it" and shown(tab, "#glare") == "0 cm"
  expect tab.count(css(".movable")) == 1 and tab.count(css(".handle")) == 0
  push(tab, "Camera", "right", 6)
  push(tab, "Camera", "down", 4)
  expect status(tab) == "Done"
}

test "the black card has to stop the glare without hiding the soup or darkening it" {
  tab = open_passage(:black_card)
  drag(tab, (-520, 120), (300, 220))
  expect verdict(tab) == "Try it | The card is between the camera and the soup."
  expect shown(tab, "#glare") == "0 cm"
  drag(tab, (300, 220), (-150, 220))
  expect reply(tab).ends_with("Hide less of the window.")
  drag(tab, (-150, 220), (-240, 180))
  expect status(tab) == "Done" and shown(tab, "#glare") == "0 cm"
  tab.click("Reset")
  expect place(tab, "Black card") == "52 cm left, 12 cm up"
}

test "cards and rays can be switched on and off" {
  tab = open_passage(:free)
  expect tab.count(css(".board-white")) == 1 and tab.count(css(".fill-ray")) > 0
  tab.click("Use the white card")
  tab.click("Use the black card")
  expect tab.count(css(".board-white, .fill-ray")) == 0 and tab.count(css(".board-black")) == 1
  tab.click("Rays to the spot")
  tab.click("Traces from the camera")
  expect tab.count(css(".beam")) == 0 and tab.count(css(".trace")) == 47
}

test "a later setup doesn't carry over to a passage that has only one" {
  tab = open_passage(:free)
  tab.click("New setup")
  expect place(tab, "Lamp") == "30 cm right, 54 cm up"
  turn_to(tab, :size)
  expect place(tab, "Lamp") == "30 cm left, 42 cm up"
}

test "turning the page in the middle of a drag doesn't bring the old set along" {
  tab = open_tab("/")
  point(tab, (-330, 330))
  tab.pointer_down()
  tab.press_in("Next", "enter")
  point(tab, (0, 500))
  tab.press("escape")
  expect place(tab, "Lamp") == "30 cm left, 42 cm up"
}

test "a card that's switched off to compare comes back where she had it" {
  tab = open_passage(:free)
  push(tab, "White card", "up", 2)
  tab.click("Use the white card")
  tab.click("Use the white card")
  expect place(tab, "White card") == "38 cm right, 22 cm up"
}

test "her own set is still there after she looks back at another passage" {
  tab = open_passage(:free)
  push(tab, "Window", "up", 2)
  turn_to(tab, :white_card)
  tab.click("Next")
  expect place(tab, "Window") == "33 cm left, 43 cm up"
}

type Detour = another_passage | reload | second_tab | card_off_and_on | card_off_over_reload

// All that she can arrange.
fn arrangement(tab: BrowserTab) -> List<Text> {
  ["Window", "Camera", "White card", "Black card"].map(piece => place(tab, piece))
    + tab.texts(css(".slider"))
}

test "nothing but Reset and New setup loses any part of her own set" {
  set_time_limit(120s)
  var tab = open_with(Scene {
    light: Light { center: Point(-400, 390), size: 155 },
    camera: Point(120, 590),
    white_card: Card { center: Point(400, 250), tilt: -20, length: 300 },
    black_card: Card { center: Point(-200, 200), tilt: 30, length: 105 },
  })

  choose_spot(tab, -555)
  made = arrangement(tab)
  for detour in Detour.all {
    match detour {
      :another_passage => turn_to(tab, :black_card)
      :reload => tab.reload()
      :second_tab => tab = open_tab("/")
      :card_off_and_on => for _ in 0..2 { tab.click("Use the black card") }
      :card_off_over_reload => {
        tab.click("Use the white card")
        tab.reload()
        turn_to(tab, :free)
        tab.click("Use the white card")
      }
    }

    turn_to(tab, :free)
    expect arrangement(tab) == made
  }

  // She began from the second setup, which has no cards.
  tab.click("Use the black card")
  tab.click("Reset")
  tab.reload()
  turn_to(tab, :free)
  tab.click("Use the black card")
  expect place(tab, "Lamp") == "30 cm right, 54 cm up"
  expect place(tab, "Black card") == "21 cm left, 12 cm up"
}
