import test_tabs { BrowserTab, css, open_tab }
import ../steps {
  choose_spot, drag, drag_spot, open_passage, place, press_strip, shown, turn_to, verdict,
}

with test_tabs

// This puts the samples at x = -115, -105 and so on up to 115, all 440 above the table.
fn light_from_overhead() -> BrowserTab {
  tab = open_tab("/")
  drag(tab, (-330, 330), (0, 440))
  tab.type("Size of the light", "240")
  tab
}

test "the tally follows the spot out of the shadow" {
  tab = light_from_overhead()

  // The line from x = 150 past the rim at (130, 110) reaches the light at x = 70.
  choose_spot(tab, 150)
  expect shown(tab, "#shading, #tally") == "Soft edge | 5 visible + 19 blocked = 24"
  expect tab.count(css(".pips .stopped")) == 19
  choose_spot(tab, 300)
  expect shown(tab, "#shading, #tally") == "Full light | 24 visible + 0 blocked = 24"
}

test "a smaller light trades soft edge for full shadow" {
  tab = light_from_overhead()

  // On each side, the last sample just grazes the rim from 135, and the first clears it after 210.
  expect shown(tab, "#full-shadow, #soft-edge") == "1 cm | 15 cm"
  tab.type("Size of the light", "40")
  expect tab.attribute(css(".mark-soft-edge"), "d")
    == "M-177.5 -5h5M-172.5 -5h5M167.5 -5h5M172.5 -5h5"
  expect tab.count(css(`.mark-shadow[d^="M-167.5 "][d$="M162.5 -5h5"]`)) == 1

  // The soup's average is 350 / hypot(350, 117) of the reading at its middle. From the camera at
  // (20, 590), the lamp would be mirrored in the five spots from 0 to 20, but it hides them.
  expect shown(tab, ".figures dd") == "7 cm | 2 cm | 95% | 0 cm"
}

test "the strip shows each spot's brightness under it" {
  tab = light_from_overhead()
  tab.type("Size of the light", "40")
  press_strip(tab, 330)

  // The spot stays there once she has let go.
  tab.point_at(css("#strip"), 0.0, 30.0)

  // The path is 550 long against the meter's 350, and both of its cosines are 0.8.
  expect shown(tab, ".cursor text") == "41%"
  expect tab.attribute(css(`.cells [x="327.5"]`), "fill") == "hsl(38 45% 63%)"
  expect tab.attribute(css(`.cells [x="147.5"]`), "fill") == "hsl(38 45% 3%)"
  expect tab.count(css(`.area-direct[points*=" 330.0,-73.4 "][points*=" 0.0,-180.0 "]`)) == 1
}

test "a low lamp doesn't shine under a black card that stands on the table" {
  tab = open_passage(:free)
  tab.click("New setup")
  tab.click("New setup")
  tab.type("Size of the light", "40")
  drag(tab, (-350, 265), (-510, 35))

  // A press at the card's foot would take hold of its handle.
  drag_spot(tab, 200, -205)
  expect place(tab, "Lamp") == "50 cm left, 3 cm up"
  for length in ["240", "400", "395", "390"] {
    tab.type("Black card's length", length)
    expect shown(tab, "#shading, #tally, #soft-edge")
      == "Full shadow | 0 visible + 24 blocked = 24 | 0 cm or more"
  }
}

test "a spot behind the light is called that, and not a shadow" {
  tab = open_tab("/")
  choose_spot(tab, -590)
  expect shown(tab, "#shading, #tally") == "Behind the light | 0 visible + 24 blocked = 24"
  expect verdict(tab) == "Try it | This spot is behind the light, which shines only forward."
  choose_spot(tab, -560)
  expect shown(tab, "#shading") == "Full light"
  choose_spot(tab, 200)
  expect shown(tab, "#feedback, #shading")
    == "This spot sees none of the light, so it's in full shadow. | Full shadow"
}

test "a width that runs off either end of the table says that there's more" {
  tab = open_tab("/")
  expect shown(tab, "#full-shadow, #soft-edge") == "12 cm | 35 cm or more"
  drag(tab, (-330, 330), (330, 330))
  expect shown(tab, "#full-shadow, #soft-edge") == "12 cm | 35 cm or more"

  // The full shadow covers the rest of the table, so all of its edge is further out.
  tab.type("Size of the light", "60")
  drag(tab, (330, 330), (-500, 150))
  expect shown(tab, "#full-shadow, #soft-edge") == "47 cm or more | 0 cm or more"

  // Here the table's left end is dark only because it's behind the window.
  turn_to(tab, :distance)
  expect shown(tab, "#full-shadow, #soft-edge") == "9 cm | 27.5 cm"
}

fn is_marked_at_an_end(tab: BrowserTab, marks: Str) -> Bool {
  dashes = tab.attribute(css(marks), "d") else panic("the marks are a path")
  dashes.contains("M-602.5 ") or dashes.contains("M597.5 ")
}

test "wherever the light is, a figure says \"or more\" just when its marks reach an end" {
  set_time_limit(120s)
  tab = open_tab("/")
  tab.type("Size of the light", "100")
  var at = (-330, 330), seen = Set<(Bool, Bool)>()
  for x in [-500, -300, 300, 500] {
    for y in [150, 240, 500] {
      drag(tab, at, (x, y))
      at = (x, y)
      shadow = is_marked_at_an_end(tab, ".mark-shadow")
      edge = shadow or is_marked_at_an_end(tab, ".mark-soft-edge")
      expect shown(tab, "#full-shadow").ends_with(" or more") == shadow
      expect shown(tab, "#soft-edge").ends_with(" or more") == edge
      _ = seen.add((shadow, edge))
    }
  }

  expect seen.size == 3
}

test "on a phone, a width and its \"or more\" fit on one line" {
  tab = open_tab("/")
  drag(tab, (-330, 330), (-500, 200))
  choose_spot(tab, -590)
  expect shown(tab, "#shading, #soft-edge") == "Behind the light | 18.5 cm or more"
  tab.resize(360, 740)
  expect not tab.overflows_horizontally(css("html"))
  expect not tab.overflows_horizontally(css("#soft-edge"))
  expect tab.bounding_box(css("#soft-edge")).height == tab.bounding_box(css("#glare")).height
}
