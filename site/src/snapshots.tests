// Snapshots, for a test that a step changes nothing. For the page's words alone, use
// `tab.screen()`.
import test_tabs { BrowserTab, TestColor, css }

pub fn words_and_storage(tab: BrowserTab) -> List<Text> {
  [tab.screen()] + tab.stored_keys(:local).map(key => "{key}: {tab.stored(:local, key) else ""}")
}

// The figures and the verdict, without what the move sheet and the sliders say of her plan.
pub fn light_described(tab: BrowserTab) -> List<Text> {
  tab.texts(css(".task > h3, #checklist, #feedback, .instruments, #strip"))
    + [tab.name_of(css("#photo"))]
}

// The rays, the marks and the graph, with some pixels of the glow and the picture. It leaves out
// the edge rays, which edge_rays.tests reads.
pub fn light_drawn(tab: BrowserTab) -> List<Text> {
  var found = List<Text>()
  for (selector, name) in [
    (".beam", "points"), (".fill-ray", "points"), (".trace", "points"), (".wedge", "d"),
    (".glare-marks rect", "x"), (".mark-shadow", "d"), (".mark-soft-edge", "d"),
    (".area-direct", "points"), (".area-fill", "points"),
  ] {
    found.push("{tab.count(css(selector))} of {selector}")
    first = css("{selector}:nth-child(1 of {selector})")
    if tab.count(first) > 0 {
      found.push(tab.attribute(first, name) else panic("it's drawn"))
    }
  }

  for canvas in ["#direct-glow", "#fill-glow", "#photo"] {
    found.append(pixels(tab, canvas, [(0.2, 0.8), (0.5, 0.35), (0.5, 0.75), (0.7, 0.8)]))
  }

  found + pixels(tab, "#photo", [(0.5, 0.2), (0.5, 0.4), (0.5, 0.8)])
}

// Each place is a share of the way across the canvas, and of the way down it.
fn pixels(tab: BrowserTab, canvas: Str, places: [(F64, F64)]) -> List<Text> {
  box = tab.bounding_box(css(canvas))
  places.map(((across, down)) => {
    TestColor { r, g, b, a } = tab.color_at(css(canvas), box.width * across, box.height * down)
    "{r} {g} {b} {a}"
  })
}

// Where the pieces are on the stage, however far the page has scrolled.
pub fn pieces_drawn(tab: BrowserTab) -> List<Text> {
  stage = tab.bounding_box(css("#stage"))
  tab.bounding_boxes(css(".housing, .lens, .board"))
    .map(box => "{box.x.round()} {(box.y - stage.y).round()} {box.height.round()}")
}
