import test_tabs { BrowserTab, css }
import ../rules/scene { Scene }
import ../steps { drag, open_with, place }

with test_tabs

// Whether a drawing's left, bottom, right and top are within a millimeter of those expected.
fn spans(tab: BrowserTab, selector: Str, expected: [Int]) -> Bool {
  (stage, box) = (tab.bounding_box(css("#stage")), tab.bounding_box(css(selector)))
  scale = 1240.0 / stage.width
  (left, top) = ((box.x - stage.x) * scale - 620.0, 660.0 - (box.y - stage.y) * scale)
  found = [left, top - box.height * scale, left + box.width * scale, top]
  [0, 1, 2, 3].all(i => (found[i] - F64(expected[i])).abs() <= 1.0)
}

test "each piece is drawn where the rays meet it" {
  tab = open_with(Scene {
    light: Light { center: Point(-400, 390), size: 100 },
    camera: Point(0, 590),
    white_card: Card { center: Point(400, 150), length: 300 },
    black_card: Card { center: Point(-200, 200), tilt: 30, length: 200 },
  })

  expect spans(tab, ".bowl", [-130, 0, 130, 110])

  // A card is drawn 8 thick. The black one runs from (-250, 113) to (-150, 287).
  expect spans(tab, ".board-white", [396, 0, 404, 300])
  expect spans(tab, ".board-black", [-253, 111, -147, 289])

  // The light's face runs from (-430, 350) to (-370, 430), with a pane 8 thick behind it.
  expect spans(tab, ".pane", [-436, 350, -370, 435])
  expect spans(tab, ".glass", [-20, 589, 20, 595])

  // A card that leaned the wrong way would span the same box, but couldn't be picked up here.
  drag(tab, (-165, 261), (-165, 361))
  expect place(tab, "Black card") == "20 cm left, 30 cm up"
}
