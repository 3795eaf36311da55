import test_tabs { BrowserTab, css, open_tab }
import ../steps { drag, open_passage, shown, turn_to }

with test_tabs

// No label touches another, or runs off the strip's top.
fn expect_labels_apart(tab: BrowserTab) {
  labels = tab.bounding_boxes(css("#strip text"))
  for i, label in labels {
    expect label.y >= tab.bounding_box(css("#strip")).y
    expect not labels[..i].any(other => other.overlaps(label))
  }
}

test "the spot's percentage doesn't cover \"soup\"" {
  tab = open_tab("/")
  tab.resize(each(360, 1440), 900)
  turn_to(tab, :lamp)
  tab.click("Switch it on")
  expect shown(tab, "#strip text").contains("soup") and shown(tab, ".cursor text") == "95%"
  expect_labels_apart(tab)

  // From overhead, this spot is the graph's highest.
  drag(tab, (150, 560), (0, 560))
  expect_labels_apart(tab)
}

test "\"100%\" and \"50%\" can be read when a lamp is low at the left, wherever the spot is" {
  set_time_limit(120s)
  tab = open_passage(:size)
  var at = (-300, 420)
  for lamp in [(-560, 200), (-560, 100), (-580, 30)] {
    tab.resize(1440, 900)
    drag(tab, at, lamp)
    at = lamp
    for width in [1440, 360] {
      tab.resize(width, 900)
      for spot in [0, 10, 30, 45, 50, 117, 234] {
        tab.type("Spot", "{spot}")
        expect_labels_apart(tab)
      }
    }
  }

  // They're drawn over the graph, and not under it.
  expect shown(tab, ".area-direct ~ .level-name") == "50% | 100%"
}
