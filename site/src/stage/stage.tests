import test_tabs { css, open_tab }

with test_tabs

test "each beam is drawn to the spot, or else stops at the bowl" {
  tab = open_tab("/")
  expect tab.count(css(".beam")) == 24

  // The line from the spot at x = 320 past the rim meets the window 40 mm above its middle.
  expect tab.count(css(".beam.stopped")) == 15
  expect tab.count(css(`.beam[points$=" 320.0,0.0"]`)) == 9
}
