import test_tabs { css, open_tab }
import ../steps { drag, shown, turn_to }

with test_tabs

test "glare is marked on just the spots whose traces end on the light" {
  tab = open_tab("/")
  turn_to(tab, :free)
  tab.click("Traces from the camera")
  drag(tab, (-330, 330), (0, 590))
  drag(tab, (270, 510), (20, 360))

  // The camera's image is 250 below the soup and 750 below the 300 mm window, so the patch runs
  // from -50 to 50.
  expect shown(tab, "#glare") == "10.5 cm"
  expect tab.count(css(".glare-marks rect")) == 21 and tab.count(css(".sightline.glaring")) == 21
  expect tab.attribute(css(".glare-marks rect:first-of-type"), "x") == "-52.5"
  expect tab.count(css(`.glaring[points="0.0,340.0 20.0,90.0 60.0,590.0"]`)) == 1

  drag(tab, (0, 600), (-450, 300))
  expect shown(tab, "#glare") == "0 cm"
  expect tab.count(css(".glare-marks rect, .sightline.glaring")) == 0
}
