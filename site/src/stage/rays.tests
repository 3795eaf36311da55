import test_tabs { css }
import ../rules/scene { Card, Light, Scene }
import ../steps { choose_spot, drag, open_passage, open_with, shown }

with test_tabs

test "glare is marked on just the spots whose traces end on the light" {
  tab = open_passage(:free)
  tab.click("Traces from the camera")
  drag(tab, (-330, 330), (0, 590))
  drag(tab, (270, 510), (20, 360))

  // The camera's image is 250 below the soup and 750 below the 300 mm window, so the patch runs
  // from -50 to 50.
  expect shown(tab, "#glare") == "10.5 cm"
  expect tab.count(css(".glare-marks rect")) == 21 and tab.count(css(".trace.glaring")) == 21
  expect tab.attribute(css(".glare-marks rect:first-of-type"), "x") == "-52.5"
  expect tab.count(css(`.glaring[points="0.0,340.0 20.0,90.0 60.0,590.0"]`)) == 1

  drag(tab, (0, 600), (-450, 300))
  expect shown(tab, "#glare") == "0 cm"
  expect tab.count(css(".glare-marks rect, .trace.glaring")) == 0
}

test "the wedge spreads out from the soup, and a card cuts short the traces that it catches" {
  tab = open_passage(:free)
  tab.click("Traces from the camera")
  drag(tab, (250, 490), (0, 590))

  // The trace to x = 5 leans by 1 in 100, so it's gone 12 further over when it has risen by 1200.
  expect tab.count(css(`.wedge[d*="M0.0,90.0 0.0,1290.0 17.0,1289.9 5.0,90.0Z"]`)) == 1

  // The card ends up level, halfway down to the soup, from x = 20 to x = 220.
  drag(tab, (380, 120), (120, 340))
  tab.type("White card's tilt", "90")
  tab.type("White card's length", "200")
  expect tab.count(css(`.trace[points="0.0,590.0 50.0,340.0"]`)) == 1
  expect tab.count(css(`.wedge[d$=" 35.0,90.0Z"]`)) == 1
}

test "no ray from the white card is drawn through the bowl" {
  tab = open_passage(:free)
  expect tab.count(css(`.fill-ray[points$=" 200.0,0.0"]`)) == 16
  choose_spot(tab, -140)
  expect tab.count(css(".fill-ray")) == 0
}

test "behind a black card, the beams stop and nothing is marked as lit or as glaring" {
  // The samples run from x = -48 to 48, and the card is halfway down to the soup.
  tab = open_with(Scene {
    light: Light { center: Point(0, 630), size: 100 },
    camera: Point(0, 330),
    black_card: Card { center: Point(0, 360), tilt: 90, length: 400 },
  })

  choose_spot(tab, 0)
  expect tab.count(css(`.beam.stopped[points$=",360.0"]`)) == 24
  expect tab.count(css(`.beam[points="48.0,630.0 24.0,360.0"]`)) == 1

  // The end samples' lines past the card land at 403 and 531, so on each side 54 spots of table are
  // in full shadow and 26 in the soft edge.
  expect tab.count(css(`.cells [fill="hsl(38 45% 3%)"]`)) == 54 + 47 + 54
  expect tab.count(css(".glare-marks rect")) == 0
  expect shown(tab, ".figures dd") == "54 cm | 26 cm | 0% | 0 cm"
  tab.click("Use the black card")
  expect tab.count(css(`.beam[points$=" 0.0,90.0"]`)) == 24
  expect tab.count(css(".glare-marks rect")) == 7
}

test "a light that's under the camera stops its traces, and what it hides doesn't glare" {
  tab = open_with(Scene {
    light: Light { center: Point(0, 400), size: 300 },
    camera: Point(0, 590),
  })

  tab.click("Traces from the camera")
  on_light = css(`.trace[points^="0.0,590.0 "][points$=",400.0"]:not([points*=",90.0"])`)
  expect tab.count(on_light) == 47 and tab.count(css(".glare-marks rect")) == 0
  expect shown(tab, ".figures dd").ends_with("96% | 0 cm")

  drag(tab, (0, 590), (0, 350))
  expect tab.count(css(`.trace[points*=",90.0 "]`)) == 47
  expect shown(tab, ".figures dd").ends_with("96% | 13.5 cm")

  // The lamp's ends are 30 out and 190 below the camera, so they hide the soup out to 79.
  drag(tab, (0, 350), (0, 590))
  tab.type("Size of the light", "60")
  expect tab.count(on_light) == 31 and shown(tab, "#glare") == "0 cm"
  for end in ["-28.5", "28.5"] {
    expect tab.count(css(`.trace[points="0.0,590.0 ` + end + `,400.0"]`)) == 1
  }
}
