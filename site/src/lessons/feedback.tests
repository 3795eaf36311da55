import test_tabs { css, open_tab }
import ../steps { drag, push, shown, turn_to }

test "the window stays put until she has answered, and then shows whether she was right"
    with test_tabs {
  tab = open_tab("/")
  turn_to(tab, :distance)
  for (answer, opening) in [
    ("Softer", "In fact it's harder."),
    ("Harder", "Harder, as you said."),
  ] {
    expect tab.count(css(".movable, .example")) == 0
    tab.click(answer)
    expect shown(tab, ".task h3") == "Try it" and tab.count(css(".movable, .example")) == 2
    drag(tab, (-190, 310), (-380, 530))

    // The end samples' lines past the rim land at 223 and 489, with 1 cm more of soft edge on the
    // left. From the outline they land at 224 and 320.
    expect shown(tab, "#feedback")
      .starts_with("{opening} The soft edge went from 27.5 cm to 10 cm.")
    tab.click("Reset")
  }
}

test "nothing gives the lamp's place away until it's switched on" with test_tabs {
  tab = open_tab("/")
  turn_to(tab, :lamp)
  push(tab, "Lamp", "left", 10)
  push(tab, "Lamp", "down", 4)
  clues = css(".wedge, .glare-marks, #glare, #direct-glow, #strip")
  expect tab.count(clues) == 0 and shown(tab, ".task h3") == "Guess first"
  tab.click("Switch it on")
  expect tab.count(clues) == 5
  expect shown(tab, ".task h3, #feedback").starts_with("Done | You guessed right.")
  tab.click("New setup")
  expect tab.count(clues) == 0
}

test "a lamp that missed can be moved, but the guess is still a miss" with test_tabs {
  tab = open_tab("/")
  turn_to(tab, :lamp)
  tab.click("Switch it on")
  expect shown(tab, ".task h3, #feedback").starts_with("Try it | Your guess missed.")
  push(tab, "Lamp", "left", 10)
  push(tab, "Lamp", "down", 4)
  expect shown(tab, ".task h3, #feedback").starts_with("Done | Your guess missed.")
}
