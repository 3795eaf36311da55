import test_tabs { css, open_tab }
import ../rules/geometry { Point }
import ../rules/placing
import ../rules/scene { Card, Scene }
import ../rules/sight { Sight }
import ../steps { drag, place, push, shown, turn_to }
import ./lesson { Lesson }

test "the window stays put until she has answered, and then shows whether she was right"
    with test_tabs {
  tab = open_tab("/")
  turn_to(tab, :distance)
  for (answer, opening) in [
    ("Softer", "In fact it's harder."),
    ("Harder", "Harder, as you said."),
  ] {
    expect tab.count(css(".movable, .example")) == 0
    tab.click(answer)
    expect shown(tab, ".task h3") == "Try it" and tab.count(css(".movable, .example")) == 2
    drag(tab, (-190, 310), (-380, 530))

    // The end samples' lines past the rim land at 223 and 489, with 1 cm more of soft edge on the
    // left. From the outline they land at 224 and 320.
    expect shown(tab, "#feedback")
      .starts_with("{opening} The soft edge went from 27.5 cm to 10 cm.")
    tab.click("Reset")
  }
}

test "nothing gives the lamp's place away until it's switched on" with test_tabs {
  tab = open_tab("/")
  turn_to(tab, :lamp)
  push(tab, "Lamp", "left", 10)
  push(tab, "Lamp", "down", 4)
  clues = css(".wedge, .glare-marks, #glare, #direct-glow, #strip")
  expect tab.count(clues) == 0 and shown(tab, ".task h3") == "Guess first"
  tab.click("Switch it on")
  expect tab.count(clues) == 5
  expect shown(tab, ".task h3, #feedback").starts_with("Done | You guessed right.")
  tab.click("New setup")
  expect tab.count(clues) == 0
}

test "a lamp that missed can be moved, but the guess is still a miss" with test_tabs {
  tab = open_tab("/")
  turn_to(tab, :lamp)
  tab.click("Switch it on")
  expect shown(tab, ".task h3, #feedback").starts_with("Try it | Your guess missed.")
  push(tab, "Lamp", "left", 10)
  push(tab, "Lamp", "down", 4)
  expect shown(tab, ".task h3, #feedback").starts_with("Done | Your guess missed.")
}

test "the strip shows the white card's fill only once the guess is made" with test_tabs {
  tab = open_tab("/")
  turn_to(tab, :white_card)
  push(tab, "White card", "left", 2)
  push(tab, "White card", "down", 8)
  expect place(tab, "White card") == "45 cm right, 12 cm up"
  expect shown(tab, ".cursor text") == "0%" and tab.count(css(".fill-ray, .example")) == 0
  expect tab.attribute(css(".area-fill"), "points") == tab.attribute(css(".area-direct"), "points")

  // These figures were worked out separately, by sweeping 1,500 directions from each spot.
  tab.click("Put the card there")
  expect shown(tab, ".cursor text") == "6%"
  expect tab.attribute(css(".area-fill"), "points") != tab.attribute(css(".area-direct"), "points")
  expect shown(tab, ".task h3, #feedback")
    == "Try it | Your guess lit the shadow to 7%. Ours, at the dashed outline, gets 16%."
  push(tab, "White card", "left", 3)
  tab.type("White card's tilt", "-15")
  expect shown(tab, ".task h3, #feedback")
    .starts_with("Done | Your guess lit the shadow to 7%, and now it's at 16%.")
}

test "each of our own cards does the task, and none of the starting ones does" {
  for setup in Lesson.white_card.setups() {
    bare = Survey(Scene { ..setup.set, white_card: none })
    example = Survey(setup.example else panic("each has an example"))
    expect on_white_card(example, example, bare, example).is_done
    expect not on_white_card(example, Survey(setup.set), bare, example).is_done
  }
}

test "a white card that hides or darkens the soup is pointed out" {
  bare = Survey(Scene { ..Lesson.white_card.setups()[0].set, white_card: none })
  overhead = Card { center: Point(100, 400), tilt: 90, length: 200 }
  hiding = Survey(Scene { ..bare.set(), white_card: overhead })
  expect on_white_card(hiding, hiding, bare, bare).words.ends_with(card_in_shot)

  before_window = Card { center: Point(-200, 120), length: 240 }
  shading = Survey(Scene { ..bare.set(), white_card: before_window })
  expect on_white_card(shading, shading, bare, bare).words.ends_with("darkening the soup.")
}

test "a camera that's behind the window is told so" with test_tabs {
  tab = open_tab("/")
  turn_to(tab, :shine)
  drag(tab, (120, 560), (-550, 450))
  expect shown(tab, ".task h3, #feedback")
    == "Try it | The window is between the camera and the soup."
}

test "a lamp that glares from inside the shot is a miss, and has to be moved out" with test_tabs {
  tab = open_tab("/")
  turn_to(tab, :lamp)
  tab.click("New setup")
  drag(tab, (-480, 280), (-60, 400))
  tab.click("Switch it on")
  expect shown(tab, ".task h3, #feedback, #glare")
    == "Try it | Your guess missed. The lamp is between the camera and the soup. | 3.5 cm"
  drag(tab, (-60, 400), (0, 400))
  expect shown(tab, ".task h3, #feedback")
    .starts_with("Done | Your guess missed. From here it glares on 4 cm of soup.")
}

test "a soft edge that runs off the table is quoted as that, and judged by its number"
    with test_tabs {
  tab = open_tab("/")
  turn_to(tab, :size)
  tab.type("Size of the light", "300")
  drag(tab, (-300, 420), (-500, 200))
  expect shown(tab, ".task h3, #feedback") == "Try it | The soft edge is 18.5 cm or more wide."
  drag(tab, (-500, 200), (-330, 330))
  expect shown(tab, ".task h3, #feedback")
    .starts_with("Done | The soft edge is 35 cm or more wide.")
}

// The soft edge as a sentence should give it. It's cut short if the light faces either end of the
// table, and some of it doesn't get there.
fn quoted_edge(survey: Survey) -> Text {
  light = survey.set().light
  is_cut_short = [Point(-600, 0), Point(600, 0)].any(end => {
    light.faces(end) and Sight(survey.meter.tracer, end).blocked > 0
  })

  "{centimeters(survey.width_of(:soft_edge))}{if is_cut_short { " or more" } else { "" }}"
}

test "every sentence that quotes a width says if the table's end cuts it short" (
  first: Scene,
  second: Scene,
) {
  (near, now) = (Survey(placing.settled(first)), Survey(placing.settled(second)))
  expect on_size(now).words.contains(" is {quoted_edge(now)} wide.")
  expect on_distance(:harder, now, near, now).words
    .contains(" from {quoted_edge(near)} to {quoted_edge(now)}.")
}
