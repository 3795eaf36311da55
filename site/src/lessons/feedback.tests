import test_tabs { BrowserTab, css, open_tab }
import ../rules/geometry { Point }
import ../rules/placing
import ../rules/scene { Card, Light, Scene }
import ../rules/sight { Sight }
import ../steady { longest_replies }
import ../steps { choose_spot, drag, open_passage, place, push, reply, shown, status, verdict }
import ../wording { centimeters }
import ./lesson { Lesson }

test "the window stays put until she has answered, and then shows whether she was right"
    with test_tabs {
  tab = open_passage(:distance)
  for (answer, opening) in [
    ("Softer", "In fact it's harder."),
    ("Harder", "Harder, as you said."),
  ] {
    expect tab.count(css(".movable, .example")) == 0
    tab.click(answer)
    expect status(tab) == "Try it" and tab.count(css(".movable, .example")) == 2
    drag(tab, (-190, 310), (-380, 530))

    // The end samples' lines past the rim land at 223 and 489, with 1 cm more of soft edge on the
    // left. From the outline they land at 224 and 320.
    expect reply(tab).starts_with("{opening} The soft edge went from 27.5 cm to 10 cm.")
    tab.click("Reset")
  }
}

test "an answer of \"The same\" is put right, and the task is still done" with test_tabs {
  tab = open_passage(:distance)
  tab.click("The same")
  drag(tab, (-190, 310), (-380, 530))
  expect status(tab) == "Done"
  expect reply(tab)
    == "In fact it's harder. The soft edge went from 27.5 cm to 10 cm. From further away, the same window looks smaller."
}

test "nothing gives the lamp's place away until it's switched on" with test_tabs {
  tab = open_passage(:lamp)
  push(tab, "Lamp", "left", 10)
  push(tab, "Lamp", "down", 4)
  clues = css(".wedge, .glare-marks, #glare, #direct-glow, #strip")
  expect tab.count(clues) == 0 and status(tab) == "Guess first"
  tab.click("Switch it on")
  expect tab.count(clues) == 5
  expect verdict(tab).starts_with("Done | You guessed right.")
  tab.click("New setup")
  expect tab.count(clues) == 0
}

test "a lamp that missed can be moved, but the guess is still a miss" with test_tabs {
  tab = open_passage(:lamp)
  tab.click("Switch it on")
  expect verdict(tab).starts_with("Try it | Your guess missed.")
  push(tab, "Lamp", "left", 10)
  push(tab, "Lamp", "down", 4)
  expect verdict(tab).starts_with("Done | Your guess missed.")
}

test "the strip shows the white card's fill only once the guess is made" with test_tabs {
  tab = open_passage(:white_card)
  push(tab, "White card", "left", 2)
  push(tab, "White card", "down", 8)
  expect place(tab, "White card") == "45 cm right, 12 cm up"
  expect shown(tab, ".cursor text") == "0%" and tab.count(css(".fill-ray, .example")) == 0
  expect tab.attribute(css(".area-fill"), "points") == tab.attribute(css(".area-direct"), "points")

  // These figures were worked out separately, by sweeping 1,500 directions from each spot.
  tab.click("Put the card there")
  expect shown(tab, ".cursor text") == "6%"
  expect tab.attribute(css(".area-fill"), "points") != tab.attribute(css(".area-direct"), "points")
  expect verdict(tab)
    == "Try it | Your guess lit the shadow to 7%. Ours, at the dashed outline, gets 16%."
  push(tab, "White card", "left", 3)
  tab.type("White card's tilt", "-15")
  expect verdict(tab).starts_with("Done | Your guess lit the shadow to 7%, and now it's at 16%.")
}

test "each new setup asks for a guess of its own, and the first follows the last" with test_tabs {
  tab = open_passage(:white_card)
  for (from, to, outcome, percent) in [
    ((200, 500), (-300, 120), "Try it", 7),
    ((-520, 120), (300, 120), "Done", 13),
  ] {
    tab.click("New setup")
    drag(tab, from, to)
    tab.click("Put the card there")
    expect verdict(tab)
      == "{outcome} | Your guess lit the shadow to {percent}%. Ours, at the dashed outline, gets 15%."
  }

  tab.click("New setup")
  expect status(tab) == "Guess first" and place(tab, "White card") == "55 cm right, 48 cm up"
}

test "each of our own cards does the task, and none of the starting ones does" {
  for setup in Lesson.white_card.setups() {
    bare = Survey(Scene { ..setup.set, white_card: none })
    example = Survey(setup.example else panic("each has an example"))
    expect on_white_card(example, example, bare, example).is_done
    expect not on_white_card(example, Survey(setup.set), bare, example).is_done
  }
}

test "a white card that hides or darkens the soup is pointed out" {
  bare = Survey(Scene { ..Lesson.white_card.setups()[0].set, white_card: none })
  overhead = Card { center: Point(100, 400), tilt: 90, length: 200 }
  hiding = Survey(Scene { ..bare.set(), white_card: overhead })
  expect on_white_card(hiding, hiding, bare, bare).words
    .ends_with("The card is between the camera and the soup.")

  before_window = Card { center: Point(-200, 120), length: 240 }
  shading = Survey(Scene { ..bare.set(), white_card: before_window })
  expect on_white_card(shading, shading, bare, bare).words.ends_with("darkening the soup.")
}

test "a camera that's behind the window is told so" with test_tabs {
  tab = open_passage(:shine)
  drag(tab, (120, 560), (-550, 450))
  expect verdict(tab) == "Try it | The window is between the camera and the soup."
}

test "a lamp that glares from inside the shot is a miss, and has to be moved out" with test_tabs {
  tab = open_passage(:lamp)
  tab.click("New setup")
  drag(tab, (-480, 280), (-60, 400))
  tab.click("Switch it on")
  expect verdict(tab) == "Try it | Your guess missed. The lamp is between the camera and the soup."
  expect shown(tab, "#glare") == "3.5 cm"
  drag(tab, (-60, 400), (0, 400))
  expect verdict(tab).starts_with("Done | Your guess missed. From here it glares on 4 cm of soup.")
}

test "a soft edge that runs off the table is quoted as that, and judged by its number"
    with test_tabs {
  tab = open_passage(:size)
  tab.type("Size of the light", "300")
  drag(tab, (-300, 420), (-500, 200))
  expect verdict(tab) == "Try it | The soft edge is 18.5 cm or more wide."
  drag(tab, (-500, 200), (-330, 330))
  expect verdict(tab).starts_with("Done | The soft edge is 35 cm or more wide.")
}

// The soft edge as a sentence should give it. It's cut short if the light faces either end of the
// table, and some of it doesn't get there.
fn quoted_edge(survey: Survey) -> Text {
  light = survey.set().light
  is_cut_short = [Point(-600, 0), Point(600, 0)].any(end => {
    light.faces(end) and Sight(survey.meter.tracer, end).blocked > 0
  })

  "{centimeters(survey.width_of(:soft_edge))}{if is_cut_short { " or more" } else { "" }}"
}

test "every sentence that quotes a width says if the table's end cuts it short" (
  first: Scene,
  second: Scene,
) {
  (near, now) = (Survey(placing.settled(first)), Survey(placing.settled(second)))
  expect on_size(now).words.contains(" is {quoted_edge(now)} wide.")
  expect on_distance(:harder, now, near, now).words
    .contains(" from {quoted_edge(near)} to {quoted_edge(now)}.")
}

// The tests below try each task at the last step short of its mark, and at the first that meets it.

fn task_of(tab: BrowserTab) -> Text { shown(tab, ".task p:first-of-type") }

test "about half of the window is from 11 to 13 of its samples" with test_tabs {
  tab = open_tab("/")
  for (x, opening) in [
    (340, "Try it | This spot sees 10 of 24."),
    (345, "Done | This spot sees 11 of 24."),
    (380, "Done | This spot sees 13 of 24."),
    (385, "Try it | This spot sees 14 of 24."),
  ] {
    choose_spot(tab, x)
    expect verdict(tab).starts_with(opening)
  }
}

test "the soft edge has to be as wide as the task says" with test_tabs {
  tab = open_passage(:size)
  expect task_of(tab).ends_with(" until the soft edge is 25 cm wide.")
  tab.type("Size of the light", "370")
  expect verdict(tab) == "Try it | The soft edge is 24.5 cm wide."
  tab.type("Size of the light", "375")
  expect verdict(tab).starts_with("Done | The soft edge is 25 cm wide.")
}

test "the window has to be within 4 cm of its outline" with test_tabs {
  tab = open_passage(:distance)
  tab.click("Harder")
  drag(tab, (-190, 310), (-380, 480))
  expect verdict(tab) == "Try it | Now find out. Drag the window back to the dashed outline."
  drag(tab, (-380, 480), (-380, 490))
  expect verdict(tab).starts_with("Done | Harder, as you said.")
}

test "those 4 cm are the same in every direction, and whatever she answered" {
  setup = Lesson.distance.setups()[0]
  (near, far) = (Survey(setup.set), Survey(setup.example else panic("it has an outline")))
  (dx, dy) = each((40, 0), (40, 1), (0, 40), (1, 40), (24, 32), (28, 28), (28, 29))
  var set = copy setup.set
  set.light.center = Point(-380 + dx * each(-1, 1), 530 + dy * each(-1, 1))
  now = Survey(set)
  for answer in Answer.all {
    expect on_distance(answer, now, near, far).is_done == (dx * dx + dy * dy <= 40 * 40)
  }
}

test "as much of the soup has to shine as the task says" with test_tabs {
  tab = open_passage(:shine)
  expect task_of(tab) == "Drag the camera until 5 cm of the soup shines."
  drag(tab, (120, 560), (300, 500))
  expect verdict(tab) == "Try it | 4.5 cm of soup shines. Keep going."
  drag(tab, (300, 500), (360, 560))
  expect verdict(tab).starts_with("Done | 5 cm of soup shines.")
}

test "no amount of shine will do while the light hides some soup" {
  set = Scene { light: Light { center: Point(-150, 400), size: 250 }, camera: Point(-10, 590) }
  now = Survey(set)
  expect now.glare_width() >= 50 and now.width_in_view() < 235
  expect on_shine(now)
    == Feedback { is_done: false, words: "The window is between the camera and the soup." }
}

test "one spot of glare is enough from the lamp, and one hidden spot is too many" {
  for (center, glare, in_view, is_done, opening) in [
    (Point(560, 600), 0, 235, false, "Your guess missed. Move the lamp"),
    (Point(410, 600), 5, 235, true, "You guessed right. From here"),
    (Point(-80, 510), 20, 230, false, "Your guess missed. The lamp is between"),
    (Point(-160, 360), 0, 230, false, "Your guess missed. The lamp is between"),
  ] {
    var set = Lesson.lamp.setups()[1].set
    set.light.center = center
    now = Survey(set)
    expect (now.glare_width(), now.width_in_view()) == (glare, in_view)
    expect on_lamp(now, now).is_done == is_done and on_lamp(now, now).words.starts_with(opening)
  }
}

test "a right guess doesn't count once the lamp is moved into the shot" with test_tabs {
  tab = open_passage(:lamp)
  tab.click("New setup")
  drag(tab, (-480, 280), (0, 400))
  tab.click("Switch it on")
  drag(tab, (0, 400), (-60, 400))
  expect verdict(tab) == "Try it | You guessed right. The lamp is between the camera and the soup."
}

test "the black card has to take all the glare, and leave the light that the task says"
    with test_tabs {
  tab = open_passage(:black_card)
  expect task_of(tab).ends_with(" all the glare, but keep the light on the soup at 45% or more.")
  var at = (-520, 120)
  for (to, opening) in [
    ((-240, 170), "Try it | 0.5 cm of soup still glares."),
    ((-240, 180), "Done | The glare is gone, and the soup still reads 52%."),
    ((-170, 150), "Try it | The glare is gone, but the soup is down to 44%."),
    ((-150, 120), "Done | The glare is gone, and the soup still reads 45%."),
    ((350, 130), "Try it | The card is between the camera and the soup."),  // It hides one spot.
  ] {
    drag(tab, at, to)
    at = to
    expect verdict(tab).starts_with(opening)
  }
}

test "the white card has to fill the shadow as far as the task says" with test_tabs {
  tab = open_passage(:white_card)
  expect task_of(tab).contains(" to an average of 12%, without hiding or darkening the soup?")
  drag(tab, (550, 480), (370, 120))
  tab.click("Put the card there")
  expect verdict(tab).starts_with("Try it | Your guess lit the shadow to 11%. Ours")
  drag(tab, (370, 120), (350, 120))
  expect verdict(tab).starts_with("Done | Your guess lit the shadow to 11%, and now it's at 12%.")
}

test "the white card may not hide one spot of soup, or take one percent of its light" {
  bare = Survey(Scene { ..Lesson.white_card.setups()[0].set, white_card: none })
  tall = Card { center: Point(280, 240), tilt: -60, length: 400 }
  hiding = Survey(Scene { ..bare.set(), white_card: tall })
  expect hiding.percent_in_shadow_of(bare) >= 12
  expect hiding.width_in_view() == bare.width_in_view() - 5
  expect not on_white_card(hiding, hiding, bare, bare).is_done

  leaning = Card { center: Point(-40, 320), tilt: 30, length: 240 }
  shading = Survey(Scene { ..bare.set(), white_card: leaning })
  expect shading.soup_percent() == bare.soup_percent() - 1
  expect on_white_card(shading, shading, bare, bare).words.ends_with("darkening the soup.")

  // A card that makes no difference to the soup isn't blamed.
  expect on_white_card(bare, bare, bare, bare).words.ends_with("gets 0%.")
}

test "no passage says more than its task keeps room for" (first: Scene, second: Scene) {
  (guess, now) = (Survey(placing.settled(first)), Survey(placing.settled(second)))
  setup = Lesson.distance.setups()[0]
  (near, far) = (Survey(setup.set), Survey(setup.example else panic("it has an outline")))
  for (passage, said) in [
    (Lesson.spot, on_spot(now.readings[survey.nearest_spot(first.camera.x)])),
    (Lesson.size, on_size(now)),
    (Lesson.distance, on_distance(:same, now, near, far)),
    (Lesson.shine, on_shine(now)),
    (Lesson.lamp, on_lamp(guess, now)),
    (Lesson.black_card, on_black_card(now, guess)),
    (Lesson.white_card, on_white_card(guess, now, now, guess)),
    (Lesson.shoot, on_shoot(:soft_and_matte, Figures(now.set()), 99)),
  ] {
    expect longest_replies(passage).any(room => room.words().size >= said.words.size)
  }
}
