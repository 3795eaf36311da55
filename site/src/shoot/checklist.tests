import test_tabs { css }
import ../steps { drag, place, shown, verdict }
import ./planning {
  checked, do_noon_sun, do_real_window, move_piece, open_brief, plan_card, plan_lamp, sheet_of,
}

with test_tabs

test "each brief names its marks" {
  tab = open_brief(:noon_sun)
  for (title, marks) in [
    (
      "Noon sun",
      "The bowl's edge, at most 4 cm | Glare on the soup, 3 to 5 cm | Light on the soup, at least 70%",
    ),
    (
      "Soft and matte",
      "The bowl's edge, at least 25 cm | Glare on the soup, none | Light on the soup, at least 55% | Light in the shadow, at least 10%",
    ),
    (
      "The real window",
      "Glare on the soup, 1 to 6 cm | Light on the soup, at least 50% | Light in the shadow, at least 8%",
    ),
  ] {
    expect shown(tab, ".task > p").starts_with(title)
    expect shown(tab, "#checklist .mark") == "{marks} | Clear shot, no soup hidden"
    tab.click("Next brief")
  }
}

test "a planned lamp changes no figure, and moving it meets \"Noon sun\"" {
  tab = open_brief(:noon_sun)
  for is_planned in [false, true] {
    if is_planned { plan_lamp(tab, (-200, 350)) }
    expect sheet_of(tab).join("")
      == if is_planned { "Lamp: 20 cm left, 35 cm up, 6 cm across" } else { "" }
    expect checked(tab) == ["✗ 15 cm", "✗ 0 cm", "97%", "0 cm"]
    expect verdict(tab) == "Try it | 0 moves so far, with 2 of 4 marks met."
  }

  tab.click("Move the stands")
  expect checked(tab) == ["4 cm (was 15 cm)", "5 cm (was 0 cm)", "79% (was 97%)", "0 cm"]
  expect sheet_of(tab).is_empty() and verdict(tab) == "Done | Done in 1 move. Ours took 1."

  // A plan that would spoil it hasn't yet.
  drag(tab, (-200, 350), (-500, 200))
  expect checked(tab) == ["4 cm (was 15 cm)", "5 cm (was 0 cm)", "79% (was 97%)", "0 cm"]
  expect verdict(tab) == "Done | Done in 1 move. Ours took 1."
}

test "an edge that's cut short isn't crisp, and 69% isn't 70%" {
  tab = open_brief(:noon_sun)
  do_noon_sun(tab)
  tab.click("Reset")
  expect checked(tab) == ["✗ 15 cm", "✗ 0 cm", "97%", "0 cm"]
  plan_lamp(tab, (-500, 200))
  tab.click("Move the stands")
  expect checked(tab)[0] == "✗ 0 cm or more (was 15 cm)"
  move_piece(tab, (-500, 200), (-350, 450))
  expect checked(tab).map(it => it.cut_text(" (").0) == ["3 cm", "4.5 cm", "✗ 69%", "0 cm"]
  expect verdict(tab) == "Try it | 2 moves so far, with 3 of 4 marks met."
  move_piece(tab, (-350, 450), (-340, 450))
  expect checked(tab)[2] == "70% (was 69%)"
  expect verdict(tab) == "Done | Done in 3 moves. Ours took 1."
}

test "the edge is the bowl's own, and the shadow needs the card nearer" {
  tab = open_brief(:soft_and_matte)
  expect checked(tab) == ["35 cm or more", "✗ 10 cm", "55%", "✗ 0%", "0 cm"]
  plan_card(tab, :white, (-400, 120))
  drag(tab, (-330, 330), (400, 400))
  expect sheet_of(tab) == [
    "Window: 40 cm right, 40 cm up, 30 cm across",
    "White card: 40 cm left, 12 cm up, 24 cm long, tilt 0°",
  ]
  tab.click("Move the stands")
  expect checked(tab)
    == ["26.5 cm (was 35 cm or more)", "0 cm (was 10 cm)", "58% (was 55%)", "✗ 9% (was 0%)", "0 cm"]
  expect shown(tab, "#soft-edge") == "14.5 cm or more"
  expect verdict(tab) == "Try it | 2 moves so far, with 4 of 5 marks met."
  move_piece(tab, (-400, 120), (-350, 120))
  expect checked(tab) == ["26.5 cm", "0 cm", "59% (was 58%)", "12% (was 9%)", "0 cm"]
  expect verdict(tab) == "Done | Done in 3 moves. Ours took 2."
}

test "no shadow isn't a filled one, and hiding the soup isn't a way to lose the glare" {
  tab = open_brief(:soft_and_matte)
  move_piece(tab, (-330, 330), (0, 500))
  expect checked(tab)[3] == "✗ No shadow (was 0%)"
  move_piece(tab, (0, 500), (250, 350))
  expect checked(tab)[1].starts_with("0 cm") and checked(tab)[4] == "✗ 23.5 cm (was 0 cm)"
}

test "a later move can spoil a brief that was met, and a plan that comes to nothing is free" {
  tab = open_brief(:real_window)
  expect checked(tab) == ["✗ 18 cm", "69%", "✗ 0%", "0 cm"]
  do_real_window(tab)
  expect checked(tab) == ["5 cm (was 18 cm)", "54% (was 69%)", "11% (was 0%)", "0 cm"]
  expect verdict(tab) == "Done | Done in 2 moves. Ours took 2."
  move_piece(tab, (-300, 120), (-250, 120))
  expect checked(tab)[3] == "✗ 11 cm (was 0 cm)"
  after = verdict(tab)
  expect after.starts_with("Try it | 3 moves so far")

  figures = shown(tab, ".figures dd")
  tab.click("Use the black card")
  expect sheet_of(tab) == ["Black card: take it away"]
  expect tab.count(css(".standing .board-black")) == 1 and shown(tab, ".figures dd") == figures
  tab.click("Use the black card")
  expect sheet_of(tab).is_empty()
  tab.press_in("White card", "left")
  expect sheet_of(tab) == ["White card: 26 cm left, 12 cm up, 24 cm long, tilt 0°"]
  tab.press("right")
  expect sheet_of(tab).is_empty()
  tab.press("right")
  tab.click("Discard the plan")
  expect place(tab, "White card") == "25 cm left, 12 cm up" and verdict(tab) == after
}

test "the next brief opens afresh, and the first follows the third" {
  tab = open_brief(:noon_sun)
  do_noon_sun(tab)
  plan_card(tab, :white, (300, 300))
  for _ in 0..3 {
    tab.click("Next brief")
    expect verdict(tab).starts_with("Try it | 0 moves") and sheet_of(tab).is_empty()
    expect tab.count(css(".board")) == 0 and not shown(tab, "#checklist").contains("was")
  }

  expect checked(tab) == ["✗ 15 cm", "✗ 0 cm", "97%", "0 cm"]
}
