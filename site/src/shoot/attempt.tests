import test_tabs { css, open_blank_tab }
import ../lessons/lesson { Lesson }
import ../rules/scene { Light }
import ../steps { choose_spot, drag, open_passage, place, push, shown, spot_of, turn_to, verdict }
import ./planning { checked, do_noon_sun, move_piece, open_brief, plan_card, plan_lamp, sheet_of }

with test_tabs

test "her plan and her own set are kept apart, and both outlast a reload" {
  tab = open_brief(:noon_sun)
  plan_lamp(tab, (-200, 350))
  turn_to(tab, :free)
  expect place(tab, "Window") == "33 cm left, 33 cm up"
  push(tab, "Window", "up", 2)
  tab.reload()
  turn_to(tab, :shoot)
  expect tab.name_of(css(".standing")) == "Window, still standing at center, 50 cm up"
  expect verdict(tab).starts_with("Try it | 0 moves") and tab.count(css(".planned")) == 1
  expect sheet_of(tab) == ["Lamp: 20 cm left, 35 cm up, 6 cm across"]
  for button in ["Move the stands", "Reset", "Next brief"] { tab.click(button) }
  turn_to(tab, :free)
  expect place(tab, "Window") == "33 cm left, 43 cm up"
  expect place(tab, "White card") == "38 cm right, 12 cm up"
}

test "her own set and the shoot each keep their own spot, and their own switched-off card" {
  tab = open_passage(:free)
  drag(tab, (380, 120), (450, 300))
  tab.click("Use the white card")
  choose_spot(tab, -400)
  turn_to(tab, :shoot)
  tab.click("Use the white card")
  expect place(tab, "White card") == "38 cm right, 12 cm up" and spot_of(tab) == "16 cm right"
  drag(tab, (380, 120), (-300, 200))
  tab.click("Use the white card")
  choose_spot(tab, 500)
  for (passage, card, spot) in [
    (Lesson.free, "45 cm right, 30 cm up", "40 cm left"),
    (Lesson.shoot, "30 cm left, 20 cm up", "50 cm right"),
  ] {
    turn_to(tab, passage)
    tab.click("Use the white card")
    expect place(tab, "White card") == card and spot_of(tab) == spot
  }
}

test "a brief starts afresh at its own spot, and forgets a card that was switched off" {
  tab = open_brief(:noon_sun)
  plan_card(tab, :black, (-400, 300))
  tab.click("Use the black card")
  choose_spot(tab, 500)
  tab.click("Reset")
  expect spot_of(tab) == "16 cm right"
  tab.click("Use the black card")
  expect place(tab, "Black card") == "21 cm left, 12 cm up"
  for spot in ["20 cm right", "20 cm left"] {
    tab.click("Next brief")
    expect spot_of(tab) == spot
  }
}

test "rereading, resetting another passage or reloading loses no part of the shoot" {
  set_time_limit(120s)
  tab = open_brief(:soft_and_matte)
  plan_card(tab, :white, (-400, 120))
  move_piece(tab, (-330, 330), (400, 400))
  plan_card(tab, :black, (200, 300))
  tab.click("Use the black card")
  drag(tab, (-400, 120), (-350, 120))
  choose_spot(tab, -555)
  left = tab.screen()
  for passage in Lesson.all.filter(it => it != :shoot) {
    turn_to(tab, passage)
    tab.click("Reset")
    turn_to(tab, :shoot)
    expect tab.screen() == left
  }

  tab.reload()
  turn_to(tab, :shoot)
  expect tab.screen() == left and checked(tab)[3] == "✗ 9% (was 0%)"
  tab.click("Use the black card")
  expect place(tab, "Black card") == "20 cm right, 30 cm up"
}

test "two tabs share one shoot, so neither undoes the other's move" {
  (first, second) = (open_brief(:noon_sun), open_brief(:noon_sun))
  do_noon_sun(first)
  choose_spot(second, -300)
  plan_card(second, :black, (500, 120))
  for tab in [first, second] {
    expect verdict(tab) == "Done | Done in 1 move. Ours took 1."
    expect sheet_of(tab) == ["Black card: 50 cm right, 12 cm up, 24 cm long, tilt 0°"]
  }
}

test "a move is the one on her sheet, even if another tab has just planned a different one" {
  tab = open_brief(:noon_sun)
  plan_lamp(tab, (-500, 200))
  other_plan = tab.stored(:local, "shoot")
  drag(tab, (-500, 200), (-200, 350))
  tab.store(:local, "shoot", other_plan, is_heard: false)
  tab.click("Move the stands")
  expect place(tab, "Lamp") == "20 cm left, 35 cm up"
}

test "with no room to save, the shoot still lasts while the page is open" {
  tab = open_brief(:noon_sun)
  tab.set_storage_full(true)
  do_noon_sun(tab)
  turn_to(tab, :spot)
  turn_to(tab, :shoot)
  expect verdict(tab) == "Done | Done in 1 move. Ours took 1."
  expect shown(tab, ".bests dd") == "1 move | Not yet | Not yet"
}

test "a saved shoot that the page couldn't have made gives way to the first brief" {
  set_time_limit(120s)
  saved = json.encode(afresh(:soft_and_matte))
  tab = open_blank_tab()
  for (text, title) in [
    (saved, "Soft and matte"),
    ("nonsense", "Noon sun"),
    (saved.replace(`"moves":0`, `"moves":-1`), "Noon sun"),
    // The camera has moved, and then the light is in the soup.
    (saved.replace(`"x":250`, `"x":260`), "Noon sun"),
    (saved.replace(`"x":-330,"y":330`, `"x":0,"y":90`), "Noon sun"),
  ] {
    tab.store(:local, "shoot", text)
    tab.visit("/")
    turn_to(tab, :shoot)
    expect shown(tab, ".task > p").starts_with(title)
  }
}

test "wherever she drags the light and a card, what's saved reads back the same" (
  light: Light,
  card: Card,
  shade: Shade,
) {
  var made = afresh(:noon_sun), wanted = copy made.shoot.plan
  placing.resize_light(edit wanted, light.size)
  placing.move(edit wanted, :light, light.center)
  made.shoot.replan(wanted)
  made.shoot.move_stands()
  placing.put_card(edit wanted, shade, card)
  made.shoot.replan(wanted)
  expect read_saved(json.encode(made)) == made
}
