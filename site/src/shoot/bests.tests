import test_tabs { BrowserTab, open_blank_tab }
import ../steps { shown, turn_to, verdict }
import ./planning { do_noon_sun, do_real_window, move_piece, open_brief, plan_card, plan_lamp }

with test_tabs

fn bests(tab: BrowserTab) -> Text { shown(tab, ".bests dd") }
fn ticked(tab: BrowserTab) -> Text { shown(tab, ".finished + span") }

// The first two moves miss the brief, and the third meets it.
fn do_noon_sun_slowly(tab: BrowserTab) {
  plan_lamp(tab, (-500, 200))
  tab.click("Move the stands")
  move_piece(tab, (-500, 200), (-350, 450))
  move_piece(tab, (-350, 450), (-340, 450))
  expect verdict(tab) == "Done | Done in 3 moves. Ours took 1."
}

test "her best is the fewest moves that met the brief, and Reset keeps it" {
  tab = open_brief(:noon_sun)
  expect bests(tab) == "Not yet | Not yet | Not yet"
  do_noon_sun_slowly(tab)
  expect bests(tab) == "3 moves | Not yet | Not yet"
  tab.click("Reset")
  do_noon_sun(tab)
  expect bests(tab) == "1 move | Not yet | Not yet"
  tab.click("Reset")
  do_noon_sun_slowly(tab)
  expect bests(tab) == "1 move | Not yet | Not yet"
}

test "the passage is finished once all three briefs have been done, and stays so" {
  set_time_limit(120s)
  tab = open_brief(:noon_sun)
  do_noon_sun(tab)
  tab.click("Next brief")
  plan_card(tab, :white, (-400, 120))
  move_piece(tab, (-330, 330), (400, 400))
  move_piece(tab, (-400, 120), (-350, 120))
  tab.click("Next brief")
  expect bests(tab) == "1 move | 3 moves | Not yet" and ticked(tab) == ""
  do_real_window(tab)
  move_piece(tab, (-300, 120), (-250, 120))
  expect ticked(tab) == "9. The shoot, done"
  tab.click("Next brief")
  tab.reload()
  expect ticked(tab) == "9. The shoot, done"
  turn_to(tab, :shoot)
  expect bests(tab) == "1 move | 3 moves | 2 moves"
}

test "a best that another tab has just saved isn't lost" {
  tab = open_brief(:noon_sun)
  tab.store(:local, "fewest-moves", `{"moves": {"real_window": 2}}`, is_heard: false)
  do_noon_sun(tab)
  expect bests(tab) == "1 move | Not yet | 2 moves"
}

test "her progress from before the shoot is untouched, and bests that can't be read count as none" {
  tab = open_blank_tab()
  tab.store(:local, "finished-passages", `{"names":["size"]}`)
  tab.store(:local, "fewest-moves", "nonsense")
  tab.visit("/")
  turn_to(tab, :shoot)
  do_noon_sun(tab)
  expect bests(tab) == "1 move | Not yet | Not yet"
  expect ticked(tab) == "2. Big light, soft shadow, done"
  expect tab.stored(:local, "finished-passages") == `{"names":["size"]}`
}
