import test_tabs { css, open_blank_tab }
import ../steps { open_passage, shown, status, turn_to }

with test_tabs

test "a finished task stays ticked after a reset and a reload, and no other is" {
  tab = open_passage(:size)
  tab.type("Size of the light", "400")
  tab.click("Reset")
  tab.type("Size of the light", "400")
  for passage in Lesson.all { turn_to(tab, passage) }
  tab.reload()
  expect shown(tab, ".finished + span") == "2. Big light, soft shadow, done"
}

test "saved progress that can't be read counts as none" {
  tab = open_blank_tab()
  tab.store(:local, "finished-passages", "nonsense")
  tab.visit("/")
  expect status(tab) == "Try it" and tab.count(css(".finished")) == 0
}
