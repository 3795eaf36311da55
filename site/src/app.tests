import test_tabs { css, open_tab }
import ./lessons/lesson { Lesson }
import ./steps { turn_to }

with test_tabs

test "every passage fits a phone" {
  tab = open_tab("/")
  tab.resize(360, 740)
  for passage in Lesson.all {
    turn_to(tab, passage)
    expect not tab.overflows_horizontally(css("html"))
  }
}

test "clicking about at random breaks nothing" {
  set_time_limit(120s)
  tab = open_tab("/")
  tab.run_random_steps(80)
}
