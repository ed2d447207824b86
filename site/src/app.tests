// The whole page, under clicks that nobody meant.
import test_tabs { css, open_tab }
import ./playing { open_season }
import ./secretaries { eventful, lenient_seasons, season_of }

with test_tabs

test "a double click signs once" {
  tab = open_tab("/")
  tab.click("The bowl counts")
  tab.click("The Vicar saw it")
  tab.double_click("Sign the ruling")
  tab.click("Casebook")
  expect tab.count(css(".entry")) == 1
}

test "clicking at random in the middle of a season breaks nothing" {
  set_time_limit(120s)
  tab = open_season(season_of(eventful[..each(2, 4, 8)]))
  tab.run_random_steps(150)
}

test "clicking at random from a general meeting on breaks nothing" {
  set_time_limit(120s)
  tab = open_season(lenient_seasons(each(1, 4)))
  tab.run_random_steps(100)
}
