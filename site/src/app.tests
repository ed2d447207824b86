// The whole page, as a newcomer would play it, and under clicks that nobody meant.
import test_tabs { css, open_tab }
import ./playing { open_season }
import ./secretaries { eventful, lenient_seasons, season_of }

with test_tabs

test "README.md's first ruling is cited back, and then binds" {
  tab = open_tab("/")
  for target in ["The bowl counts", "The Vicar saw it", "Sign the ruling"] { tab.click(target) }
  expect tab.texts(css("h2")) == ["Mrs Pargeter takes the Opening Singles"]
  expect tab.is_visible(
    "The bowl counts because the Vicar saw it, even though it left the green and the tea suffered."
  )

  tab.click("Next business")
  expect tab.texts(css("[aria-label='Lady Thrupp'] .citation h4")) == ["The Tea Tent (No. 1)"]
  expect tab.texts(css(".force")) == ["Arguable"]

  for target in ["Follow No. 1", "Sign the ruling", "Next business"] { tab.click(target) }
  expect tab.is_visible(
    "You are bound by The Tea Tent (No. 1) and The Spaniel (No. 2) to find for Major Blount, who knows it."
  )
}

test "a double click signs once" {
  tab = open_tab("/")
  tab.click("The bowl counts")
  tab.click("The Vicar saw it")
  tab.double_click("Sign the ruling")
  tab.click("Casebook")
  expect tab.count(css(".entry")) == 1
}

test "clicking at random in the middle of a season breaks nothing" {
  set_time_limit(120s)
  tab = open_season(season_of(eventful[..each(2, 4, 8)]))
  tab.run_random_steps(150)
}

test "clicking at random from a general meeting on breaks nothing" {
  set_time_limit(120s)
  tab = open_season(lenient_seasons(each(1, 4)))
  tab.run_random_steps(100)
}
