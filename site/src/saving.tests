// Saving the game, when the storage is full or another tab is open.
import test_tabs { css, open_tab }
import ./notices { not_pulped, notices }
import ./playing { expect_book, open_season, pulp, rule, saved_text, steam }
import ./secretaries { lenient_rulings }

with test_tabs

test "nothing is pulped if another tab has changed the game since the question" {
  tab = open_season(lenient_rulings(1))
  other = open_tab("/")
  tab.click("Pulp the casebook")
  pulp(other)
  for fact in [steam, "The Vicar saw it", steam] { rule(other, "The bowl counts", [fact]) }
  tab.click("Pulp it")
  expect notices(tab) == [not_pulped]
  for one in [tab, other] { expect_book(one, 3, "The Mole") }

  pulp(tab)
  expect notices(tab) == []
  for one in [tab, other] { expect_book(one, 0, "The Tea Tent") }
}

test "nor if it has only signed, only taken back or only stood again" {
  (rulings, clicks) = each(
    (1, ["The bowl counts", "The Vicar saw it", "Sign the ruling"][..]),
    (1, ["Take back No. 1", "Take it back"][..]),
    (12, ["Stand for another season"][..]),
  )
  tab = open_season(lenient_rulings(rulings))
  other = open_tab("/")
  for target in ["Trophy", "Pulp the casebook"] { tab.click(target) }
  for target in clicks { other.click(target) }
  elsewhere = saved_text(other)
  tab.click("Pulp it")
  expect notices(tab) == [not_pulped] and saved_text(tab) == elsewhere
  expect tab.texts(css("h2")) == ["The Quibbling Cup"]
}

test "a save with more in it than this release reads is opened, and kept when it's replaced" {
  later = `[{"verdict":"dead","deciding":["tea"],"dissent":"Hmph"}]`
  tab = open_tab("/")
  tab.store(:unsent, "season", later)
  for _ in 0..2 { rule(tab, "The bowl is dead", ["It left the green"]) }
  expect notices(tab) == [] and tab.stored(:unsent, "season.replaced") == later
}
