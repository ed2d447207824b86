// Pulping the casebook, in this tab or another.
import json
import test_tabs { css, open_tab, role }
import ./disputes { first_disputes }
import ./notices { not_pulped, notices }
import ./playing { expect_book, open_season, pulp, rule, saved_text, steam }
import ./secretaries { eventful, lenient_rulings, lenient_seasons, season_of }

with test_tabs

test "pulping has to be confirmed, and leaves nothing behind" {
  tab = open_season(season_of([:counts]))
  tab.click("The bowl counts")
  tab.click("Trophy")
  tab.click("Pulp the casebook")
  tab.click("Cancel")
  expect tab.count(css(".engraved")) == 1
  pulp(tab)
  expect tab.texts(css("h2")) == ["The Tea Tent"]
  expect not tab.is_visible("Sign the ruling")
  tab.reload()
  expect tab.texts(css("h2")) == ["The Tea Tent"]
}

test "nothing is pulped if another tab has changed the game since the question" {
  tab = open_season(lenient_rulings(1))
  other = open_tab("/")
  tab.click("Pulp the casebook")
  pulp(other)
  for fact in [steam, "The Vicar saw it", steam] { rule(other, "The bowl counts", [fact]) }
  tab.click("Pulp it")
  expect notices(tab) == [not_pulped]
  for one in [tab, other] { expect_book(one, 3, "The Mole") }

  pulp(tab)
  expect notices(tab) == []
  for one in [tab, other] { expect_book(one, 0, "The Tea Tent") }
}

test "nothing is pulped if another tab has only signed, only taken back or only stood again" {
  (rulings, clicks) = each(
    (1, ["The bowl counts", "The Vicar saw it", "Sign the ruling"][..]),
    (1, ["Take back No. 1", "Take it back"][..]),
    (12, ["Stand for another season"][..]),
  )
  tab = open_season(lenient_rulings(rulings))
  other = open_tab("/")
  for target in ["Trophy", "Pulp the casebook"] { tab.click(target) }
  for target in clicks { other.click(target) }
  elsewhere = saved_text(other)
  tab.click("Pulp it")
  expect notices(tab) == [not_pulped] and saved_text(tab) == elsewhere
  expect tab.texts(css("h2")) == ["The Quibbling Cup"]
}

test "an open dialog goes when another tab pulps the casebook" {
  tab = open_season(season_of([:dead]))
  tab.click("Overturn No. 1")
  other = open_tab("/")
  pulp(other)
  expect tab.texts(css("h2")) == ["The Tea Tent"]
}

test "whatever is on show from a later season goes when another tab pulps the casebook" {
  tab = open_season(lenient_seasons(2))
  for target in each(
    ["The Cannon (No. 14)"][..],
    ["Stand for another season", "Overturn No. 14"][..],
    ["Stand for another season", "Follow No. 14", "Sign the ruling"][..],
    ["Casebook", "The Cannon (No. 14)"][..],
    ["Trophy"][..],
  ) {
    tab.click(target)
  }

  // That tab may have gone on to sign something before this one hears.
  length = each(0, 1)
  tab.store(:unsent, "season", json.encode(season_of(eventful[..length])))
  expect not tab.is_visible(role(:alert)) and tab.count(css(".picked, .faded, .added")) == 0
  tab.click("Committee room")
  expect tab.texts(css("h2")) == [first_disputes[length].title]
}
