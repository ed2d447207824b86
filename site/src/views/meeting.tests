import test_tabs { css, open_tab }
import ../disputes { first_disputes }
import ../facts { Verdict }
import ../playing { open_season, rule }
import ../secretaries { eventful, season_of }

with test_tabs

test "a whole season, played on the page, ends in the general meeting" {
  tab = open_tab("/")
  for dispute in first_disputes {
    rule(tab, "The bowl is dead", [dispute.facts_for(:dead)[0].label])
  }

  // Seven bowls died for leaving the green, three for an animal and two for the tea, and all but
  // the first of each kind followed another.
  expect tab.texts(css("h2")) == ["The Undertaker"]
  expect tab.texts(css(".record dd")) == ["12", "9", "0", "0"]
  expect tab.has_text(css(".aside"), "6 later results rest on The Tea Tent (No. 1)")
  tab.click("Read the casebook")
  expect tab.count(css(".entry")) == 12
}

test "the record counts reheard disputes, distinctions and overturnings" {
  tab = open_season(season_of(eventful[..7] + List.filled(8, Verdict.counts) + [Verdict.dead]))
  expect tab.texts(css("h2")) == ["The Reformer"]

  // Nos. 4, 6 and 7 followed another, as did the Tortoise, the Sprinkler and the Brook.
  expect tab.texts(css(".record dd")) == ["16", "6", "1", "3"]
}
