import test_tabs { css, open_tab }
import ./disputes { first_disputes }
import ./facts { Verdict }
import ./playing { at_the_drainpipe, open_season, overturn, rule, sign_and_move_on }
import ./secretaries { eventful, season_of }

with test_tabs

test "the reach counts what the draft reopens, once each, and then what's still waiting" {
  tab = at_the_drainpipe()
  tab.click("The bowl is dead")
  tab.click("It left the green")
  if each(false, true) { overturn(tab, 2) }
  overturn(tab, 1)
  expect tab.texts(css(".advice"))
    == ["As worded, this binds 0 of the 9 new disputes still to come, and 2 of the 2 rehearings."]

  sign_and_move_on(tab)
  tab.click("The bowl is dead")
  tab.click("The tea suffered")
  expect tab.texts(css(".advice"))
    == ["As worded, this binds 0 of the 9 new disputes still to come, and 1 of the 1 rehearing."]
}

test "the reach counts a rehearing that the draft doesn't bind" {
  tab = open_tab("/")
  rule(tab, "The bowl counts", ["The Vicar saw it"])
  tab.click("The bowl is dead")
  tab.click("It left the green")
  overturn(tab, 1)
  expect tab.texts(css(".advice"))
    == ["As worded, this binds 0 of the 10 new disputes still to come, and 0 of the 1 rehearing."]
}

test "with no new disputes left, the reach is of the rehearings alone" {
  tab = open_tab("/")
  for dispute in first_disputes[..11] {
    rule(tab, "The bowl is dead", dispute.facts_for(:dead).map(fact => fact.label))
  }

  tab.click("The bowl counts")
  for fact in first_disputes[11].facts_for(:counts) {
    if fact != :vicar { tab.click(fact.label) }
  }

  overturn(tab, 11)
  expect tab.texts(css(".advice")) == ["As worded, this binds 1 of the 1 rehearing still to come."]
}

test "with nothing left to hear, the draft says so" {
  tab = open_season(season_of(List.filled(11, Verdict.dead)))
  tab.click("Follow No. 1")
  expect tab.texts(css(".advice")) == ["There are no new disputes left for this to bind."]
}

test "a rehearing's reach counts the other rehearing apart" {
  tab = open_season(season_of(eventful[..3]))
  tab.click("Follow No. 3")
  expect tab.is_visible(
    "As worded, this binds 0 of the 9 new disputes still to come, and 1 of the 1 rehearing."
  )
}

test "a draft that binds a reopened dispute doesn't say that it binds none of those to come" {
  tab = open_season(season_of(eventful[..3]))
  tab.click("Follow No. 3")
  advice = tab.texts(css(".advice"))
  sign_and_move_on(tab)
  expect tab.has_text(
    css(".position"),
    "You are bound by The Drainpipe (No. 3) and The Tea Tent (No. 4)",
  )
  expect advice
    == ["As worded, this binds 0 of the 9 new disputes still to come, and 1 of the 1 rehearing."]
}

test "the reach counts the second season's new disputes" {
  tab = open_season(season_of(List.filled(12, Verdict.dead)))
  tab.click("Stand for another season")
  tab.click("The bowl is dead")
  tab.click("It left the green")
  expect tab.texts(css(".advice"))
    == ["As worded, this binds 1 of the 5 new disputes still to come."]
}
