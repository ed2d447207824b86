import json
import test_tabs { BrowserTab, css, open_tab }
import ./playing { at_the_drainpipe, marked_facts, pulp, rule, saved_text }
import ./secretaries { season_of }

with test_tabs

test "the draft follows the marks, and can't be signed without one" {
  tab = open_tab("/")
  tab.click("The bowl counts")
  expect tab.is_disabled("Sign the ruling")
  tab.click("It arrived under its own steam")

  // Those are the Drainpipe and the Sprinkler, and the Vicar only saw the first.
  expect tab.is_visible("As worded, this binds 2 of the 11 new disputes still to come.")
  tab.click("The Vicar saw it")
  expect tab.is_visible("As worded, this binds 1 of the 11 new disputes still to come.")
  tab.click("It arrived under its own steam")
  expect tab.texts(css(".wording")) == [
    "The bowl counts because the Vicar saw it, even though it left the green and the tea suffered.",
  ]
  tab.click("The Vicar saw it")
  expect tab.is_disabled("Sign the ruling")
}

test "each side has its own marks, and choosing a side again keeps them" {
  tab = open_tab("/")
  tab.click("The bowl counts")
  tab.click("The Vicar saw it")
  tab.click("The bowl counts")
  expect tab.is_checked("The Vicar saw it")
  tab.click("The bowl is dead")
  expect tab.texts(css(".wording")) == ["The bowl is dead because…"]
  tab.click("The bowl counts")
  expect tab.is_checked("The Vicar saw it")
}

// Drafts a dead bowl that overturns No. 1, and then looks at the other verdict.
fn with_both_drafts() -> BrowserTab {
  tab = at_the_drainpipe()
  tab.click("The bowl is dead")
  tab.click("It left the green")
  playing.overturn(tab, 1)
  tab.click("The bowl counts")
  tab.click("The shot was called")
  tab
}

test "a look at the other verdict leaves the draft as it was" {
  tab = with_both_drafts()
  expect tab.texts(css(".answer")) == ["Followed.", "Followed."]
  expect tab.texts(css(".advice"))
    == ["As worded, this binds 0 of the 9 new disputes still to come."]

  tab.click("The bowl is dead")
  expect tab.is_checked("It left the green")
  expect tab.texts(css("#citation-0 .answer")) == ["Overturned when you sign."]
  expect not tab.is_disabled("Sign the ruling")
}

test "signing enters just the draft on show, and the next hearing starts with neither" {
  tab = with_both_drafts()
  tab.click("The bowl is dead")
  tab.click("The bowl counts")
  tab.click("Sign the ruling")
  expect tab.texts(css(".holding"))
    == ["The bowl counts because the shot was called, even though it left the green."]
  tab.click("Casebook")
  expect tab.is_visible("3 rulings, with 3 still in force.")

  tab.click("Committee room")
  tab.click("Next business")
  expect tab.texts(css("h2")) == ["The Mole"]
  expect_no_drafts(tab)
}

test "a card's button that changes sides adds to that side's draft" {
  tab = at_the_drainpipe()
  tab.click("The bowl counts")
  tab.click("The shot was called")
  tab.click("The bowl is dead")
  tab.click("Follow No. 1")
  expect marked_facts(tab) == ["The Vicar saw it", "The shot was called"]
}

test "both drafts go when the casebook is pulped" {
  tab = with_both_drafts()
  pulp(tab)
  expect_no_drafts(tab)
}

test "both drafts go when another tab moves the season on, even if this one only hears on signing" {
  tab = with_both_drafts()
  if each(true, false) {
    rule(open_tab("/"), "The bowl counts", ["The Vicar saw it"])
  } else {
    tab.store(:unsent, "season", "[]", is_heard: false)
    tab.click("Sign the ruling")
  }

  expect_no_drafts(tab)
}

test "a draft is dropped when another tab settles its dispute" {
  (tab, other) = (open_tab("/"), open_tab("/"))
  tab.click("The bowl counts")
  tab.click("The Vicar saw it")
  rule(other, "The bowl is dead", ["The tea suffered"])
  expect tab.texts(css("h2")) == ["The Spaniel"]
  expect not tab.is_visible("Sign the ruling")
}

test "a draft isn't signed into a season that has moved on unheard" {
  tab = open_tab("/")
  tab.click("The bowl counts")
  tab.click("The Vicar saw it")

  // This draft is for the Tea Tent, but the book would take it for the Spaniel too.
  elsewhere = json.encode(season_of([:counts]))
  tab.store(:unsent, "season", elsewhere, is_heard: false)
  tab.click("Sign the ruling")
  expect saved_text(tab) == elsewhere
  expect tab.texts(css("h2")) == ["The Spaniel"]
}

fn expect_no_drafts(tab: BrowserTab) {
  expect not tab.is_visible("Sign the ruling")
  for verdict in each(
    ["The bowl counts", "The bowl is dead"],
    ["The bowl is dead", "The bowl counts"],
  ) {
    tab.click(verdict)
    expect tab.texts(css(".wording")) == ["{verdict} because…"]
    expect tab.count(css("#marks :checked")) == 0
    expect tab.texts(css(".party:not(.chosen) .answer")).all(answer => answer == "Your answer?")
  }
}
