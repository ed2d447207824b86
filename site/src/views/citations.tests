import test_tabs { BrowserTab, css, open_tab, role }
import ../disputes { first_disputes }
import ../playing { open_season, rule, sign_and_move_on }
import ../secretaries { season_of, sweeping_rulings }

with test_tabs

// The Tea Tent counted because of the Vicar, who also saw the Spaniel.
fn at_the_spaniel() -> BrowserTab {
  tab = open_tab("/")
  expect tab.count(css(".citation")) == 0
  rule(tab, "The bowl counts", ["The Vicar saw it"])
  tab
}

test "following a ruling takes its verdict and its reasons" {
  tab = at_the_spaniel()
  expect tab.texts(css(".for-counts .citation h4")) == ["The Tea Tent (No. 1)"]
  expect tab.texts(css(".force")) == ["Arguable"]
  expect tab.is_visible("Nothing binds you, but 1 ruling is being waved about.")
  tab.click("Follow No. 1")
  expect tab.is_checked("The Vicar saw it")
  expect tab.texts(css(".answer")) == ["Followed."]
  sign_and_move_on(tab)

  expect tab.texts(css(".citation h4")) == ["The Tea Tent (No. 1)", "The Spaniel (No. 2)"]
  expect tab.texts(css(".force")) == ["Binding", "Binding"]
  expect tab.has_text(css(".position"), "and The Spaniel (No. 2) to find for Major Blount")
  expect tab.has_text(css(".opening"), "You ruled against me in The Tea Tent.")
}

test "following a ruling adds its reasons to those that are already marked" {
  tab = open_tab("/")
  rule(tab, "The bowl counts", ["It arrived under its own steam"])
  rule(tab, "The bowl is dead", ["The tea suffered"])
  rule(tab, "The bowl counts", ["It arrived under its own steam"])
  tab.click("The bowl counts")
  tab.click("The committee was to blame")
  tab.click("Follow No. 1")
  expect tab.texts(css(".wording")) == [
    "The bowl counts because it arrived under its own steam and the committee was to blame, even though an animal took part.",
  ]
}

test "a member sees through a false difference, and has to accept a real one" {
  tab = at_the_spaniel()
  tab.click("Point to a difference from No. 1")
  tab.click("Now: The tea suffered")
  expect tab.has_text(role(:dialog), "That happened both times.")
  tab.click("Then: It arrived under its own steam")
  expect tab.has_text(role(:dialog), "You had the chance to say that mattered")
  tab.click("Now: An animal took part")
  expect not tab.is_visible(role(:dialog))
  expect tab.texts(css(".answer")) == ["Distinguished: this time an animal took part."]
  expect not tab.is_disabled("Sign the ruling")
}

test "unmarking the difference leaves the ruling to be answered again" {
  tab = at_the_spaniel()
  tab.click("The bowl is dead")
  tab.click("The tea suffered")
  tab.click("An animal took part")
  expect not tab.is_disabled("Sign the ruling")
  tab.click("An animal took part")
  expect tab.is_visible("You have yet to answer The Tea Tent (No. 1).")
  expect tab.is_disabled("Sign the ruling")
}

test "a stretch can't be followed, and is answered by the fact that it lacks" {
  tab = open_tab("/")
  rule(tab, "The bowl counts", ["The Vicar saw it", "It arrived under its own steam"])
  expect tab.texts(css(".force")) == ["A stretch"]
  expect not tab.is_visible("Follow No. 1")
  tab.click("Point to a difference from No. 1")
  tab.click("Then: It arrived under its own steam decided it")
  expect tab.texts(css(".answer"))
    == ["Distinguished: this time it did not arrive under its own steam."]
  expect tab.is_disabled("Sign the ruling")
  tab.click("The tea suffered")
  expect not tab.is_disabled("Sign the ruling")
}

test "no fact tells a case apart from a ruling that binds it, and trying changes nothing" {
  tab = open_tab("/")
  rule(tab, "The bowl is dead", ["The tea suffered"])
  tab.click("Point to a difference from No. 1")
  tab.click("Then: It arrived under its own steam")
  for fact in first_disputes[1].facts { tab.click("Now: {fact.label}") }
  expect tab.has_text(role(:dialog), "it makes my case stronger")
  tab.press("escape")
  expect not tab.is_visible(role(:dialog)) and not tab.is_visible("Sign the ruling")
}

const no_difference = "This ruling binds, so there isn’t one. You are welcome to try."

test "the search for a difference says so if the ruling binds, and the member waits" {
  tab = open_tab("/")
  rule(tab, "The bowl is dead", ["The tea suffered"])
  tab.click("Point to a difference from No. 1")
  expect tab.has_text(role(:dialog), no_difference)
  expect tab.texts(css(".reply small, .reply .speech")) == ["Mrs Pargeter", "“Take your time.”"]
}

test "an arguable ruling is cited as near enough, and isn't said to bind" {
  tab = at_the_spaniel()
  expect tab.texts(css("[aria-label='Lady Thrupp'] .opening"))
    == ["“It is near enough, and I am in a hurry.”"]
  tab.click("Point to a difference from No. 1")
  expect tab.is_visible(role(:dialog)) and not tab.has_text(role(:dialog), no_difference)
}

test "the member's reply doesn't hide the fact that the keyboard is on" {
  set_time_limit(120s)
  tab = open_season(sweeping_rulings(11))
  tab.resize(1280, 800)
  tab.click("Point to a difference from No. 1")
  for _ in first_disputes[0].facts + first_disputes[11].facts {
    tab.press("tab")
    expect not tab.bounding_box(css(".case :focus")).overlaps(tab.bounding_box(css(".reply")))
  }
}

// This goes by the brief's words, and shares no code with the page's own rule.
fn should_bind(ruling: Ruling, facts: [Fact]) -> Bool {
  opposing = Set.of(facts.filter(fact => fact.favours != ruling.precedent.verdict))
  Set.of(facts).has_all(Set.of(ruling.precedent.deciding))
    and Set.of(first_disputes[ruling.dispute].facts).has_all(opposing)
}

test "in any season, the page cites only standing rulings, and calls the right ones binding" (
  verdicts: [Verdict; 11],
) {
  set_time_limit(120s)
  season = season_of(verdicts)
  dispute = first_disputes[season.next_dispute() else panic("eleven rulings can't end a season")]
  tab = open_season(season)
  for position, ruling in season.book.rulings {
    if not ruling.is_in_force { expect tab.count(css("#citation-{position}")) == 0 }
    is_called_binding = tab.count(css("#citation-{position} .force-binding")) == 1
    expect is_called_binding == (ruling.is_in_force and should_bind(ruling, dispute.facts))
  }
}

test "a member leads with the ruling that binds" {
  tab = open_season(season_of(List.filled(8, Verdict.counts)))
  expect tab.texts(css(".citation h4"))
    == ["The Trifle (No. 5)", "The Mole (No. 4)", "The Goose (No. 6)"]
  expect tab.texts(css(".force")) == ["Binding", "Arguable", "Arguable"]
}
