// Most of these need a real layout, so they run in Chromium.
import test_tabs { BrowserTab, css, open_tab, role, wait }
import ../disputes { first_disputes }
import ../playing { open_season }
import ../secretaries { eventful, season_of, sweeping_rulings }

with test_tabs

fn on_a_phone() -> BrowserTab {
  tab = open_season(season_of(eventful))
  tab.resize(360, 740)
  tab
}

fn is_above_the_draft(tab: BrowserTab, selector: Str) -> Bool {
  wait(100ms)
  box = tab.bounding_box(css(selector))
  box.y >= -1.0 and box.y + box.height <= tab.bounding_box(css(".minute")).y
}

test "every room fits a phone" {
  set_time_limit(120s)
  tab = on_a_phone()
  for room in ["Casebook", "Trophy", "Committee room"] {
    tab.click(room)
    expect not tab.overflows_horizontally(css("html"))
  }
}

test "the draft doesn't cover the facts to mark, and leads to a ruling that needs an answer" {
  set_time_limit(120s)
  tab = on_a_phone()
  tab.click("The bowl is dead")
  expect is_above_the_draft(tab, "#marks")
  tab.click("The tea suffered")
  tab.click("Show me")
  expect tab.is_focused(css(".unanswered"))
  expect is_above_the_draft(tab, ".unanswered")
}

test "a long draft doesn't hide the fact that the keyboard is on" {
  set_time_limit(120s)
  tab = open_season(sweeping_rulings(11))
  tab.resize(320, 568)
  tab.click("The bowl counts")
  tab.focus("The bowl counts")
  for _ in first_disputes[11].facts_for(:counts) {
    tab.press("tab")
    expect is_above_the_draft(tab, "#marks :focus")
    tab.press("space")
  }
}

test "a draft with no marks asks for one, and leads to the facts" {
  tab = open_tab("/")
  tab.click("The bowl counts")
  expect tab.texts(css(".advice span"))
    == ["Mark at least one fact. The fewer you mark, the further the ruling can reach."]
  tab.click("Show me")
  expect tab.is_focused(role(:group, "Which facts mattered?"))
}
