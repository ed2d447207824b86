// Steps that the page tests share.
import json
import test_tabs { BrowserTab, TabStorageArea, css, open_tab }
import ./season { Season }

pub const steam = "It arrived under its own steam"

// The first release saved in the area `:local`.
pub fn open_save(text: Str, area: TabStorageArea = :unsent) -> BrowserTab {
  tab = open_tab("/")
  tab.store(area, "season", text)
  tab.reload()
  tab
}

pub fn open_season(season: Season) -> BrowserTab { open_save(json.encode(season)) }

pub fn saved_text(tab: BrowserTab) -> Text? { tab.stored(:unsent, "season") }

pub fn marked_facts(tab: BrowserTab) -> List<Text> { tab.texts(css("#marks label:has(:checked)")) }

pub fn rule(tab: BrowserTab, verdict: Str, facts: [Str]) {
  tab.click(verdict)
  for fact in facts { tab.click(fact) }
  sign_and_move_on(tab)
}

pub fn sign_and_move_on(tab: BrowserTab) {
  tab.click("Sign the ruling")
  tab.click("Next business")
}

pub fn overturn(tab: BrowserTab, number: Int) {
  tab.click("Overturn No. {number}")
  tab.click("Overturn it")
}

pub fn take_back(tab: BrowserTab, number: Int) {
  tab.click("Take back No. {number}")
  tab.click("Take it back")
}

pub fn pulp(tab: BrowserTab) {
  tab.click("Pulp the casebook")
  tab.click("Pulp it")
}

// Nos. 1 and 2 both count because of the Vicar, and both bind the dispute that's on the table.
pub fn at_the_drainpipe() -> BrowserTab {
  tab = open_tab("/")
  rule(tab, "The bowl counts", ["The Vicar saw it"])
  rule(tab, "The bowl counts", ["The Vicar saw it"])
  tab
}

// The casebook has that many rulings, and `next` is on the table.
pub fn expect_book(tab: BrowserTab, rulings: Int, next: Str) {
  tab.click("Casebook")
  expect tab.count(css(".entry")) == rulings
  tab.click("Committee room")
  expect tab.texts(css("h2")) == [next]
}
