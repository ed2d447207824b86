// Steps that the page tests share.
import json
import test_tabs { BrowserTab, open_blank_tab, open_tab }
import ./season { Season }

pub fn rule(tab: BrowserTab, verdict: Str, facts: [Str]) {
  tab.click(verdict)
  for fact in facts { tab.click(fact) }
  sign_and_move_on(tab)
}

pub fn sign_and_move_on(tab: BrowserTab) {
  tab.click("Sign the ruling")
  tab.click("Next business")
}

pub fn overturn(tab: BrowserTab, number: Int) {
  tab.click("Overturn No. {number}")
  tab.click("Overturn it")
}

pub fn take_back(tab: BrowserTab, number: Int) {
  tab.click("Take back No. {number}")
  tab.click("Take it back")
}

// Nos. 1 and 2 both count because of the Vicar, and both bind the dispute that's on the table.
pub fn at_the_drainpipe() -> BrowserTab {
  tab = open_tab("/")
  rule(tab, "The bowl counts", ["The Vicar saw it"])
  rule(tab, "The bowl counts", ["The Vicar saw it"])
  tab
}

pub fn open_season(season: Season) -> BrowserTab {
  tab = open_blank_tab()
  tab.visit("/")
  tab.store(:unsent, "season", json.encode(season))
  tab.reload()
  tab
}
