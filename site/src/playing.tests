// Steps that the page tests share.
import json
import test_tabs { BrowserTab, open_blank_tab }
import ./season { Season }

pub fn rule(tab: BrowserTab, verdict: Str, facts: [Str]) {
  tab.click(verdict)
  for fact in facts { tab.click(fact) }
  sign_and_move_on(tab)
}

pub fn sign_and_move_on(tab: BrowserTab) {
  tab.click("Sign the ruling")
  tab.click("Next business")
}

pub fn open_season(season: Season) -> BrowserTab {
  tab = open_blank_tab()
  tab.visit("/")
  tab.store(:unsent, "season", json.encode(season))
  tab.reload()
  tab
}
