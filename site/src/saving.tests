// Saves that can be read, from this release or another. See also failed_saves.tests and
// damaged_saves.tests.
import json
import test_tabs { css, open_tab }
import ./notices { notices }
import ./playing { open_save, pulp, rule }
import ./secretaries { season_of }

with test_tabs

test "a signed ruling is announced, and outlasts a reload" {
  tab = open_tab("/")
  tab.click("The bowl is dead")
  tab.click("The tea suffered")
  tab.click("Sign the ruling")
  expect tab.texts(css("h2")) == ["Major Blount takes the Opening Singles"]
  expect tab.texts(css(".remark:has([data-mood=cross]) small")) == ["Mrs Pargeter"]
  tab.reload()
  expect tab.texts(css("h2")) == ["The Spaniel"]
}

test "a season that the first release left in the browser is carried on, and stays pulped" {
  tab = open_save(json.encode(season_of([:counts])), area: :local)
  rule(tab, "The bowl counts", ["The Vicar saw it"])
  tab.reload()
  expect tab.texts(css("h2")) == ["The Drainpipe"]
  pulp(tab)
  tab.reload()
  expect tab.texts(css("h2")) == ["The Tea Tent"]
}

test "a save with more in it than this release reads is opened, and kept when it's replaced" {
  later = `[{"verdict":"dead","deciding":["tea"],"dissent":"Hmph"}]`
  tab = open_tab("/")
  tab.store(:unsent, "season", later)
  for _ in 0..2 { rule(tab, "The bowl is dead", ["It left the green"]) }
  expect notices(tab) == [] and tab.stored(:unsent, "season.replaced") == later
}
