import test_tabs { css, open_tab }
import ../playing { open_season }
import ../secretaries { eventful, season_of }

with test_tabs

test "the casebook starts blank, and a look at it doesn't lose the draft" {
  tab = open_tab("/")
  tab.click("The bowl counts")
  tab.click("The Vicar saw it")
  tab.click("Casebook")
  expect tab.has_text(css(".casebook"), "The pages are blank.")
  tab.click("Committee room")
  expect tab.is_checked("The Vicar saw it")
}

test "the casebook has every ruling, and says what became of it" {
  tab = open_season(season_of(eventful))
  tab.click("Casebook")
  expect tab.is_visible("8 rulings, with 4 still in force.")
  expect tab.texts(css(".stamp")).join(" ") == "Counts Counts Dead Dead Counts Counts Counts Dead"
  expect tab.texts(css(".fallen .standing")) == [
    "Overturned by The Drainpipe (No. 3).",
    "Overturned by The Drainpipe (No. 3).",
    "Overturned by The Spaniel (No. 5).",
    "Reopened when The Spaniel (No. 5) overturned The Drainpipe (No. 3).",
  ]
  expect tab.texts(css(".entry:nth-child(7) .treatment"))
    == ["Follows The Spaniel (No. 5) and The Tea Tent (No. 6)."]
  expect tab.texts(css(".held"))[3]
    == "The bowl is dead because it left the green and the tea suffered, even though it arrived under its own steam and the Vicar saw it."
}
