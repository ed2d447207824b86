import test_tabs { BrowserTab, css, open_tab }
import ../playing { at_the_drainpipe, open_season, overturn, rule, sign_and_move_on }
import ../secretaries { eventful, lenient_rulings, season_of, sweeping_rulings }

with test_tabs

// The Drainpipe follows the Tea Tent, and the Mole follows only the Drainpipe. The Spaniel is
// distinguished from the Tea Tent, and the next three owe it nothing.
fn at_the_tortoise() -> BrowserTab {
  tab = open_tab("/")
  rule(tab, "The bowl counts", ["The Vicar saw it"])
  rule(tab, "The bowl is dead", ["An animal took part", "It left the green", "The tea suffered"])
  for (reason, missing) in [
    ("It arrived under its own steam", "An animal took part"),
    ("It arrived under its own steam", "It left the green"),
  ] {
    tab.click("Point to a difference from No. 2")
    tab.click("Then: {missing} decided it")
    rule(tab, "The bowl counts", [reason])
  }

  for reason in ["The opponent clapped", "The committee was to blame", "The shot was called"] {
    rule(tab, "The bowl counts", [reason])
  }

  tab
}

test "overturning lists the results that relied on a ruling, directly or not, and no others" {
  tab = at_the_tortoise()
  tab.click("Overturn No. 1")
  expect tab.is_visible("2 later results relied on it, and will be reopened too:")
  expect tab.texts(css(".reopened strong"))
    == ["Major Blount’s Veterans’ Match", "Young Kevin’s Whitsun Stakes"]
  expect tab.texts(css(".reopened p")) == [
    "The Drainpipe (No. 3) followed The Tea Tent (No. 1).",
    "The Mole (No. 4) followed The Drainpipe (No. 3).",
  ]
  tab.click("Never mind")
  expect not tab.is_visible("Sign the ruling")
  tab.click("Overturn No. 6")
  expect tab.is_visible("No later result relies on it.")
}

test "an overturning's list that's longer than the window opens at its beginning" {
  set_time_limit(120s)
  tab = open_season(sweeping_rulings(11))
  tab.resize(390, 664)
  tab.click("Overturn No. 1")
  expect tab.count(css(".reopened li")) == 5
  expect tab.bounding_box(css("dialog h2")).y >= 0.0
}

test "reopened disputes come back in order, and nobody cites their old rulings" {
  tab = at_the_tortoise()
  overturn(tab, 1)
  overturn(tab, 6)
  tab.click("An animal took part")
  tab.click("Sign the ruling")
  expect tab.texts(css(".treatment")) == [
    "Distinguishes The Number 14 Bus (No. 7).",
    "Overturns The Tea Tent (No. 1), which reopens The Drainpipe (No. 3) and The Mole (No. 4).",
    "Overturns The Goose (No. 6).",
  ]
  tab.click("Next business")
  expect tab.has_text(
    css(".aside"),
    "This was Mrs Pargeter’s Opening Singles. Overturned by The Tortoise (No. 8).",
  )
  expect tab.texts(css(".citation h4")) == ["The Spaniel (No. 2)"]

  tab.click("The bowl counts")
  tab.click("It arrived under its own steam")
  tab.click("Sign the ruling")
  expect tab.texts(css("h2")) == ["Mrs Pargeter keeps the Opening Singles"]
  tab.click("Next business")
  expect tab.texts(css("h2")) == ["The Drainpipe"]
  expect tab.has_text(
    css(".aside"),
    "Reopened when The Tortoise (No. 8) overturned The Tea Tent (No. 1).",
  )
}

test "a reopened result that the same ruling overturns is marked so, and no other is" {
  tab = open_season(lenient_rulings(4))
  for number in [3, 1] { overturn(tab, number) }
  tab.click("The tea suffered")
  tab.click("Sign the ruling")
  lines: List<Text> = [
    "Overturns The Drainpipe (No. 3), which reopens The Mole (No. 4).",
    "Overturns The Tea Tent (No. 1), which reopens The Drainpipe (No. 3, also overturned) and The Mole (No. 4).",
  ]
  expect tab.texts(css(".treatment")) == lines
  tab.click("Casebook")
  expect tab.texts(css("#entry-4 .treatment")) == lines
}

test "a ruling isn't overturned if it's let stand, or if the other side's draft is signed" {
  tab = open_tab("/")
  rule(tab, "The bowl is dead", ["The tea suffered"])
  overturn(tab, 1)
  tab.click("The Vicar saw it")
  expect not tab.is_disabled("Sign the ruling")
  tab.click("Let No. 1 stand")
  expect tab.is_disabled("Sign the ruling")

  overturn(tab, 1)
  rule(tab, "The bowl is dead", ["An animal took part"])
  expect tab.texts(css("h2")) == ["The Drainpipe"]
}

test "letting a ruling stand withdraws that overturning and no other" {
  tab = at_the_drainpipe()
  tab.click("The bowl is dead")
  tab.click("It left the green")
  overturn(tab, 2)
  overturn(tab, 1)
  tab.click("Let No. 2 stand")
  expect tab.texts(css(".answer"))
    == ["Overturned when you sign.", "Reopened with No. 1, on which it relied."]
}

test "a cited ruling that falls with an overturned one needs no answer of its own" {
  tab = at_the_drainpipe()
  overturn(tab, 1)
  tab.click("It left the green")
  expect tab.texts(css(".answer"))
    == ["Overturned when you sign.", "Reopened with No. 1, on which it relied."]
  expect not tab.is_disabled("Sign the ruling")
}

test "a ruling can be overturned even though the marks already distinguish it" {
  tab = open_tab("/")
  rule(tab, "The bowl counts", ["The Vicar saw it"])
  tab.click("The bowl is dead")
  tab.click("An animal took part")
  overturn(tab, 1)
  sign_and_move_on(tab)
  expect tab.texts(css("h2")) == ["The Tea Tent"]
}

test "a result that followed two rulings is reopened with either, and the list says which" {
  tab = open_season(season_of(eventful))
  tab.click("Overturn No. 6")
  expect tab.texts(css(".reopened p")) == ["The Drainpipe (No. 7) followed The Tea Tent (No. 6)."]
}

test "a rehearing can move the prize" {
  tab = open_season(season_of(eventful[..3]))
  tab.click("Follow No. 3")
  expect tab.texts(css(".party:has([data-mood=pleased]) h3")) == ["Major Blount"]
  tab.click("Sign the ruling")
  expect tab.texts(css("h2")) == ["Major Blount takes the Opening Singles"]
}

test "a dispute that's reopened twice names its latest holder" {
  tab = open_season(season_of(eventful[..5]))
  expect tab.has_text(css(".aside"), "This was Major Blount’s Opening Singles.")
}
