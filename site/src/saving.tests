// Saving the game, when the storage is full or another tab is open.
import json
import test_tabs { BrowserTab, css, open_tab }
import ./notices { dropped, not_pulped, not_taken_back, notices, unreadable, unsaved }
import ./playing { marked_facts, open_save, open_season, pulp, rule, saved_text, steam, take_back }
import ./secretaries { lenient_rulings }

with test_tabs

fn expect_book(tab: BrowserTab, rulings: Int, next: Str) {
  tab.click("Casebook")
  expect tab.count(css(".entry")) == rulings
  tab.click("Committee room")
  expect tab.texts(css("h2")) == [next]
}

// Two rulings are saved, and the first tab has a third that isn't. Its storage is still full.
fn after_a_failed_save() -> (BrowserTab, BrowserTab) {
  tab = open_season(lenient_rulings(2))
  other = open_tab("/")
  tab.set_storage_full(true)
  rule(tab, "The bowl counts", [steam])
  (tab, other)
}

// The Drainpipe is worded differently from the first tab's.
fn sign_two_more(other: BrowserTab) {
  rule(other, "The bowl counts", ["The Vicar saw it"])
  rule(other, "The bowl counts", [steam])
}

test "every room says that the game isn't saved, until a change saves all of it" {
  tab = open_season(lenient_rulings(2))
  tab.set_storage_full(true)
  for ruling in lenient_rulings(6).book.rulings[2..] {
    rule(tab, "The bowl counts", [ruling.precedent.deciding[0].label])
    for room in ["Casebook", "Trophy", "Committee room"] {
      tab.click(room)
      expect notices(tab) == [unsaved] and tab.texts(css("main > :first-child")) == [unsaved]
      expect not tab.is_visible("Dismiss") and tab.count(css("[role=alert] button")) == 0
    }
  }

  tab.set_storage_full(false)
  expect notices(tab) == [unsaved]
  rule(tab, "The bowl counts", [lenient_rulings(7).book.rulings[6].precedent.deciding[0].label])
  expect notices(tab) == []
  tab.reload()
  expect_book(tab, 7, "The Tortoise")
}

test "taking back the one unsaved ruling leaves nothing to warn of" {
  (tab, _) = after_a_failed_save()
  expect notices(tab) == [unsaved]
  take_back(tab, 3)
  expect marked_facts(tab) == [steam] and notices(tab) == []
  expect_book(tab, 2, "The Drainpipe")
  expect saved_text(tab) == json.encode(lenient_rulings(2))
}

test "a tab with unsaved changes follows one that saves first, says so, and then saves as usual" {
  (tab, other) = after_a_failed_save()
  tab.set_storage_full(false)
  sign_two_more(other)
  expect_book(tab, 4, "The Trifle")
  expect notices(tab) == [dropped]
  tab.click("Casebook")
  expect tab.has_text(css("#entry-2 .held"), "The bowl counts because the Vicar saw it,")

  tab.click("Committee room")
  rule(tab, "The bowl counts", [steam])
  expect notices(tab) == [] and notices(other) == []
  expect other.texts(css("h2")) == ["The Goose"]
  for one in [tab, other] {
    one.reload()
    expect_book(one, 5, "The Goose")
  }
}

test "after a failed save, nothing is taken back if another tab has signed since the question" {
  (tab, other) = after_a_failed_save()
  tab.set_storage_full(false)
  tab.click("Take back No. 3")
  sign_two_more(other)
  tab.click("Take it back")
  expect notices(tab) == [dropped, not_taken_back(3)]
  expect not tab.is_visible("Sign the ruling")
  for one in [tab, other] { expect_book(one, 4, "The Trifle") }
}

test "nor if it has taken back" {
  (tab, other) = after_a_failed_save()
  tab.click("Take back No. 3")

  // A real browser that's full still takes a shorter save.
  other.set_storage_full(false)
  take_back(other, 2)
  tab.set_storage_full(true)
  tab.click("Take it back")
  expect notices(tab) == [dropped, not_taken_back(3)]
  expect not tab.is_visible("Sign the ruling")
  for one in [tab, other] { expect_book(one, 1, "The Spaniel") }
}

test "nothing is pulped if another tab has changed the game since the question" {
  tab = open_season(lenient_rulings(1))
  other = open_tab("/")
  tab.click("Pulp the casebook")
  pulp(other)
  for fact in [steam, "The Vicar saw it", steam] { rule(other, "The bowl counts", [fact]) }
  tab.click("Pulp it")
  expect notices(tab) == [not_pulped]
  for one in [tab, other] { expect_book(one, 3, "The Mole") }

  pulp(tab)
  expect notices(tab) == []
  for one in [tab, other] { expect_book(one, 0, "The Tea Tent") }
}

test "nor if it has only signed, only taken back or only stood again" {
  (rulings, clicks) = each(
    (1, ["The bowl counts", "The Vicar saw it", "Sign the ruling"][..]),
    (1, ["Take back No. 1", "Take it back"][..]),
    (12, ["Stand for another season"][..]),
  )
  tab = open_season(lenient_rulings(rulings))
  other = open_tab("/")
  for target in ["Trophy", "Pulp the casebook"] { tab.click(target) }
  for target in clicks { other.click(target) }
  elsewhere = saved_text(other)
  tab.click("Pulp it")
  expect notices(tab) == [not_pulped] and saved_text(tab) == elsewhere
  expect tab.texts(css("h2")) == ["The Quibbling Cup"]
}

test "the first release's game doesn't come back when a later save is damaged" {
  tab = open_save(json.encode(lenient_rulings(3)), area: :local)
  expect tab.texts(css("h2")) == ["The Mole"] and notices(tab) == []
  pulp(tab)
  rule(tab, "The bowl counts", [steam])
  tab.store(:unsent, "season", "jam")
  tab.reload()
  expect_book(tab, 0, "The Tea Tent")
  expect notices(tab) == [unreadable]

  rule(tab, "The bowl counts", [steam])
  tab.reload()
  expect_book(tab, 1, "The Spaniel")
  expect notices(tab) == [] and tab.stored(:unsent, "season.unread") == "jam"
}

test "a damaged save isn't written over until there's room for its text, beside any others" {
  tab = open_tab("/")
  for damaged in ["jam", "scones", "jam"] {
    tab.store(:unsent, "season", damaged)
    tab.set_storage_full(true)
    rule(tab, "The bowl counts", [steam])
    expect notices(tab) == [unsaved, unreadable] and saved_text(tab) == damaged
    tab.set_storage_full(false)
    rule(tab, "The bowl counts", ["The Vicar saw it"])
    expect notices(tab) == [] and saved_text(tab) == json.encode(lenient_rulings(2))
  }

  expect tab.stored_keys(:unsent)
      .filter(key => key.starts_with("season."))
      .map(key => tab.stored(:unsent, key))
    == ["jam", "scones"]
}

test "a save with more in it than this release reads is opened, and kept when it's replaced" {
  later = `[{"verdict":"dead","deciding":["tea"],"dissent":"Hmph"}]`
  tab = open_tab("/")
  tab.store(:unsent, "season", later)
  for _ in 0..2 { rule(tab, "The bowl is dead", ["It left the green"]) }
  expect notices(tab) == [] and tab.stored(:unsent, "season.replaced") == later
}

test "nothing is said to be dropped if another tab has saved the very same game" {
  (tab, other) = after_a_failed_save()
  tab.set_storage_full(false)
  rule(other, "The bowl counts", [steam])
  expect notices(tab) == []
  expect_book(tab, 3, "The Mole")
}
