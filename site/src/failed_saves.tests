// Playing on when the browser won't save. drawn_tabs.tests does the same at random.
import json
import test_tabs { BrowserTab, css, open_tab }
import ./notices { dropped, not_taken_back, notices, unsaved }
import ./playing { expect_book, marked_facts, open_season, rule, saved_text, steam, take_back }
import ./secretaries { lenient_rulings, lenient_seasons }

with test_tabs

// Two rulings are saved, and the first tab has a third that isn't. Its storage is still full.
fn after_a_failed_save() -> (BrowserTab, BrowserTab) {
  tab = open_season(lenient_rulings(2))
  other = open_tab("/")
  tab.set_storage_full(true)
  rule(tab, "The bowl counts", [steam])
  (tab, other)
}

// The Drainpipe is worded differently from the first tab's.
fn sign_two_more(other: BrowserTab) {
  rule(other, "The bowl counts", ["The Vicar saw it"])
  rule(other, "The bowl counts", [steam])
}

test "every room says that the game isn't saved, until a change saves all of it" {
  tab = open_season(lenient_rulings(2))
  tab.set_storage_full(true)
  for ruling in lenient_rulings(6).book.rulings[2..] {
    rule(tab, "The bowl counts", [ruling.precedent.deciding[0].label])
    for room in ["Casebook", "Trophy", "Committee room"] {
      tab.click(room)
      expect notices(tab) == [unsaved] and tab.texts(css("main > :first-child")) == [unsaved]
      expect not tab.is_visible("Dismiss") and tab.count(css("[role=alert] button")) == 0
    }
  }

  tab.set_storage_full(false)
  expect notices(tab) == [unsaved]
  rule(tab, "The bowl counts", [lenient_rulings(7).book.rulings[6].precedent.deciding[0].label])
  expect notices(tab) == []
  tab.reload()
  expect_book(tab, 7, "The Tortoise")
}

test "a season opens on full storage, with a warning that isn't printed, and is saved later" {
  set_time_limit(120s)
  tab = open_season(lenient_seasons(1))
  tab.set_storage_full(true)
  tab.click("Stand for another season")
  expect tab.texts(css("h2")) == ["The Mangle"] and notices(tab) == [unsaved]

  tab.click("Casebook")
  tab.set_printing(true)
  expect tab.count(css(".entry")) == 12 and notices(tab) == []
  tab.set_printing(false)
  expect notices(tab) == [unsaved]

  tab.click("Committee room")
  tab.set_storage_full(false)
  rule(tab, "The bowl counts", [steam])
  expect notices(tab) == []
  tab.reload()
  expect_book(tab, 13, "The Cannon")
}

test "taking back the one unsaved ruling leaves nothing to warn of" {
  (tab, _) = after_a_failed_save()
  expect notices(tab) == [unsaved]
  take_back(tab, 3)
  expect marked_facts(tab) == [steam] and notices(tab) == []
  expect_book(tab, 2, "The Drainpipe")
  expect saved_text(tab) == json.encode(lenient_rulings(2))
}

test "taking back goes on when the browser won't save it, as signing does" {
  tab = open_season(lenient_rulings(3))
  tab.set_storage_full(true)
  rule(tab, "The bowl counts", [steam])
  for number in [4, 3, 2] { take_back(tab, number) }
  expect tab.texts(css("h2")) == ["The Spaniel"]
  expect tab.texts(css(".take-back")) == ["Take back No. 1"]
}

test "a tab with unsaved changes follows one that saves first, says so, and then saves as usual" {
  (tab, other) = after_a_failed_save()
  tab.set_storage_full(false)
  sign_two_more(other)
  expect_book(tab, 4, "The Trifle")
  expect notices(tab) == [dropped]
  tab.click("Casebook")
  expect tab.has_text(css("#entry-2 .held"), "The bowl counts because the Vicar saw it,")

  tab.click("Committee room")
  rule(tab, "The bowl counts", [steam])
  expect notices(tab) == [] and notices(other) == []
  expect other.texts(css("h2")) == ["The Goose"]
  for one in [tab, other] {
    one.reload()
    expect_book(one, 5, "The Goose")
  }
}

test "nothing is said to be dropped if another tab has saved the very same game" {
  (tab, other) = after_a_failed_save()
  tab.set_storage_full(false)
  rule(other, "The bowl counts", [steam])
  expect notices(tab) == []
  expect_book(tab, 3, "The Mole")
}

test "after a failed save, nothing is taken back if another tab has signed since the question" {
  (tab, other) = after_a_failed_save()
  tab.set_storage_full(false)
  tab.click("Take back No. 3")
  sign_two_more(other)
  tab.click("Take it back")
  expect notices(tab) == [dropped, not_taken_back(3)]
  expect not tab.is_visible("Sign the ruling")
  for one in [tab, other] { expect_book(one, 4, "The Trifle") }
}

test "after a failed save, nothing is taken back if another tab has taken back since the question" {
  (tab, other) = after_a_failed_save()
  tab.click("Take back No. 3")

  // A real browser that's full still takes a shorter save.
  other.set_storage_full(false)
  take_back(other, 2)
  tab.set_storage_full(true)
  tab.click("Take it back")
  expect notices(tab) == [dropped, not_taken_back(3)]
  expect not tab.is_visible("Sign the ruling")
  for one in [tab, other] { expect_book(one, 1, "The Spaniel") }
}
