// Taking back the latest ruling, on the page.
import json
import test_tabs { BrowserTab, TabStorageArea, css, open_tab, role }
import ./notices { not_taken_back, notices }
import ./playing {
  marked_facts, open_save, open_season, overturn, rule, saved_text, steam, take_back,
}
import ./season { Season }
import ./secretaries { lenient_rulings, lenient_seasons, season_of }

with test_tabs

fn offers(tab: BrowserTab) -> List<Text> { tab.texts(css(".take-back")) }

test "a slip is taken back after asking, and leaves no trace once it's mended" {
  tab = open_tab("/")
  expect offers(tab) == []
  for target in ["The bowl counts", steam, "Sign the ruling"] { tab.click(target) }
  (screen, save) = (tab.screen(), saved_text(tab))
  tab.click("Take back No. 1")
  expect tab.texts(css("dialog h2")) == ["Take back The Tea Tent (No. 1)?"]
  tab.click("Cancel")
  expect tab.screen() == screen and saved_text(tab) == save

  take_back(tab, 1)
  expect tab.texts(css("h2")) == ["The Tea Tent"] and offers(tab) == []
  expect tab.texts(css(".chosen .verdict")) == ["The bowl counts"] and marked_facts(tab) == [steam]
  tab.click("Casebook")
  expect tab.has_text(css(".casebook"), "The pages are blank.")
  tab.click("Trophy")
  expect tab.count(css(".engraved, .ornament")) == 0

  for target in ["Committee room", "The Vicar saw it", "Sign the ruling"] { tab.click(target) }
  expect tab.texts(css(".kicker")) == ["Ruling No. 1 · The Tea Tent"]
  tab.click("Trophy")
  expect tab.texts(css("[data-dispute='0'] p")) == ["Opening Singles", "PARGETER"]
  expect tab.count(css(".struck")) == 0
}

test "taking back from any room returns the draft with its difference, ready to sign" {
  tab = open_tab("/")
  rule(tab, "The bowl counts", [steam, "The Vicar saw it"])
  tab.click("Point to a difference from No. 1")
  tab.click("Then: {steam} decided it")
  rule(tab, "The bowl is dead", ["It left the green"])
  tab.click(each("Committee room", "Casebook", "Trophy"))
  take_back(tab, 2)
  expect tab.texts(css("h2")) == ["The Spaniel"] and marked_facts(tab) == ["It left the green"]
  expect tab.texts(css("#citation-0 .answer"))
    == ["Distinguished: this time it did not arrive under its own steam."]
  expect not tab.is_disabled("Sign the ruling") and tab.is_focused(css("main"))
}

test "taking back restores what was overturned or reopened, and every other draft goes" {
  tab = open_season(lenient_rulings(3))
  overturn(tab, 1)
  rule(tab, "The bowl is dead", ["An animal took part"])
  tab.reload()
  for target in ["The bowl counts", "The Vicar saw it", "The bowl is dead", "The tea suffered"] {
    tab.click(target)
  }

  take_back(tab, 4)
  tab.click("Casebook")
  expect tab.is_visible("3 rulings, with 3 still in force.")
  tab.click("Trophy")
  expect tab.count(css(".engraved")) == 3 and tab.count(css(".struck")) == 0

  tab.click("Committee room")
  expect tab.texts(css("h2")) == ["The Mole"] and marked_facts(tab) == ["An animal took part"]
  expect tab.texts(css(".citation h4")) == ["The Tea Tent (No. 1)", "The Drainpipe (No. 3)"]
  expect tab.texts(css(".force")) == ["Arguable", "Arguable"]
  expect tab.texts(css("#citation-0 .answer")) == ["Overturned when you sign."]
  expect tab.texts(css(".advice"))
    == ["As worded, this binds 1 of the 8 new disputes still to come, and 0 of the 2 rehearings."]
  tab.click("The bowl counts")
  expect tab.texts(css(".wording")) == ["The bowl counts because…"] and marked_facts(tab) == []
}

test "signing the returned draft gives the same words, and the same save" {
  tab = open_season(lenient_rulings(3))
  for number in [3, 1] { overturn(tab, number) }
  for target in ["An animal took part", "Sign the ruling"] { tab.click(target) }
  expect tab.texts(css(".treatment")).join(" ")
    == "Overturns The Drainpipe (No. 3). Overturns The Tea Tent (No. 1), which reopens The Drainpipe (No. 3, also overturned)."
  (screen, save) = (tab.screen(), saved_text(tab))
  take_back(tab, 4)
  tab.click("Sign the ruling")
  expect tab.screen() == screen and saved_text(tab) == save
}

test "rulings are taken back one after another, and only this tab has the returned draft" {
  tab = open_season(lenient_rulings(3))
  other = open_tab("/")
  other.click("The bowl is dead")
  for number in [3, 2] { take_back(tab, number) }
  expect tab.texts(css("h2")) == ["The Spaniel"] and marked_facts(tab) == ["The Vicar saw it"]
  tab.reload()
  for one in [other, tab] {
    expect one.texts(css("h2")) == ["The Spaniel"] and offers(one) == ["Take back No. 1"]
    expect not one.is_visible("Sign the ruling")
  }
}

test "nothing is taken back if another tab signs meanwhile, and a double click takes back one" {
  set_time_limit(120s)
  tab = open_season(lenient_rulings(3))
  other = open_tab("/")
  tab.click("Take back No. 3")
  rule(other, "The bowl counts", [steam])
  tab.click("Take it back")
  expect notices(tab) == [not_taken_back(3)]
  expect saved_text(tab) == json.encode(lenient_rulings(4))
    and not tab.is_visible("Sign the ruling")

  tab.click("Take back No. 4")
  tab.double_click("Take it back")
  expect saved_text(tab) == json.encode(lenient_rulings(3)) and marked_facts(tab) == [steam]
  expect not tab.is_visible(role(:alert))
}

test "in any window, the rest of a double click doesn't change the returned draft, or sign it" {
  set_time_limit(120s)
  tab = open_season(lenient_rulings(12))
  (width, height) = each((1280, 800), (844, 390), (640, 512), (390, 664), (320, 568))
  tab.resize(width, height)
  tab.click("Take back No. 12")
  tab.double_click("Take it back")
  expect saved_text(tab) == json.encode(lenient_rulings(11)) and marked_facts(tab) == [steam]
  expect tab.bounding_box(css("h1")).y >= 0.0
}

test "nothing is taken back after any change in another tab, heard or unheard" {
  tab = open_season(lenient_seasons(1))
  var stood_again = lenient_seasons(1)
  stood_again.stand_again()

  // The first of these has a different No. 12.
  elsewhere =
    json.encode(each(season_of(List.filled(12, :dead)), lenient_rulings(11), stood_again, Season()))
  tab.click("Trophy")
  tab.click("Take back No. 12")
  tab.store(:unsent, "season", elsewhere, is_heard: each(true, false))
  tab.click("Take it back")
  expect notices(tab) == [not_taken_back(12)] and saved_text(tab) == elsewhere
  expect tab.texts(css("h2")) == ["The Quibbling Cup"]
}

test "of two tabs that are both asked, only the first to accept takes a ruling back" {
  tab = open_season(lenient_rulings(3))
  other = open_tab("/")
  for one in [tab, other] { one.click("Take back No. 3") }
  for one in [tab, other] { one.click("Take it back") }
  expect saved_text(tab) == json.encode(lenient_rulings(2)) and marked_facts(tab) == [steam]
  expect notices(other) == [not_taken_back(3)] and marked_facts(other) == []
}

test "a season's last ruling is taken back from its meeting, and signing leads there again" {
  tab = open_season(lenient_seasons(2))
  meeting = tab.screen()
  take_back(tab, 18)
  expect tab.texts(css("h2")) == ["The Trampoline"]
    and marked_facts(tab) == ["The opponent clapped"]
  expect tab.has_text(css(".kicker"), "Dispute 6 of 6")
  expect tab.texts(css("#citation-9 .force")) == ["Arguable"]
  expect tab.has_text(
    css(".aim"),
    "It has the facts in that ruling’s wording, and one more: an animal took part.",
  )
  for target in ["Sign the ruling", "Next business"] { tab.click(target) }
  expect tab.screen() == meeting and tab.texts(css(".record dd"))[0] == "6"
}

test "taking back stops at the season's opening, says why, and keeps the draft" {
  tab = open_season(lenient_seasons(1))
  tab.click("Stand for another season")
  opened = saved_text(tab)
  rule(tab, "The bowl counts", [steam])
  take_back(tab, 13)
  tab.click("Take back No. 12")
  expect notices(tab) == [
    "No. 12 couldn’t be taken back. A new season has opened since it was signed, and its disputes are fixed.",
  ]
  expect saved_text(tab) == opened
    and tab.texts(css("h2")) == ["The Mangle"]
    and marked_facts(tab) == [steam]
  tab.click("Sign the ruling")
  expect not tab.is_visible(role(:alert))
}

test "a ruling that an older release saved can be taken back, and stays gone" {
  tab = open_save(
    `[{"verdict":"dead","deciding":["tea"]}]`,
    area: each(TabStorageArea.local, :unsent),
  )
  take_back(tab, 1)
  expect marked_facts(tab) == ["The tea suffered"]
  tab.reload()
  expect tab.texts(css("h2")) == ["The Tea Tent"] and offers(tab) == []
}
