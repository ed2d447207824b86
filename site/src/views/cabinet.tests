import test_tabs { css, open_tab }
import ../playing { open_season }
import ../secretaries { eventful, lenient_rulings, lenient_seasons, season_of }

with test_tabs

test "the trophy starts with twelve blank plates" {
  tab = open_tab("/")
  tab.click("Trophy")
  expect tab.count(css(".plate")) == 12
  expect tab.count(css(".engraved, .ornament, .afterthought")) == 0
}

test "a plate keeps every name, and all but the holder's are struck out" {
  tab = open_season(season_of(eventful))
  tab.click("Trophy")
  expect tab.texts(css("[data-dispute='0'] .engraved")) == ["PARGETER", "BLOUNT", "PARGETER"]
  expect tab.texts(css("[data-dispute='3'] .engraved")) == ["NAIR*"]
  expect tab.texts(css(".struck")) == ["PARGETER", "BLOUNT", "THRUPP", "OKAFOR"]
  expect tab.is_visible("The engraver has cut 8 names and struck out 4.")
  expect tab.texts(css(".honours p"))
    == ["Opening Singles", "Veterans’ Match", "Spring Open", "Nothing", "Whitsun Stakes", "Nothing"]
  expect tab.count(css(".ornament")) == 3 and tab.count(css("[data-incident=spaniel]")) == 1
  expect tab.count(css(".afterthought")) == 1
}

test "nobody holds a prize while it's reopened" {
  tab = open_season(season_of(eventful[..3]))
  tab.click("Trophy")
  expect tab.texts(css(".engraved:not(.struck)")) == ["OKAFOR"]
  expect tab.count(css(".honours p", text: "Nothing")) == 5
  expect tab.count(css(".ornament")) == 0
}

test "the trophy gains a tier as each season opens, with a plate for each of its prizes" {
  tab = open_season(lenient_seasons(3))
  tab.click("Stand for another season")
  tab.click("Trophy")
  expect tab.texts(css(".ledge p"))
    == ["The second season", "The third season", "The fourth season"]
  expect [1, 2, 3, 4, 5, 6].map(n => tab.count(css(".tier:nth-of-type({n}) .plate")))
    == [3, 4, 5, 6, 6, 4]
  expect [4, 5, 6].map(n => tab.count(css(".tier:nth-of-type({n}) .ornament"))) == [6, 6, 0]
  expect tab.texts(css("[data-dispute='13'] p")) == ["Waterloo Stakes", "KEVIN"]
  expect tab.count(css(".engraved")) == 24
}

test "beside the trophy, a winner looks pleased, a loser looks cross and the rest are waiting" {
  tab = open_season(lenient_rulings(1))
  tab.click("Trophy")
  expect tab.texts(css(".honours li:has([data-mood=pleased]) strong")) == ["Mrs Pargeter"]
  expect tab.texts(css(".honours li:has([data-mood=cross]) strong")) == ["Major Blount"]
  expect tab.count(css(".honours li:has([data-mood=waiting])")) == 4
}
