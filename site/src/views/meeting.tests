import json
import test_tabs { TabStorageArea, css, open_tab, role }
import ../argument { Decision }
import ../disputes { first_disputes }
import ../facts { Fact, Verdict }
import ../playing { open_save, open_season, pulp, rule, saved_text }
import ../season { Season }
import ../secretaries { eventful, finish_leniently, lenient_seasons, season_of }

with test_tabs

test "a whole season, played on the page, ends in the general meeting" {
  tab = open_tab("/")
  for dispute in first_disputes {
    rule(tab, "The bowl is dead", [dispute.facts_for(:dead)[0].label])
  }

  // Seven bowls died for leaving the green, three for an animal and two for the tea, and all but
  // the first of each kind followed another.
  expect tab.texts(css("h2")) == ["The Undertaker"]
  expect tab.texts(css(".record dd")) == ["12", "9", "0", "0"]
  expect tab.has_text(css(".aside"), "6 later results rest on The Tea Tent (No. 1)")
  tab.click("Read the casebook")
  expect tab.count(css(".entry")) == 12
}

test "the record counts reheard disputes, distinctions and overturnings" {
  tab = open_season(season_of(eventful[..7] + List.filled(8, Verdict.counts) + [Verdict.dead]))
  expect tab.texts(css("h2")) == ["The Reformer"]

  // Nos. 4, 6 and 7 followed another, as did the Tortoise, the Sprinkler and the Brook.
  expect tab.texts(css(".record dd")) == ["16", "6", "1", "3"]
}

const offer = "Stand for another season"

// This is how a release from before the later seasons saved a lenient one.
fn lenient_save() -> Text {
  marks = "own_steam vicar own_steam own_steam own_steam committee announced vicar own_steam "
    + "applause own_steam own_steam"
  decisions = marks.split(' ')
    .list()
    .map(mark => `{"verdict":"counts","deciding":["` + mark + `"],"missing":[],"overturns":[]}`)
  "[{decisions.join(",")}]"
}

test "a season that's already saved can go on to a second, and another tab follows" {
  tab = open_save(lenient_save(), area: each(TabStorageArea.unsent, :local))
  other = open_tab("/")
  for one in [tab, other] {
    expect one.texts(css("h2")) == ["The Soft Touch"] and one.is_visible(offer)

    // Five different facts were marked, and all but the first ruling on each followed another.
    expect one.texts(css(".record dd")) == ["12", "7", "0", "0"]
  }

  tab.click(offer)
  expect tab.texts(css("h2")) == ["The Mangle"] and other.texts(css("h2")) == ["The Mangle"]
  tab.reload()
  expect tab.texts(css("h2")) == ["The Mangle"]
}

test "standing again twice, or in two tabs at once, opens only the second season" {
  set_time_limit(120s)
  var season = lenient_seasons(1)
  tab = open_season(season)
  season.stand_again()
  if each(true, false) {
    tab.double_click(offer)
  } else {
    tab.store(:unsent, "season", json.encode(season), is_heard: false)
    tab.click(offer)
  }

  expect saved_text(tab) == json.encode(season)
  expect tab.texts(css("h2")) == ["The Mangle"] and not tab.is_visible(role(:alert))
}

test "a stale offer to stand again opens nothing, even if there's a later one to take" {
  tab = open_season(lenient_seasons(1))
  elsewhere = json.encode(each(lenient_seasons(2), Season()))
  tab.store(:unsent, "season", elsewhere, is_heard: false)
  tab.click(offer)
  expect saved_text(tab) == elsewhere
}

test "the fifth meeting makes no offer, and pulping leads back to the Tea Tent" {
  tab = open_season(lenient_seasons(4))
  tab.click(offer)
  for case in lenient_seasons(5).cases[28..] { rule(tab, "The bowl counts", [case.facts[0].label]) }
  expect tab.texts(css(".record dd"))[0] == "3"
  expect tab.is_visible("The fifth season has ended, and no Secretary may serve a sixth.")
  expect not tab.is_visible(offer)
  tab.click("Read the casebook")
  expect tab.is_visible("31 rulings, with 31 still in force.")

  pulp(tab)
  expect tab.texts(css("h2")) == ["The Tea Tent"]
  tab.click("Casebook")
  expect tab.has_text(css(".casebook"), "The pages are blank.")
  tab.click("Trophy")
  expect tab.count(css(".plate")) == 12 and tab.count(css(".engraved, .ornament")) == 0
}

// Every bowl is dead for one reason, which is the tea if possible.
fn with_grievances_exhausted() -> Season {
  var season = Season()
  loop {
    if season.bar() is none { season.stand_again() }
    facts = season.cases[season.next_dispute() else return season].facts
    reason = if facts.has(:tea) { Fact.tea } else { facts.filter(it => it.favours == :dead)[0] }
    season.decide(Decision { verdict: :dead, deciding: [reason] })
  }
}

test "the meeting says so if nobody has a dispute to bring" {
  tab = open_season(with_grievances_exhausted())
  expect tab.has_text(css(".kicker"), "The fourth season")
  expect tab.is_visible("Nobody has a dispute left to bring, so there won’t be another season.")
  expect not tab.is_visible(offer)
}

test "a meeting goes by its own season's rulings, but the leading case is from the whole book" {
  var season = season_of(eventful[..7] + List.filled(9, Verdict.counts))
  expect open_season(season).texts(css("h2")) == ["The Reformer"]
  season.stand_again()
  finish_leniently(edit season)
  tab = open_season(season)
  expect tab.texts(css("h2")) == ["The Soft Touch"]
  expect tab.texts(css(".record dd"))[0] == "6" and tab.texts(css(".record dd"))[3] == "0"
  expect tab.has_text(css(".aside"), "rest on The Spaniel (No. 5)")
}
