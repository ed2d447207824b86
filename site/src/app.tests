import json
import test_tabs { css, open_tab, role }
import ./disputes { first_disputes }
import ./facts { Fact, Verdict }
import ./playing { open_save, open_season, pulp, rule, saved_text }
import ./secretaries { eventful, lenient_seasons, season_of }

with test_tabs

test "the first dispute sets out each member's facts" {
  tab = open_tab("/")
  expect tab.texts(css("h2")) == ["The Tea Tent"]
  expect tab.texts(css(".party.for-counts li"))
    == ["It arrived under its own steam", "The Vicar saw it"]
  expect tab.texts(css(".party.for-dead li")) == ["It left the green", "The tea suffered"]
}

test "each picture shows the Vicar, the call and the rest only where they're facts" {
  index = each(0..12)
  tab = open_season(season_of(List.filled(index, Verdict.counts)))
  drawn = [
    (".vicar", Fact.vicar),
    (".call", :announced),
    (".clap", :applause),
    (".notice", :committee),
    (".evening", :slow),
  ]
  for (selector, fact) in drawn {
    expect tab.count(css(".hearing > .report {selector}"))
      == first_disputes[index].facts.count(it => it == fact)
  }
}

test "the draft follows the marks, and can't be signed without one" {
  tab = open_tab("/")
  tab.click("The bowl counts")
  expect tab.is_disabled("Sign the ruling")
  tab.click("It arrived under its own steam")

  // Those are the Drainpipe and the Sprinkler, and the Vicar only saw the first.
  expect tab.is_visible("As worded, this binds 2 of the 11 new disputes still to come.")
  tab.click("The Vicar saw it")
  expect tab.is_visible("As worded, this binds 1 of the 11 new disputes still to come.")
  tab.click("It arrived under its own steam")
  expect tab.texts(css(".wording")) == [
    "The bowl counts because the Vicar saw it, even though it left the green and the tea suffered.",
  ]
  tab.click("The Vicar saw it")
  expect tab.is_disabled("Sign the ruling")
}

test "each side has its own marks, and choosing a side again keeps them" {
  tab = open_tab("/")
  tab.click("The bowl counts")
  tab.click("The Vicar saw it")
  tab.click("The bowl counts")
  expect tab.is_checked("The Vicar saw it")
  tab.click("The bowl is dead")
  expect tab.texts(css(".wording")) == ["The bowl is dead because…"]
  tab.click("The bowl counts")
  expect tab.is_checked("The Vicar saw it")
}

test "a signed ruling is announced, and outlasts a reload" {
  tab = open_tab("/")
  tab.click("The bowl is dead")
  tab.click("The tea suffered")
  tab.click("Sign the ruling")
  expect tab.texts(css("h2")) == ["Major Blount takes the Opening Singles"]
  expect tab.texts(css(".remark:has([data-mood=cross]) small")) == ["Mrs Pargeter"]
  tab.reload()
  expect tab.texts(css("h2")) == ["The Spaniel"]
}

test "a season that the first release left in the browser is carried on, and stays pulped" {
  tab = open_save(json.encode(season_of([:counts])), area: :local)
  rule(tab, "The bowl counts", ["The Vicar saw it"])
  tab.reload()
  expect tab.texts(css("h2")) == ["The Drainpipe"]
  pulp(tab)
  tab.reload()
  expect tab.texts(css("h2")) == ["The Tea Tent"]
}

test "a draft is dropped when another tab settles its dispute" {
  (tab, other) = (open_tab("/"), open_tab("/"))
  tab.click("The bowl counts")
  tab.click("The Vicar saw it")
  rule(other, "The bowl is dead", ["The tea suffered"])
  expect tab.texts(css("h2")) == ["The Spaniel"]
  expect not tab.is_visible("Sign the ruling")
}

test "a draft isn't signed into a season that has moved on unheard" {
  tab = open_tab("/")
  tab.click("The bowl counts")
  tab.click("The Vicar saw it")

  // This draft is for the Tea Tent, but the book would take it for the Spaniel too.
  elsewhere = json.encode(season_of([:counts]))
  tab.store(:unsent, "season", elsewhere, is_heard: false)
  tab.click("Sign the ruling")
  expect saved_text(tab) == elsewhere
  expect tab.texts(css("h2")) == ["The Spaniel"]
}

test "pulping has to be confirmed, and leaves nothing behind" {
  tab = open_season(season_of([:counts]))
  tab.click("The bowl counts")
  tab.click("Trophy")
  tab.click("Pulp the casebook")
  tab.click("Cancel")
  expect tab.count(css(".engraved")) == 1
  pulp(tab)
  expect tab.texts(css("h2")) == ["The Tea Tent"]
  expect not tab.is_visible("Sign the ruling")
  tab.reload()
  expect tab.texts(css("h2")) == ["The Tea Tent"]
}

test "a double click signs once" {
  tab = open_tab("/")
  tab.click("The bowl counts")
  tab.click("The Vicar saw it")
  tab.double_click("Sign the ruling")
  tab.click("Casebook")
  expect tab.count(css(".entry")) == 1
}

test "an open dialog goes when another tab pulps the casebook" {
  tab = open_season(season_of([:dead]))
  tab.click("Overturn No. 1")
  other = open_tab("/")
  pulp(other)
  expect tab.texts(css("h2")) == ["The Tea Tent"]
}

test "whatever is on show from a later season goes when another tab pulps the casebook" {
  tab = open_season(lenient_seasons(2))
  for target in each(
    ["The Cannon (No. 14)"][..],
    ["Stand for another season", "Overturn No. 14"][..],
    ["Stand for another season", "Follow No. 14", "Sign the ruling"][..],
    ["Casebook", "The Cannon (No. 14)"][..],
    ["Trophy"][..],
  ) {
    tab.click(target)
  }

  // That tab may have gone on to sign something before this one hears.
  length = each(0, 1)
  tab.store(:unsent, "season", json.encode(season_of(eventful[..length])))
  expect not tab.is_visible(role(:alert)) and tab.count(css(".picked, .faded, .added")) == 0
  tab.click("Committee room")
  expect tab.texts(css("h2")) == [first_disputes[length].title]
}

test "clicking at random in the middle of a season breaks nothing" {
  set_time_limit(120s)
  tab = open_season(season_of(eventful[..each(2, 4, 8)]))
  tab.run_random_steps(150)
}

test "nor does clicking at random from a general meeting on" {
  set_time_limit(120s)
  tab = open_season(lenient_seasons(each(1, 4)))
  tab.run_random_steps(100)
}
