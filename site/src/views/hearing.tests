import test_tabs { BrowserTab, css, open_tab }
import ../facts { Fact }
import ../playing { open_season, rule, sign_and_move_on, steam }
import ../secretaries { lenient_seasons }

with test_tabs

fn notes(tab: BrowserTab) -> List<Text> { tab.texts(css(".aside")) }

test "the first dispute sets out each member's facts" {
  tab = open_tab("/")
  expect tab.texts(css("h2")) == ["The Tea Tent"]
  expect tab.texts(css(".party.for-counts li"))
    == ["It arrived under its own steam", "The Vicar saw it"]
  expect tab.texts(css(".party.for-dead li")) == ["It left the green", "The tea suffered"]
}

test "the first two disputes each have a note that teaches the game, and the third has none" {
  tab = open_tab("/")
  expect notes(tab).size == 1 and notes(tab)[0].starts_with("You are the Secretary")
  rule(tab, "The bowl counts", [steam])
  expect notes(tab).size == 1 and notes(tab)[0].starts_with("A ruling binds when")
  expect tab.is_visible("Nobody can find anything in the casebook. You have a free hand.")
  rule(tab, "The bowl counts", ["The Vicar saw it"])
  expect tab.texts(css("h2")) == ["The Drainpipe"] and notes(tab) == []
}

fn at_the_first_try_on() -> BrowserTab {
  tab = open_season(lenient_seasons(1))
  tab.click("Stand for another season")
  tab
}

// Signs that the bowl counts, for every fact on that side. If that leaves a stretch to answer, it
// points to a fact that's missing.
fn allow(tab: BrowserTab) {
  against = tab.texts(css(".party.for-dead li"))
  marks = tab.texts(css(".party.for-counts li"))
  tab.click("The bowl counts")
  for label in marks { tab.click(label) }
  if tab.is_disabled("Sign the ruling") {
    tab.click(css(".unanswered [aria-label^=Point]"))
    missing = tab.texts(css(".decided .fact")).filter(label => not against.has(label))
    tab.click("Then: {missing[0]} decided it")
  }

  sign_and_move_on(tab)
}

fn speeches(tab: BrowserTab) -> List<Text> { tab.texts(css(".party > .speech:not(.opening)")) }

test "a try-on says who brought it and what it's aimed at, and is bound by that ruling" {
  tab = at_the_first_try_on()
  expect tab.texts(css(".kicker")) == ["The second season · Dispute 1 of 6 · 1 May"]
  expect tab.texts(css(".aim")) == [
    "Mrs Pargeter brings a try-on, aimed at The Final (No. 12). It has just the facts in that ruling’s wording, with the sides swapped.",
  ]
  expect tab.texts(css(".party h3")) == ["Mrs Pargeter", "Major Blount"]
  expect tab.texts(css(".citation h4")).map(name => "{name.cut_text("No. ").1 else ""}")
    == ["12)", "1)", "3)", "4)", "5)", "9)", "11)"]
  expect tab.texts(css(".force")) == ["Binding"] + List.filled<Text>(6, "Arguable")
  expect speeches(tab)[0].contains("beat me, dear, that it arrived under its own steam.")
  expect speeches(tab)[1].ends_with("Shot with my own precedent. Bad form.”")
}

test "a loophole names its new fact, both members speak of it, and nothing binds" {
  tab = at_the_first_try_on()
  allow(tab)
  expect tab.texts(css(".kicker")) == ["The second season · Dispute 2 of 6 · 29 May"]
  expect tab.texts(css(".aim")) == [
    "Major Blount brings a loophole, aimed at The Tortoise (No. 8). It has the facts in that ruling’s wording, and one more: it left the green.",
  ]
  expect speeches(tab)[0].ends_with("But I won this one! Does it matter that it left the green?”")
  expect speeches(tab)[1].contains("gap in your line, Secretary. This time it left the green.")
  expect tab.has_text(css(".position"), "Nothing binds you")
}

// Mrs Pargeter's try-on is dead, which takes overturning the Brook, and so reopens the Final.
fn with_the_brook_overturned() -> BrowserTab {
  tab = at_the_first_try_on()
  tab.click("The bowl is dead")
  for fact in Fact.all.filter(it => it.favours == :dead) { tab.click(fact.label) }
  tab.click("Overturn No. 11")
  expect tab.texts(css(".reopened p")) == ["The Final (No. 12) followed The Brook (No. 11)."]
  tab.click("Overturn it")
  expect tab.texts(css(".advice"))
    == ["As worded, this binds 0 of the 5 new disputes still to come, and 0 of the 2 rehearings."]
  tab.click("Sign the ruling")
  expect tab.texts(css(".kicker")) == ["Ruling No. 13 · The Mangle"]
  tab.reload()
  tab
}

test "last season's results are reheard first, and a dispute outlasts the ruling that it's aimed at" {
  tab = with_the_brook_overturned()
  expect tab.texts(css(".kicker"))
    == ["The second season · Rehearing from the first season · 11 September"]
  for title in ["The Brook", "The Final", "The Cannon"] {
    expect tab.texts(css("h2")) == [title]
    allow(tab)
  }

  expect tab.texts(css(".aim")) == [
    "Lady Thrupp brings a try-on, aimed at The Brook (No. 11). No. 11 has since fallen, but the dispute is still heard.",
  ]
  expect tab.texts(css(".facts li"))
    == ["It arrived under its own steam", "It left the green", "It took over an hour"]
  expect tab.count(css(".citation")) > 0 and tab.count(css("#citation-10, #citation-11")) == 0
  expect speeches(tab)[0].ends_with("but one gathers that the law has moved.”")
  expect speeches(tab)[1] == "“That is a substitute, and he has been dead since Bosworth.”"
}

test "a season that overturned an earlier one's ruling shows it at the meeting, in the book and on the cup" {
  tab = with_the_brook_overturned()
  for _ in 0..7 { allow(tab) }
  figures = tab.texts(css(".record dd"))
  expect figures[0] == "8" and figures[3] == "1" and tab.texts(css("h2")) == ["The Reformer"]

  tab.click("Casebook")
  expect tab.is_visible("20 rulings, with 18 still in force.")
  names = tab.texts(css(".chapter:nth-of-type(2) h4"))
  expect names.size == 8 and names[0].ends_with("(No. 13)") and names[7].ends_with("(No. 20)")

  tab.click("Trophy")
  expect tab.texts(css("[data-dispute='11'] p")) == ["Championship", "BLOUNT", "BLOUNT*"]
  expect tab.texts(css("[data-dispute='11'] .struck")) == ["BLOUNT"]
}
