import test_tabs { css }
import ../facts { Fact }
import ../playing { open_season }
import ../secretaries { lenient_seasons }

// test/rolling.mjs checks whether the trail leaves the green.
const drawn: List<(Str, Fact)> = [
  (".steam", :own_steam),
  (".vicar", :vicar),
  (".call", :announced),
  (".clap", :applause),
  (".notice", :committee),
  (".tea", :tea),
  (".animal", :animal),
  (".evening", :slow),
  (".outfit", :dressed),
]

test "a later dispute's picture has all of its facts and no others" with test_tabs {
  season = lenient_seasons(5)
  tab = open_season(season)
  tab.click("Casebook")
  for position in 12..season.cases.size {
    (entry, facts) = ("#entry-{position}", season.cases[position].facts)
    for (selector, fact) in drawn {
      expect tab.count(css("{entry} {selector}")) == facts.count(it => it == fact)
    }

    expect tab.count(css("{entry} .helper, {entry} .steam")) == 1
  }

  // Each fact was seen both ways.
  for (_, fact) in drawn {
    expect 0 < season.cases[12..].count(it => it.facts.has(fact)) < 19
  }
}
