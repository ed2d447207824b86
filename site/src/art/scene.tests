import test_tabs { css }
import ../disputes { first_disputes }
import ../facts { Fact, Verdict }
import ../playing { open_season }
import ../secretaries { lenient_seasons, season_of }

with test_tabs

test "each picture shows the Vicar, the call and the rest only where they're facts" {
  index = each(0..12)
  tab = open_season(season_of(List.filled(index, Verdict.counts)))
  drawn = [
    (".vicar", Fact.vicar),
    (".call", :announced),
    (".clap", :applause),
    (".notice", :committee),
    (".evening", :slow),
  ]
  for (selector, fact) in drawn {
    expect tab.count(css(".hearing > .report {selector}"))
      == first_disputes[index].facts.count(it => it == fact)
  }
}

// test/rolling.mjs checks whether the trail leaves the green.
const drawn_later: List<(Str, Fact)> = [
  (".steam", :own_steam),
  (".vicar", :vicar),
  (".call", :announced),
  (".clap", :applause),
  (".notice", :committee),
  (".tea", :tea),
  (".animal", :animal),
  (".evening", :slow),
  (".outfit", :dressed),
]

test "a later dispute's picture has all of its facts and no others" {
  season = lenient_seasons(5)
  tab = open_season(season)
  tab.click("Casebook")
  for position in 12..season.cases.size {
    (entry, facts) = ("#entry-{position}", season.cases[position].facts)
    for (selector, fact) in drawn_later {
      expect tab.count(css("{entry} {selector}")) == facts.count(it => it == fact)
    }

    expect tab.count(css("{entry} .helper, {entry} .steam")) == 1
  }

  // Each fact was seen both ways.
  for (_, fact) in drawn_later {
    expect 0 < season.cases[12..].count(it => it.facts.has(fact)) < 19
  }
}
