import test_tabs { BrowserTab, css, wait }
import ../playing { open_season }
import ../secretaries { eventful, season_of }

fn joins(tab: BrowserTab, strand: Str, from: Int, to: Int) -> Bool {
  ends = "[d^='M{from * 90 - 45} '][d*=' {to * 90 - 45} ']"
  tab.count(css(".scroller .thread.strand-{strand}{ends}")) == 1
}

test "the chart has a thread for each use of an earlier ruling, and no others" with test_tabs {
  tab = open_season(season_of(eventful))
  tab.click("Casebook")
  for (from, to) in [(4, 3), (6, 5), (7, 5), (7, 6)] { expect joins(tab, "followed", from, to) }
  for (from, to) in [(3, 1), (3, 2), (5, 3)] { expect joins(tab, "overturned", from, to) }
  expect joins(tab, "distinguished", 8, 6)
  expect tab.count(css(".scroller .thread")) == 8
  expect tab.texts(css(".cut .numeral")) == ["1", "2", "3", "4"]
  expect tab.texts(css(".knot.for-dead .name")) == ["Drainpipe", "Tea Tent", "Mole"]
  expect tab.count(css(".scroller .to-come")) == 8
}

test "on a phone, the Casebook's chart opens with the latest ruling in sight" with test_tabs {
  set_time_limit(120s)
  tab = open_season(season_of(eventful))
  tab.resize(390, 800)
  tab.click("Casebook")
  wait(100ms)
  frame = tab.bounding_box(css(".scroller"))
  latest = tab.bounding_boxes(css(".scroller .knot"))[7]
  expect frame.x <= latest.x and latest.x + latest.width <= frame.x + frame.width
}
