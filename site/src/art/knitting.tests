import test_tabs { BrowserTab, css, open_tab, wait }
import ../playing { open_season, take_back }
import ../secretaries { eventful, lenient_seasons, season_of }

fn joins(tab: BrowserTab, strand: Str, from: Int, to: Int, state: Str = "") -> Bool {
  ends = "[d^='M{from * 90 - 45} '][d*=' {to * 90 - 45} ']"
  tab.count(css(".scroller .thread.strand-{strand}{state}{ends}")) == 1
}

test "the chart has a thread for each use of an earlier ruling, and no others" with test_tabs {
  tab = open_season(season_of(eventful))
  tab.click("Casebook")
  for (from, to) in [(4, 3), (6, 5), (7, 5), (7, 6)] { expect joins(tab, "followed", from, to) }
  for (from, to) in [(3, 1), (3, 2), (5, 3)] { expect joins(tab, "overturned", from, to) }
  expect joins(tab, "distinguished", 8, 6)
  expect tab.count(css(".scroller .thread")) == 8
  expect tab.texts(css(".cut .numeral")) == ["1", "2", "3", "4"]
  expect tab.texts(css(".knot.for-dead .name")) == ["Drainpipe", "Tea Tent", "Mole"]
  expect tab.count(css(".scroller .to-come")) == 8
}

test "on a phone, the Casebook's chart opens with the latest ruling in sight" with test_tabs {
  set_time_limit(120s)
  tab = open_season(season_of(eventful))
  tab.resize(390, 800)
  tab.click("Casebook")
  wait(100ms)
  frame = tab.bounding_box(css(".scroller"))
  latest = tab.bounding_boxes(css(".scroller .knot"))[7]
  expect frame.x <= latest.x and latest.x + latest.width <= frame.x + frame.width
}

fn unfaded(tab: BrowserTab) -> List<Text> { tab.texts(css(".choice:not(.faded) .numeral")) }

test "choosing a knot picks out its threads and fades the rest, until it's chosen again"
    with test_tabs {
  tab = open_season(lenient_seasons(1))
  threads = tab.count(css(".scroller .thread"))
  key = each("enter", "space", "")
  if key == "" {
    tab.click("The Tortoise (No. 8)")
  } else {
    tab.press_in("The Tortoise (No. 8)", key)
  }

  expect joins(tab, "followed", 8, 2, state: ".picked")
    and joins(tab, "followed", 8, 6, state: ".picked")
  expect tab.count(css(".picked")) == 2 and tab.count(css(".thread.faded")) == threads - 2
  expect unfaded(tab) == ["2", "6", "8"]
  expect tab.texts(css(".offer button")) == ["Go to The Tortoise (No. 8) in the casebook"]

  if key == "" { tab.click("The Tortoise (No. 8)") } else { tab.press(key) }
  expect tab.count(css(".picked, .faded, .offer button")) == 0
}

test "a knot's threads include those from later rulings, of every kind" with test_tabs {
  tab = open_season(season_of(eventful))
  tab.click("Casebook")
  tab.click("The Drainpipe (No. 3)")
  expect unfaded(tab) == ["1", "2", "3", "4", "5"] and tab.count(css(".picked")) == 4
  tab.click("The Tea Tent (No. 6)")
  expect unfaded(tab) == ["5", "6", "7", "8"] and tab.count(css(".picked")) == 3
}

test "a chosen knot that another tab takes back isn't chosen when its number is used again"
    with test_tabs {
  tab = open_season(season_of(eventful))
  tab.click("Casebook")
  tab.click("The Mole (No. 8)")
  expect tab.count(css(".picked")) == 1
  other = open_tab("/")
  take_back(other, 8)
  expect tab.count(css(".picked, .faded, .offer button")) == 0
  other.click("Sign the ruling")
  expect unfaded(tab).size == 8 and tab.count(css(".picked, .offer button")) == 0
}

test "the arrows move along the knots, and stop at each end" with test_tabs {
  tab = open_season(season_of(eventful))
  tab.click("Casebook")
  tab.focus("The Drainpipe (No. 7)")
  for (key, position) in [("right", 7), ("right", 7), ("left", 6), ("home", 0), ("left", 0)] {
    tab.press(key)
    expect tab.is_focused(css("#knot-{position}"))
  }
}

test "the offer comes next after a chosen knot, and leads to its entry from any chart"
    with test_tabs {
  set_time_limit(120s)
  place = each("meeting", "casebook", "announcement")
  tab = open_season(lenient_seasons(1))
  tab.resize(each(390, 1280), 800)
  if place == "casebook" { tab.click("Casebook") }
  if place == "announcement" {
    for target in ["Stand for another season", "Follow No. 12", "Sign the ruling"] {
      tab.click(target)
    }
  }

  tab.press_in("The Tortoise (No. 8)", "enter")
  tab.press("tab")
  tab.press("enter")
  wait(100ms)
  expect tab.texts(css(".entry:focus h4")) == ["The Tortoise (No. 8)"]
  heading = tab.bounding_box(css(".entry:focus h4"))
  expect 0.0 <= heading.y and heading.y + heading.height <= 800.0
}
