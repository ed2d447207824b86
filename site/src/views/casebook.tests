import test_tabs { css, open_tab }
import ../playing { open_season }
import ../secretaries { eventful, lenient_seasons, season_of }

with test_tabs

test "the casebook starts blank, and a look at it doesn't lose the draft" {
  tab = open_tab("/")
  tab.click("The bowl counts")
  tab.click("The Vicar saw it")
  tab.click("Casebook")
  expect tab.has_text(css(".casebook"), "The pages are blank.")
  tab.click("Committee room")
  expect tab.is_checked("The Vicar saw it")
}

test "the casebook has every ruling, and says what became of it" {
  tab = open_season(season_of(eventful))
  tab.click("Casebook")
  expect tab.is_visible("8 rulings, with 4 still in force.")
  expect tab.texts(css(".stamp")).join(" ") == "Counts Counts Dead Dead Counts Counts Counts Dead"
  expect tab.texts(css(".fallen .standing")) == [
    "Overturned by The Drainpipe (No. 3).",
    "Overturned by The Drainpipe (No. 3).",
    "Overturned by The Spaniel (No. 5).",
    "Reopened when The Spaniel (No. 5) overturned The Drainpipe (No. 3).",
  ]
  expect tab.texts(css(".entry:nth-child(7) .treatment"))
    == ["Follows The Spaniel (No. 5) and The Tea Tent (No. 6)."]
  expect tab.texts(css(".held"))[3]
    == "The bowl is dead because it left the green and the tea suffered, even though it arrived under its own steam and the Vicar saw it."
}

test "the printed casebook has every word in two columns, the whole chart and no buttons" {
  set_time_limit(120s)
  tab = open_season(season_of(eventful))
  tab.click("Casebook")

  // These are the widths of A4 inside its margins, upright and on its side.
  tab.resize(each(718, 1046), 800)
  entries = tab.texts(css(".entry"))
  expect tab.texts(css("button")).has("Print the casebook")
  expect tab.overflows_horizontally(css(".scroller"))

  tab.set_printing(true)
  expect tab.texts(css(".entry")) == entries
  expect tab.texts(css("h1, h2")) == ["Rulings of the Bowls Club", "The Casebook"]
  expect tab.texts(css("button")) == []
  expect tab.texts(css(".knot .numeral")) == ["1", "2", "3", "4", "5", "6", "7", "8"]
  expect not tab.overflows_horizontally(css("html, .knitting"))

  boxes = tab.bounding_boxes(css(".entry"))
  expect boxes.size == 8 and boxes[1].x >= boxes[0].x + boxes[0].width
  for i, box in boxes { expect box.x == boxes[i % 2].x }
}

test "each season has a heading as soon as it opens, on screen and in print" {
  set_time_limit(120s)
  tab = open_season(lenient_seasons(2))
  tab.click("Stand for another season")
  tab.click("Casebook")
  for is_printing in [false, true] {
    tab.set_printing(is_printing)
    expect tab.texts(css(".chapter h3"))
      == ["The first season", "The second season", "The third season"]
    expect [1, 2, 3].map(n => tab.count(css(".chapter:nth-of-type({n}) .entry"))) == [12, 6, 0]
    expect tab.texts(css(".chapter > p")) == ["Nothing has been signed yet."]
  }
}
