import test_tabs { css, open_tab }

test "the Vicar is drawn in the five disputes that he saw" with test_tabs {
  tab = open_tab("/")
  expect tab.count(css(".scene")) == 12
  expect tab.count(css(".vicar")) == 5
}
