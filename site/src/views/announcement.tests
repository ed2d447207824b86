import test_tabs { css, open_tab }
import ../playing { steam }

with test_tabs

test "the winner and the loser each have their say on a ruling" {
  tab = open_tab("/")
  for target in ["The bowl counts", steam, "Sign the ruling"] { tab.click(target) }
  expect tab.texts(css(".remark small")) == ["Mrs Pargeter", "Major Blount"]
  expect tab.texts(css(".remark .speech")) == [
    "“How kind. I shall put that in my little book.”",
    "“Very well. Two can play at that game.”",
  ]
}
