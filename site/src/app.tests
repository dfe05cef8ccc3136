import test_tabs { css, open_tab }

with test_tabs

test "the first screen draws a sample family" {
  tab = open_tab("/")
  expect tab.texts(css(".person.route-end button")) == ["You", "step-first cousin once removed"]
  expect tab.texts(css(".person.ancestor button")) == ["great-grandmother", "great-grandfather"]
}
